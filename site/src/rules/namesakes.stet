// Works out which of an assembly's items with one name each imported row with that name is about.
// Rows and items are known by their places among these namesakes.

// How closely a row matches an item, from the best match down.
pub type Likeness = same | number | name

// `likenesses` has each row's likeness to each item. Returns each item's row, if it has one, or
// none if a changed row could be either of two items.
pub fn tell_apart(likenesses: [List<Likeness>], items: Size) -> List<Int?>? {
  rows = positions(likenesses.size)
  var pairs = Pairs { holders: List.filled_by(items, _ => none), choices: rows.map(_ => []) }
  var unchanged = List<Int>(), changed = List<Int>()

  // An item that couldn't be freed once never can be, and searching again takes seconds.
  var stuck = Set<Int>()
  for likeness in Likeness.all {
    fits = likenesses.map(own => fitting(own, likeness))

    // If several rows want one item, the row in its place has it.
    for row in rows.sorted_by(it => not fits[it].has(it)) {
      if pairs.holders.has(row) or fits[row].all(at => stuck.has(at)) { continue }
      if not pairs.limit(row, fits[row]) {
        stuck.extend(fits[row])
      } else if likeness == :same {
        unchanged.push(row)
      } else {
        changed.push(row)
      }
    }
  }

  // A changed row's place says nothing if the sheet leaves items out, or has them in another order.
  paired = unchanged + changed
  is_as_listed = paired.size == items and paired.all(row => pairs.choices[row].has(row))
  for row in if is_as_listed { paired } else { unchanged } {
    if pairs.choices[row].has(row) { pairs.limit(row, [row]) }
  }

  changed.sort()
  for row in changed {
    if not pairs.settle_in_order(row, changed) { return none }
  }

  pairs.holders
}

pub fn positions(count: Size) -> List<Int> { List.filled_by(count, at => at) }

fn fitting(likenesses: [Likeness], least: Likeness) -> List<Int> {
  positions(likenesses.size).filter(at => Int(likenesses[at]) <= Int(least))
}

// `holders` has each item's row so far, and `choices` has the items that would suit each row as
// well as the one that it holds.
type Pairs { holders: List<Int?>, choices: List<List<Int>> }

// Rows with the same choices go in their order, but only if there's one for each item that they
// could have, and their places in a full sheet don't say otherwise.
fn Pairs.settle_in_order(edit self, row: Int, changed: [Int]) -> Bool {
  choices = copy @choices[row]
  if choices.size == 1 { return true }

  alike = changed.filter(other => @choices[other] == choices)
  possible = choices.filter(at => @limit(row, [at]))
  if possible.size > alike.size { return false }

  is_full = not @holders.has(none)
  for turn, other in alike {
    if is_full and possible.has(other) and possible[turn] != other { return false }
    @limit(other, [possible[turn]])
  }

  true
}

// Gives a row one of these items, and keeps it to them from now on. Returns false and changes
// nothing if that would leave another row without one of its own choices.
fn Pairs.limit(edit self, row: Int, choices: [Int]) -> ignorable Bool {
  held = @holders.find(row)
  if held is some(at) { @holders[at] = none }

  var tried = Set<Int>()
  if make_room(edit @holders, @choices, choices, edit tried) is some(at) {
    (@holders[at], @choices[row]) = (row, copy choices)
    return true
  }

  if held is some(at) { @holders[at] = row }
  false
}

// Returns one of the wanted items that's free, or else frees one by moving rows to other choices.
fn make_room(
  edit holders: List<Int?>,
  choices: [List<Int>],
  wanted: [Int],
  edit tried: Set<Int>,
) -> Int? {
  if wanted.first_where(at => holders[at] is none) is some(free) { return free }

  // They're all marked first, or 800 like parts would be searched 800 calls deep.
  untried = wanted.filter(at => not tried.has(at))
  tried.extend(untried)
  for at in untried {
    holder = holders[at] else panic("none of them is free")
    other = make_room(edit holders, choices, choices[holder], edit tried) else continue
    (holders[other], holders[at]) = (holder, none)
    return at
  }

  none
}
