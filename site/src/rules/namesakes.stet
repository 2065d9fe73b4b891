// Works out which of an assembly's items with one name each imported row with that name is about.
// Rows and items are known by their places among these namesakes.
//
// A row's choices are the items that it's most like. Every row that has any holds one of them, and
// may be moved to another to make room for a later row. The method narrows those choices in three
// steps, and never leaves a row without an item once it has had one.
//
// 1. Pair the rows with items, from the best likeness down, so a weaker match never takes an item
//    that a better one needs. A row that gets none is new.
// 2. Keep a row to the item in its own place, wherever that place can be trusted.
// 3. Settle the changed rows that still have a choice by their order, or give up. An unchanged row
//    needs no settling, since it changes none of its choices.

// How closely a row matches an item, from the best match down.
pub type Likeness = same | number | name

// `likenesses` has each row's likeness to each item. Returns each item's row, if it has one, or
// none if a changed row could be either of two items.
pub fn tell_apart(likenesses: [List<Likeness>], items: Size) -> List<Int?>? {
  var pairs = Pairs { holders: List.filled_by(items, _ => none), choices: likenesses.map(_ => []) }

  unchanged = pairs.pair_up(likenesses, :same)
  numbered = pairs.pair_up(likenesses, :number)
  changed = numbered + pairs.pair_up(likenesses, :name)
  pairs.keep_to_own_places(unchanged, changed)
  if pairs.settle(changed.sorted()) { pairs.holders } else { none }
}

pub fn positions(count: Size) -> List<Int> { List.filled_by(count, at => at) }

fn fitting(likenesses: [Likeness], least: Likeness) -> List<Int> {
  positions(likenesses.size).filter(at => Int(likenesses[at]) <= Int(least))
}

// `holders` has each item's row so far, and `choices` has the items that would suit each row as
// well as the one that it holds. `stuck` has items that couldn't be freed for a new row. They never
// can be, and searching again takes seconds.
type Pairs { holders: List<Int?>, choices: List<List<Int>>, stuck: Set<Int> = Set() }

// Finds an item that's at least this alike for each row that has none, and returns the rows that
// got one.
fn Pairs.pair_up(edit self, likenesses: [List<Likeness>], least: Likeness) -> List<Int> {
  fits = likenesses.map(own => fitting(own, least))
  var paired = List<Int>()

  // If several rows want one item, the row in its place has it.
  for row in positions(fits.size).sorted_by(it => not fits[it].has(it)) {
    if @holders.has(row) or fits[row].all(at => @stuck.has(at)) { continue }
    if @limit(row, fits[row]) { paired.push(row) } else { @stuck.extend(fits[row]) }
  }

  paired
}

// A changed row's place says nothing if the sheet leaves items out, or has them in another order.
fn Pairs.keep_to_own_places(edit self, unchanged: [Int], changed: [Int]) {
  paired = unchanged + changed
  is_as_listed = paired.size == @holders.size and paired.all(row => @choices[row].has(row))
  for row in if is_as_listed { paired } else { unchanged } {
    if @choices[row].has(row) { @limit(row, [row]) }
  }
}

// Rows with the same choices go in their order. Returns false unless there's one for each item that
// they could have, and their places in a full sheet don't say otherwise.
fn Pairs.settle(edit self, changed: [Int]) -> Bool {
  is_full = not @holders.has(none)
  for row in changed {
    if @choices[row].size == 1 { continue }
    alike = changed.filter(other => @choices[other] == @choices[row])
    possible = @choices[row].filter(at => @could_have(row, at))
    if possible.size > alike.size { return false }

    for turn, other in alike {
      if is_full and possible.has(other) and possible[turn] != other { return false }
      @limit(other, [possible[turn]])
    }
  }

  true
}

// Whether a row could have this item while every other row still had one of its own choices.
fn Pairs.could_have(self, row: Int, item: Int) -> Bool {
  var trial = copy @holders, tried = Set<Int>()
  if trial.find(row) is some(held) { trial[held] = none }
  make_room(edit trial, @choices, [item], edit tried) is not none
}

// Gives a row one of these items, and keeps it to them from now on. Returns false and changes
// nothing if that would leave another row without one of its own choices.
fn Pairs.limit(edit self, row: Int, choices: [Int]) -> ignorable Bool {
  held = @holders.find(row)
  if held is some(at) { @holders[at] = none }

  var tried = Set<Int>()
  if make_room(edit @holders, @choices, choices, edit tried) is some(at) {
    (@holders[at], @choices[row]) = (row, copy choices)
    return true
  }

  if held is some(at) { @holders[at] = row }
  false
}

// Returns one of the wanted items that's free, or else frees one by moving rows to other choices.
fn make_room(
  edit holders: List<Int?>,
  choices: [List<Int>],
  wanted: [Int],
  edit tried: Set<Int>,
) -> Int? {
  if wanted.first_where(at => holders[at] is none) is some(free) { return free }

  // They're all marked first, or 800 like parts would be searched 800 calls deep.
  untried = wanted.filter(at => not tried.has(at))
  tried.extend(untried)
  for at in untried {
    holder = holders[at] else panic("none of them is free")
    other = make_room(edit holders, choices, choices[holder], edit tried) else continue
    (holders[other], holders[at]) = (holder, none)
    return at
  }

  none
}
