// Pairs a sheet's part rows off with the parts that it covers.
import ./outline { Listed, Sent, key_of }
import ./parts { Id, Position }

type Round = number_here | number_anywhere | name_here

// What a row or a part is known by. `within` is none for a row in a new assembly.
data Marks { name: Text, number: Text, within: List<Id>?, at: Position }

// A row and a part may pair in a round if they have the same key for it.
data Key { text: Text, within: List<Id> }

fn Marks.key(self, round: Round) -> Key? {
  if round != :name_here and @number.is_empty() { return none }
  match round {
    :number_here => Key { text: @number, within: try @within }
    :number_anywhere => Key { text: @number, within: [] }
    :name_here => Key { text: @name, within: try @within }
  }
}

// For each row, the position of its part, or none if it has none.
pub fn pair_off(rows: [Sent], parts: [Listed]) -> List<Int?> {
  // Each row has one place, so it can't have two parts, and no two rows have the same part.
  claim result.size == rows.size and are_one_to_one(result, parts.size)

  sent = rows.map(row => Marks {
    name: key_of(row.entry.name),
    number: key_of(row.entry.number else ""),
    within: if row.home.new.is_empty() { row.home.within } else { none },
    at: row.entry.at,
  })

  listed = parts.map(it => Marks {
    name: key_of(it.part.name),
    number: key_of(it.part.number),
    within: it.within,
    at: it.part.at,
  })

  var places: List<Int?> = rows.map(_ => none), is_taken = parts.map(_ => false)
  for round in Round.all {
    invariant are_one_to_one(places, parts.size) and are_taken(places, is_taken)

    for choice in choices(round, sent, listed, places, is_taken) {
      if places[choice.row] is not none or is_taken[choice.part] { continue }
      places[choice.row] = choice.part
      is_taken[choice.part] = true
    }
  }

  places
}

spec fn are_one_to_one(places: [Int?], parts: Int) -> Bool {
  every row, place in places {
    if place is some(at) {
      0 <= at < parts and every other in 0..places.size { other == row or places[other] != at }
    }
  }
}

spec fn are_taken(places: [Int?], is_taken: [Bool]) -> Bool {
  every place in places {
    if place is some(at) { 0 <= at < is_taken.size and is_taken[at] }
  }
}

data Choice { row: Int, part: Int, is_renamed: Bool, distance_squared: Int }

// The pairs that a round could make of what's left, from the best down.
fn choices(
  round: Round,
  rows: [Marks],
  parts: [Marks],
  places: [Int?],
  is_taken: [Bool],
) -> List<Choice> {
  var by_key = Map<Key, List<Int>>()
  for at, part in parts {
    if not is_taken[at] and part.key(round) is some(key) { by_key.get_or_insert(key, []).push(at) }
  }

  var found = List<Choice>()
  for row, marks in rows {
    if places[row] is not none { continue }
    key = marks.key(round) else continue
    for part in by_key.get(key) else [] {
      found.push(Choice {
        row,
        part,
        is_renamed: marks.name != parts[part].name,
        distance_squared: distance_squared(marks.at, parts[part].at),
      })
    }
  }

  // The sort is stable, so a tie goes to the earliest row and part.
  found.sort_by(choice => (choice.is_renamed, choice.distance_squared))
  found
}

fn distance_squared(one: Position, other: Position) -> Int {
  (x, y, z) = (one.x - other.x, one.y - other.y, one.z - other.z)
  x * x + y * y + z * z
}
