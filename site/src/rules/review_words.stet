// Puts the lines of a review into words.
import ./figures { as_typed, old_and_new }
import ./outline { Home }
import ./parts { Assembly, Id, Item, Mass, Maturity, Part }
import ./sheet { yes_or_no }
import ./tree { Spot }
import ./updating { Update }

// `place` has the line's assembly, and says whether that's under a reading.
pub data Words { name: Text, place: Text, details: List<Text> }

// The parts list as it was reviewed.
pub type Index { spots: Map<Id, Spot>, parts: Map<Id, Part>, assemblies: Map<Id, Assembly> }

pub fn Index.new(items: [Item]) -> Index {
  var index = Index { spots: tree.spots(items), parts: Map(), assemblies: Map() }
  index.add(items)
  index
}

fn Index.add(edit self, items: [Item]) {
  for item in items {
    match item {
      :part(part) => @parts[part.id] = part
      :assembly(assembly) => {
        @assemblies[assembly.id] = Assembly { ..assembly, items: [] }
        @add(assembly.items)
      }
    }
  }
}

pub fn Index.words(self, update: Update) -> Words {
  name = match update {
    :add(part, _) => part.name
    :revise(part, _) => @spots[part.id].name
    :set_mass(id, _, _) | :drop(id) | :revise_assembly(id, _, _, _) => @spots[id].name
  }

  Words { name, place: @place(update), details: @details(update) }
}

fn Index.details(self, update: Update) -> List<Text> {
  match update {
    :add(part, _) => described(part)
    :drop(id) => described(@parts[id])
    :revise(part, moves_to) => part_revisions(@parts[part.id], part) + @move(part, moves_to)
    :set_mass(id, mass, maturity) => [
      "{known(@parts[id].mass, @parts[id].maturity)} → {known(mass, maturity)}",
    ]
    :revise_assembly(id, name, reading, is_mirrored) => [
      old_and_new(@assemblies[id].name, name, label: "Name"),
      old_and_new(reading_of(@assemblies[id].reading), reading_of(reading), label: "Reading"),
      old_and_new(
        yes_or_no(@assemblies[id].is_mirrored),
        yes_or_no(is_mirrored),
        label: "Mirrored",
      ),
    ].filter_map(words => words)
  }
}

fn Index.home_of(self, id: Id) -> Home { Home { within: @spots[id].within } }

fn Index.place(self, update: Update) -> Text {
  (from, to) = match update {
    :add(_, home) => (copy home, copy home)
    :revise(part, moves_to) => (@home_of(part.id), copy (moves_to else @home_of(part.id)))
    :set_mass(id, _, _) | :drop(id) | :revise_assembly(id, _, _, _) => (@home_of(id), @home_of(id))
  }

  place = if to == Home {} { "At the top level" } else { "In {@path(to)}" }
  match (@is_weighed(from), @is_weighed(to)) {
    (false, false) => place
    (true, true) => "{place}, under a reading"
    (false, true) => "{place}, moving under a reading"
    (true, false) => "{place}, moving out from under a reading"
  }
}

fn Index.path(self, home: Home) -> Text {
  if home == Home {} { return "top level" }
  (home.within.map(id => @assemblies[id].name) + home.new.map(row => "{row.name} (new)")).join(
    " › "
  )
}

fn Index.is_weighed(self, home: Home) -> Bool {
  home.within.any(id => @assemblies[id].reading is not none)
    or home.new.any(row => row.reading is not none)
}

// A move can double or halve a part though none of its own cells differs, so this says why.
fn Index.move(self, part: Part, moves_to: Home?) -> List<Text> {
  to = moves_to else return []
  is_paired = part.is_mirrored
    or tree.is_paired(@spots, to.within.last())
    or to.new.any(row => row.is_mirrored == true)
  sides = match (@spots[part.id].is_paired, is_paired) {
    (true, false) => ", where it isn't mirrored"
    (false, true) => ", where it's mirrored"
    else => ""
  }

  ["Assembly {@path(@home_of(part.id))} → {@path(to)}{sides}"]
}

fn described(part: Part) -> List<Text> {
  number: List<Text> = if part.number.is_blank() { [] } else { [part.number] }
  number + [
    "{part.quantity} × {known(part.mass, part.maturity)}",
    "X {part.at.x}, Y {part.at.y}, Z {part.at.z} mm",
  ]
}

fn part_revisions(was: Part, now: Part) -> List<Text> {
  [
    old_and_new(was.name, now.name, label: "Name"),
    old_and_new(was.number, now.number, label: "Number"),
    old_and_new("{was.quantity}", "{now.quantity}", label: "Quantity"),
    old_and_new(as_typed(was.mass), as_typed(now.mass), label: "Mass", unit: " kg"),
    old_and_new(was.maturity.label, now.maturity.label, label: "Basis"),
    old_and_new("{was.at.x}", "{now.at.x}", label: "X", unit: " mm"),
    old_and_new("{was.at.y}", "{now.at.y}", label: "Y", unit: " mm"),
    old_and_new("{was.at.z}", "{now.at.z}", label: "Z", unit: " mm"),
    old_and_new(yes_or_no(was.swings), yes_or_no(now.swings), label: "Swings"),
    old_and_new(yes_or_no(was.is_mirrored), yes_or_no(now.is_mirrored), label: "Mirrored"),
  ].filter_map(words => words)
}

fn known(mass: Mass, maturity: Maturity) -> Text { "{as_typed(mass)} kg {maturity.name}" }
fn reading_of(reading: Mass?) -> Text { reading.map(kg => "{as_typed(kg)} kg") else "" }
