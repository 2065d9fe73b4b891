// An invented main gear for a single-aisle airliner, a few months into its design. sample.csv has
// the first issue's parts list, and this file plays out what has happened since.
import time
import ./balance { Hinge }
import ./changes { Addition, Change }
import ./parts { Id, Mass, Maturity, Part, Position, unsaved }
import ./project { Project }
import ./proposing
import ./sheet
import ./tree

const first_list: Str = embed "sample.csv"

pub fn main_gear() -> Project {
  play_history() catch _ { panic("the sample keeps the rules") }
}

fn play_history() -> Project {
  var gear = Project { ..Project.blank(), name: "Sample main gear" }
  gear.design.target = 2280
  gear.design.hinge = Hinge {
    at: Position { x: 17_700, y: 3800, z: 3100 },
    swing: :inboard,
    degrees: 82,
  }

  gear.merge(sheet.read(first_list))
  gear.issue(date("2026-09-04"), "First estimate, for the preliminary design review.")

  revise(edit gear, "Main fitting", 236, :calculated)
  revise(edit gear, "Upper side stay", 34.2, :calculated)
  revise(edit gear, "Retraction actuator", 39, :estimated)
  gear.issue(date("2026-10-16"), "Resized for the second loads loop.")

  propose_changes(edit gear)
  for side in ["Inboard", "Outboard"] { revise(edit gear, "{side} wheel", 45.1, :calculated) }
  revise(edit gear, "Lower side stay", 27.6, :calculated)
  gear.issue(date("2026-11-27"), "Wheel supplier's figures received.")

  weigh(edit gear, "Inboard wheel and brake", 194.2)
  weigh(edit gear, "Outboard wheel and brake", 194.6)
  revise(edit gear, "Sliding tube", 127.5, :calculated)
  revise(edit gear, "Leg fairing", 19, :estimated)
  gear.design.changes.include_instead(gear.design.changes.all[0].id)
  gear
}

fn propose_changes(edit gear: Project) {
  (upper, lower) = ("Upper torque link", "Lower torque link")
  propose(edit gear, "Titanium torque links", "Forged Ti-10-2-3 in place of 300M steel.", [
    (upper, "Upper torque link, titanium", 9.1),
    (lower, "Lower torque link, titanium", 8.8),
  ])
  propose(edit gear, "Titanium sliding tube", "Saves the most, but needs a new fatigue test.", [
    ("Sliding tube", "Sliding tube, titanium", 101),
  ])
  propose(edit gear, "One-piece tube and axle", "One steel forging does away with the joint.", [
    ("Sliding tube", "Sliding tube, one-piece", 114),
    ("Axle", "Axle, one-piece", 46),
  ])
  propose(edit gear, "Composite side stay", "Braided carbon, with titanium end fittings.", [
    ("Upper side stay", "Upper side stay, composite", 25),
    ("Lower side stay", "Lower side stay, composite", 20.5),
  ])
  propose(
    edit gear,
    "Electric retraction",
    "Heavier here, but saves hydraulic pipes in the wing.",
    [("Retraction actuator", "Retraction actuator, electric", 46)],
  )
}

// Each swap has the name of a listed part, and the name and estimated mass of its replacement.
fn propose(edit gear: Project, title: Str, reason: Str, swaps: [(Str, Str, Mass)]) {
  var change = Change { id: unsaved, title, reason }
  for (replaced, name, mass) in swaps {
    (part, assembly) = part_named(gear, replaced)
    change.replaces.push(part.id)
    change.adds.push(Addition {
      assembly,
      part: Part { ..part, id: unsaved, name, number: "", mass, maturity: :estimated },
    })
  }

  proposing.save(edit gear, change)
}

fn revise(edit gear: Project, name: Str, mass: Mass, maturity: Maturity) {
  (part, assembly) = part_named(gear, name)
  gear.save_part(Part { ..part, mass, maturity }, assembly)
}

pub fn weigh(edit gear: Project, name: Str, reading: Mass?) {
  (id, _) = named(gear, name)
  tree.change_assembly(edit gear.design.items, id, assembly => assembly.reading = reading)
}

// Returns the part, and the assembly that it's in.
pub fn part_named(gear: Project, name: Str) -> (Part, Id?) {
  (id, parent) = named(gear, name)
  some(:part(part)) = tree.find(gear.design.items, id) else panic("that's a part")
  (part, parent)
}

// Returns the id of the first item with this name, and the assembly that it's in.
pub fn named(gear: Project, name: Str) -> (Id, Id?) {
  for id, spot in tree.spots(gear.design.items) {
    if spot.name == name { return (id, spot.parent()) }
  }

  panic("the gear has no “{name}”")
}

fn date(text: Str) -> time.Date { time.Date.read(text) else panic("that's a date") }

test "the sample can be saved and read back" {
  expect Project.from_text(main_gear().to_text()) == main_gear()
}
