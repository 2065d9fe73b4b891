import ./changes { Addition, Change }
import ./examples { addition, change, group, issue, leaf, project_of }
import ./figures { directions, kg, signed_kg }
import ./movement { Version }
import ./parts { Assembly, Mass, Part, Position, unsaved }
import ./project { Project }
import ./proposing
import ./sample { named, part_named }
import ./story { Step }

const link = "Upper torque link, titanium"
const titanium = "Titanium torque links"
const titanium_adopted = "Design changes | {titanium} | Adopted | −17.60 +1.44 −16.16"
const link_weighed = "Weighings | {link} | Estimated → Weighed; 9.1 → 10.4 kg | +2.60 −1.72 +0.88"

// The sample with statement 4 issued, which counts the titanium links.
fn issued_sample() -> Project {
  var gear = sample.main_gear()
  issue(edit gear)
  gear
}

fn change_titled(gear: Project, title: Str) -> Change {
  gear.design.changes.all.first_where(it => it.title == title) else panic("it's been proposed")
}

fn adopt(edit gear: Project, title: Str) {
  id = change_titled(gear, title).id
  gear.design.changes.include_instead(id)
  proposing.adopt(edit gear, id)
}

fn revise(edit gear: Project, name: Str, revision: fn(Part) -> Part) {
  (part, parent) = part_named(gear, name)
  gear.save_part(revision(part), parent)
}

fn weigh_link(edit gear: Project) {
  revise(edit gear, link, part => Part { ..part, mass: 10.4, maturity: :weighed })
}

fn delete(edit gear: Project, name: Str) {
  id = named(gear, name).0
  gear.delete(id)
}

fn weigh_assembly(edit gear: Project, reading: Mass) {
  (id, parent) = named(gear, "Torque links")
  gear.save_assembly(Assembly { id, name: "Torque links", reading }, parent)
}

fn adopt_hollow_link(edit gear: Project) {
  (solid, assembly) = part_named(gear, link)
  part = Part { ..solid, id: unsaved, name: "Link, hollow", mass: 8, maturity: :estimated }
  proposing.save(edit gear, Change {
    id: unsaved,
    title: "Hollow link",
    replaces: [solid.id],
    adds: [Addition { assembly, part }],
  })

  adopt(edit gear, "Hollow link")
}

fn draft(gear: Project) -> List<Step> {
  last = gear.issues.last() else panic("a statement has been issued")
  story.steps(Version(last.design), Version(gear.design))
}

fn figures_of(shift: movement.Shift) -> Text {
  [shift.basic, shift.predicted - shift.basic, shift.predicted]
    .map(grams => signed_kg(grams))
    .join(" ")
}

fn told(steps: [Step]) -> List<Text> {
  steps.map(step => {
    reason = step.reason
    "{reason.kind.label} | {reason.subject} | {reason.detail} | {figures_of(step.shift)}"
  })
}

fn under(kind: story.Kind, gear: Project) -> List<Step> {
  draft(gear).filter(step => step.reason.kind == kind)
}

test "an adopted part that's weighed is a weighing" {
  var gear = issued_sample()
  adopt(edit gear, titanium)
  weigh_link(edit gear)
  expect told(draft(gear)) == [link_weighed]
  expect kg(Version(gear.design).whole().predicted) == "2,301.50"
}

test "an adopted part that's deleted is a part removed" {
  var gear = issued_sample()
  adopt(edit gear, titanium)
  delete(edit gear, link)
  expect told(draft(gear)) == ["Parts removed | {link} | 1 × 9.1 kg a side | −18.20 −1.82 −20.02"]
}

test "an adopted part that's weighed in its assembly goes with that reading" {
  var gear = issued_sample()
  adopt(edit gear, titanium)
  weigh_assembly(edit gear, 31)
  expect told(draft(gear))
    == ["Weighings | Torque links | Weighed whole, at 31 kg | +6.50 −4.75 +1.75"]
}

test "an adopted part that's moved answers for the balance point" {
  var gear = issued_sample()
  adopt(edit gear, titanium)
  revise(edit gear, link, part => Part { ..part, at: Position { ..part.at, z: 1620 } })
  expect told(draft(gear)) == ["Positions | {link} | Moved (mm) 200.0 up | 0.00 0.00 0.00"]
  drift = copy (draft(gear)[0].drift else panic("the gear has mass"))
  expect (directions(drift.extended), directions(drift.folded)) == ("1.7 up", "0.2 up")
}

test "a change that's edited before it's adopted answers for the edit" {
  var gear = issued_sample()
  var heavier = change_titled(gear, titanium)
  heavier.adds[0].part.mass = 9.6
  proposing.save(edit gear, heavier)
  adopt(edit gear, titanium)
  expect told(draft(gear)) == ["Design changes | {titanium} | Adopted | +1.00 +0.10 +1.10"]
}

test "a change that the last issue didn't count has its own line, apart from the weighing" {
  var gear = sample.main_gear()
  adopt(edit gear, titanium)
  weigh_link(edit gear)
  expect told(under(:changes, gear)) == [titanium_adopted]
  weighings = under(:weighings, gear)
  expect weighings.size == 3 and told(weighings).has(link_weighed)
  expect signed_kg(story.sum_of(weighings).predicted) == "−34.23"
  expect figures_of(story.sum_of(draft(gear))) == "+6.28 −45.57 −39.29"
}

test "a change that replaces an adopted part answers only for the difference" {
  var gear = sample.main_gear()
  adopt(edit gear, titanium)
  adopt_hollow_link(edit gear)
  expect told(under(:changes, gear))
    == [titanium_adopted, "Design changes | Hollow link | Adopted | −2.20 −0.22 −2.42"]
}

test "an issue explains an adoption in the same way once it's been saved and opened" {
  var gear = issued_sample()
  adopt(edit gear, titanium)
  weigh_link(edit gear)
  issue(edit gear)
  opened = Project.from_text(gear.to_text()) else panic("it reads back")
  expect told(story.steps(Version(opened.issues[3].design), Version(opened.issues[4].design)))
    == [link_weighed]
  expect draft(opened) == []
}

test "a part that's weighed and then replaced keeps its weighing" {
  var gear = issued_sample()
  adopt(edit gear, titanium)
  weigh_link(edit gear)
  adopt_hollow_link(edit gear)
  expect told(draft(gear))
    == ["Design changes | Hollow link | Adopted | −4.80 +1.50 −3.30", link_weighed]
}

test "a rate that's changed after an adoption is charged on the adopted parts too" {
  var gear = project_of([leaf(1, 10)], proposals: [change(20, [1], adds: [addition(none, 2, 7)])])
  gear.design.changes.set_included(20, false)
  issue(edit gear)
  gear.design.rates.estimated = 20
  adopt(edit gear, "Change 20")
  adopted = "Design changes | Change 20 | Adopted | −3.00 −0.60 −3.60"

  gear.design.rates.estimated = 10
  expect told(draft(gear))
    == [adopted, "Allowance rates | Growth allowances | Estimated 0.0% → 10.0% | 0.00 +1.30 +1.30"]
  gear.design.rates.estimated = 0
  expect told(draft(gear)) == [
    adopted,
    "Allowance rates | Growth allowances | Changed, and changed back after an adoption | 0.00 +0.60 +0.60",
  ]
}

// An issued gear whose parts come to 40 kg. Its change would swap the one of 10 kg for one of 7.
fn issued_assembly(reading: Mass?) -> Project {
  lighter = change(20, [2], adds: [addition(9, 3, 7)], is_included: false)
  var gear =
    project_of([group(9, [leaf(1, 30), leaf(2, 10)], reading: reading)], proposals: [lighter])
  issue(edit gear)
  gear
}

const share_replaced = "Design changes | Change 20 | Adopted | −4.00 0.00 −4.00"

test "a reading that an adoption clears doesn't answer for the adopted part" {
  var gear = issued_assembly(44)
  adopt(edit gear, "Change 20")
  gear.delete(3)
  expect told(draft(gear)) == [
    "Parts removed | Part 3 | 1 × 7 kg | −7.00 0.00 −7.00",
    share_replaced,
    "Weighings | Assembly 9 | Reading of 44 kg withdrawn | −3.00 0.00 −3.00",
  ]
}

test "an assembly that reads the same after an adoption has still been weighed again" {
  var gear = issued_assembly(44)
  adopt(edit gear, "Change 20")
  gear.save_assembly(Assembly { id: 9, name: "Assembly 9", reading: 44 }, none)
  expect told(draft(gear)).sorted()
    == [share_replaced, "Weighings | Assembly 9 | Weighed again, 44 → 44 kg | +4.00 0.00 +4.00"]
}

test "a reading that's taken and cleared between issues answers only for the replaced share" {
  var gear = issued_assembly(none)
  gear.save_assembly(Assembly { id: 9, name: "Assembly 9", reading: 44 }, none)
  adopt(edit gear, "Change 20")
  gear.delete(9)
  expect told(draft(gear)) == [
    "Parts removed | Part 1 | 1 × 30 kg | −30.00 0.00 −30.00",
    "Parts removed | Part 3 | 1 × 7 kg | −7.00 0.00 −7.00",
    share_replaced,
    "Weighings | Assembly 9 | Weighed whole, at 44 kg, until a change was adopted | +1.00 0.00 +1.00",
  ]
}

test "saved text with a muddled adoption isn't read" {
  var gear = issued_assembly(44)
  adopt(edit gear, "Change 20")
  text = gear.to_text()
  expect Project.from_text(text) == gear
  for (sound, muddled) in [
    (`"change":20`, `"change":21`),
    (`"weighed_in":9`, `"weighed_in":8`),
    (`"grams":7000`, `"weighed_in":9,"grams":7000`),
    (`"grams":7000`, `"grams":7000000000000000000`),
    (`"reading":44.000,"items":[]`, `"items":[]`),
  ] {
    expect Project.from_text(text.replace(sound, muddled)) is none
  }
}

// The page saved this before it kept a record of adoptions. After issue 1, a mirrored 10 kg part
// was replaced by one of 7 kg, which was then weighed. After issue 2, a new mirrored door got a 4
// kg seal from one change, and a second change replaced that by one of 3 kg.
const old_project: Str = embed "old_project.json"

test "a project with no record of its adoptions keeps its totals, and is explained afresh" {
  var gear = Project.from_text(old_project) else panic("it still opens")
  (first, second) = (Version(gear.issues[0].design), Version(gear.issues[1].design))
  expect [first, second, Version(gear.design)].map(it => it.whole().predicted)
    == [30_000, 26_000, 32_000]
  expect told(story.steps(first, second)) == [
    "Design changes | Change 20 | Adopted | −6.00 0.00 −6.00",
    "Weighings | Part 21 | Estimated → Weighed; 7 → 8 kg | +2.00 0.00 +2.00",
  ]

  adopted: List<Text> = [
    "Design changes | Sealed door | Adopted | +8.00 0.00 +8.00",
    "Design changes | Thinner seal | Adopted | −2.00 0.00 −2.00",
  ]
  expect told(draft(gear)) == adopted
  expect Project.from_text(gear.to_text()) == gear
  delete(edit gear, "Door")
  expect told(under(:changes, gear)) == adopted
}
