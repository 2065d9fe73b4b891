// A project is the design that's being worked on, and the statements that have been issued for it.
// This file has the edits that people make to its parts list.
import json { Json }
import time
import ./adoption
import ./balance { Hinge }
import ./changes { Change }
import ./counting
import ./design { Design, holds_together, refers_to_listed, times_used }
import ./entries { Entry }
import ./growth
import ./merging
import ./parts { Assembly, Id, Item, Part, Position, max_levels, unsaved }
import ./refusals { Refusal }
import ./tree

part proofs/project

// An issue keeps the whole design, so that nothing done later can alter what it said.
pub data Issue { key number: Int, date: time.Date, note: Text = "", name: Text, design: Design }
Issue is Json

pub data Project { name: Text, design: Design, issues: List<Issue> = [], next_id: Id = 1 }
pub Project is Json { is_saved = true }

// Each id is used once and won't be handed out again, and all that a change refers to is listed.
// The totals rely on this, and a project that lost it couldn't be opened again.
pub spec fn is_in_order(project: Project) -> Bool { has_ids_below(project.design, project.next_id) }

pub spec fn has_ids_below(gear: Design, next_id: Id) -> Bool {
  next_id > unsaved
    and holds_together(gear)
    and every id: Id { times_used(gear, id) == 0 or unsaved < id < next_id }
}

pub fn Project.blank() -> Project {
  claim is_in_order(result)

  hinge = Hinge { at: Position { x: 0, y: 3000, z: 3000 }, swing: :inboard, degrees: 90 }
  Project {
    name: "New landing gear",
    design: Design { rates: growth.usual_rates, hinge, target: 1000 },
  }
}

pub fn Project.to_text(self) -> Text { encode(self) }

pub fn issues_to_text(issues: List<Issue>) -> Text { encode(issues) }

// The same as `to_text`, for a caller that has the text of the issues already.
pub fn Project.to_text_with(self, issues_text: Str) -> Text {
  // A quote in a name is escaped, so only the field itself can read like this.
  draft = encode(Project { ..self, issues: [] })
  (before, some(after)) = draft.cut_text(`"issues":[]`) else panic("every field is written")
  "{before}\"issues\":{issues_text}{after}"
}

fn encode<T: Json>(value: T) -> Text {
  json.encode_deep(value) catch _ { panic("a list within `max_levels` isn't too deep to write") }
}

// Returns none for text that this page's edits couldn't have led to, as in a file changed by hand.
pub fn Project.from_text(text: Str) -> Project? {
  claim if result is some(opened) {
    is_in_order(opened) and every issue in opened.issues { holds_together(issue.design) }
  }

  var project = try json.try_decode<Project>(text)
  designs = [project.design] + project.issues.map(issue => issue.design)
  is_numbered =
    project.issues.map(issue => issue.number) == List.filled_by(project.issues.size, at => at + 1)
  if not is_numbered or not designs.all(design => is_sound(design, project.next_id)) { return none }

  project.fill_in_adoptions()
  project
}

fn Project.fill_in_adoptions(edit self) {
  claim @next_id == old @next_id and has_same_list(@design, old @design)
  claim @issues.size == old @issues.size
    and every at, issue in @issues { has_same_list(issue.design, (old @issues)[at].design) }

  var issued = Project.blank().design
  for edit issue in @issues {
    adoption.fill_in(edit issue.design, issued)
    issued = issue.design
  }

  adoption.fill_in(edit @design, issued)
}

spec fn has_same_list(one: Design, other: Design) -> Bool {
  identical(one.items, other.items) and identical(one.changes, other.changes)
}

fn is_sound(design: Design, next_id: Id) -> Bool {
  claim if result { has_ids_below(design, next_id) }

  var ids = tree.ids(design.items)
  for at, change in design.changes.all {
    invariant every id: Id {
      ids.count_of(id)
        == tree.times_in(design.items, id)
          + design.changes.all[..at].sum(done => changes.times_proposed(done, id))
    }

    ids.push(change.id)
    ids.append(change.adds.map(addition => addition.part.id))
  }

  spots = tree.spots(design.items)
  is_distinct = Set.of(ids).size == ids.size
  prove if is_distinct {
    every id: Id { ids.count_of(id) <= 1 }
  }

  prove if is_distinct { tree.has_distinct_ids(design.items) }
  prove every change in design.changes.all {
    if tree.has_distinct_ids(design.items) and fits(change, spots) {
      refers_to_listed(change, design.items)
    }
  } by {
    fitting_is_being_listed(change, design.items, spots)
  }

  next_id > unsaved
    and is_distinct
    and ids.all(id => unsaved < id < next_id)
    and design.changes.all.all(change => fits(change, spots))
    and design.adoptions.all(it => it.is_sound(design))
    and not is_too_deep(design.items)
}

// Whether the parts and assemblies that a change refers to are all on the list.
pub fn fits(change: Change, spots: Map<Id, tree.Spot>) -> Bool {
  change.replaces.all(id => spots.get(id)?.is_assembly == false)
    and change.adds
      .filter_map(addition => addition.assembly)
      .all(id => spots.get(id)?.is_assembly == true)
}

pub fn Project.new_id(edit self) -> Id {
  @next_id += 1
  @next_id - 1
}

pub fn Project.save_part(edit self, part: Part, parent: Id?) -> ignorable Id {
  claim if is_in_order(old self) { is_in_order(self) }

  id = if part.id == unsaved { @new_id() } else { part.id }
  @save_item(:part(Part { ..part, id }), parent, is_new: part.id == unsaved)
  id
}

// An assembly keeps the items that it has now, whatever `assembly` holds.
pub fn Project.save_assembly(edit self, assembly: Assembly, parent: Id?) -> ignorable Id {
  claim if is_in_order(old self) { is_in_order(self) }

  id = if assembly.id == unsaved { @new_id() } else { assembly.id }
  items = tree.find(@design.items, id)?.contents() else []
  @save_item(:assembly(Assembly { ..assembly, id, items }), parent, is_new: assembly.id == unsaved)
  id
}

fn Project.save_item(edit self, item: Item, parent: Id?, is_new: Bool = false) {
  spec earlier = old @design.items
  claim has_only_new_items(self, old self) and if fails { identical(self, old self) }
  claim if succeeds and is_new and tree.times_in(earlier, item.id()) == 0 {
    tree.differ_by(@design.items, earlier, [item])
  }

  claim if succeeds and not is_new and tree.has_distinct_ids(earlier) {
    every listed in tree.all_named(earlier, item.id()) {
      if item is :part(_) or item.contents() == listed.contents() {
        tree.differ_by(@design.items, earlier, [])
      }
    }
  }

  proof tree.the_named_are_counted(@design.items, item.id())

  // If another tab has opened another project, the id may now be that of another kind of item.
  is_listed = tree.find(@design.items, item.id())?.is_assembly() == item.is_assembly()
  if not is_new and not is_listed { fail Refusal.gone }
  @put(item, parent, tree.next_sibling(@design.items, item.id()))
}

pub fn Project.move(edit self, id: Id, parent: Id?, before: Id?) {
  claim if is_in_order(old self) { is_in_order(self) }

  item = tree.find(@design.items, id) else fail Refusal.gone
  @put(item, parent, before)
}

// Puts an item in a place, and takes it from wherever it was. A refusal changes nothing.
fn Project.put(edit self, item: Item, parent: Id?, before: Id?) {
  claim if fails { identical(self, old self) }
  claim has_only_new_items(self, old self)
  claim if succeeds and tree.has_distinct_ids(old @design.items) {
    tree.differ_by(
      @design.items + tree.all_named(old @design.items, item.id()),
      old @design.items,
      [item],
    )
  }

  proof tree.the_named_are_counted(@design.items, item.id())
  if parent is some(id) and tree.ids([item]).has(id) { fail Refusal.inside_itself }
  var items = copy @design.items
  _ = tree.take_out(edit items, item.id())
  if not tree.insert(edit items, item, parent, before: before) { fail Refusal.gone }
  if is_too_deep(items) { fail Refusal.too_deep }
  check_readings(@design.items, items)
  @design.items = items
}

// A reading of mirrored parts is for both sides, until their assembly is mirrored too. So mirroring
// that assembly would count them four times, and unmirroring it would halve them.
pub fn check_readings(earlier: [Item], later: [Item]) fails Refusal {
  spots = tree.spots(earlier)
  for id, spot in tree.spots(later) {
    if not spot.is_assembly or spots.get(id)?.is_paired == spot.is_paired { continue }
    was = tree.find_assembly(earlier, id) else continue
    now = tree.find_assembly(later, id) else continue
    is_same_reading = now.reading is not none and now.reading == was.reading
    if is_same_reading and counting.holds_a_pair(if spot.is_paired { was } else { now }) {
      fail Refusal.alters_reading(now.name)
    }
  }
}

spec fn has_only_new_items(now: Project, earlier: Project) -> Bool {
  identical(now, Project {
    ..earlier,
    design: Design { ..earlier.design, items: now.design.items },
  })
}

pub fn is_too_deep(items: [Item]) -> Bool {
  tree.spots(items).any((_, spot) => spot.within.size >= max_levels)
}

// Deletes an item with all that's in it. What a change refers to has to stay, or the change would
// quietly come to mean something else.
pub fn Project.delete(edit self, id: Id) {
  claim if is_in_order(old self) { is_in_order(self) }

  proof tree.the_named_are_counted(@design.items, id)
  doomed = tree.ids([tree.find(@design.items, id) else fail Refusal.gone])
  for at, change in @design.changes.all {
    invariant every done in @design.changes.all[..at] {
      every other: Id { not (changes.is_about(done, other) and doomed.has(other)) }
    }

    if change.refers_to().any(other => doomed.has(other)) { fail Refusal.needed_by(change.title) }
  }

  _ = tree.take_out(edit @design.items, id)
  prove if tree.has_distinct_ids(old @design.items) {
    every other: Id {
      doomed.has(other)
        or (tree.times_as(@design.items, other, false)
            == tree.times_as(old @design.items, other, false)
          and tree.times_as(@design.items, other, true)
            == tree.times_as(old @design.items, other, true))
    }
  }
}

pub fn Project.merge(edit self, incoming: [Entry]) {
  claim if is_in_order(old self) { is_in_order(self) }
  claim if succeeds {
    merging.follows_sheet(@design.items, old @design.items, incoming)
  }

  claim if fails { identical(self, old self) }

  var items = copy @design.items, next_id = @next_id
  merging.merge(edit items, incoming, edit next_id)
  check_readings(@design.items, items)
  (@design.items, @next_id) = (items, next_id)
}

pub fn Project.issue(edit self, date: time.Date, note: Str) {
  claim @issues.size == old @issues.size + 1 and @issues.last()?.design == @design
  claim identical(@issues[..old @issues.size], (old @issues)[..])

  @issues.push(Issue { number: @issues.size + 1, date, note, name: @name, design: @design })
}
