// A project is the design that's being worked on, and the statements that have been issued for it.
// This file has the edits that people make to its parts list.
import json { Json }
import time
import ./adoption
import ./balance { Hinge }
import ./changes { Change }
import ./design { Design }
import ./growth
import ./merging
import ./parts { Assembly, Id, Item, Part, Position }
import ./tree

// An issue keeps the whole design, so that nothing done later can alter what it said.
pub data Issue { key number: Int, date: time.Date, note: Text = "", name: Text, design: Design }

pub data Project { name: Text, design: Design, issues: List<Issue> = [], next_id: Id = 1 }
pub Project is Json

// A deeper list would have no room on the screen for its names.
pub const max_levels = 10

pub type Refusal = gone | inside_itself | too_deep | needed_by(change: Text)

pub fn Refusal.message(self) -> Text {
  match self {
    :gone => "Something that this needs has been deleted, perhaps in another tab."
    :inside_itself => "An assembly can't go inside itself."
    :too_deep => "The list can't be more than {max_levels} levels deep."
    :needed_by(change) => "The change “{change}” refers to this. Edit or delete that change first."
  }
}

pub fn Project.blank() -> Project {
  hinge = Hinge { at: Position { x: 0, y: 3000, z: 3000 }, swing: :inboard, degrees: 90 }
  Project {
    name: "New landing gear",
    design: Design { rates: growth.usual_rates, hinge, target: 1000 },
  }
}

pub fn Project.to_text(self) -> Text {
  json.encode_deep(self) catch _ { panic("a list within `max_levels` isn't too deep to write") }
}

// Returns none for text that this page's edits couldn't have led to, as in a file changed by hand.
pub fn Project.from_text(text: Str) -> Project? {
  var project = try json.try_decode<Project>(text)
  designs = [project.design] + project.issues.map(issue => issue.design)
  is_numbered =
    project.issues.map(issue => issue.number) == List.filled_by(project.issues.size, at => at + 1)
  if not is_numbered or not designs.all(design => is_sound(design, project.next_id)) { return none }

  project.fill_in_adoptions()
  project
}

fn Project.fill_in_adoptions(edit self) {
  var issued = Project.blank().design
  for edit issue in @issues {
    adoption.fill_in(edit issue.design, issued)
    issued = issue.design
  }

  adoption.fill_in(edit @design, issued)
}

fn is_sound(design: Design, next_id: Id) -> Bool {
  var ids = tree.ids(design.items)
  for change in design.changes.all {
    ids.push(change.id)
    ids.append(change.adds.map(addition => addition.part.id))
  }

  spots = tree.spots(design.items)
  next_id > unsaved
    and Set.of(ids).size == ids.size
    and ids.all(id => unsaved < id < next_id)
    and design.changes.all.all(change => fits(change, spots))
    and design.adoptions.all(it => it.is_sound(design))
    and not is_too_deep(design.items)
}

// Whether the parts and assemblies that a change refers to are all on the list.
pub fn fits(change: Change, spots: Map<Id, tree.Spot>) -> Bool {
  change.replaces.all(id => spots.get(id)?.is_assembly == false)
    and change.adds
      .filter_map(addition => addition.assembly)
      .all(id => spots.get(id)?.is_assembly == true)
}

pub fn Project.new_id(edit self) -> Id {
  @next_id += 1
  @next_id - 1
}

// Stands for the id of a part, an assembly or a change that hasn't been saved yet.
pub const unsaved: Id = 0

pub fn Project.save_part(edit self, part: Part, parent: Id?) -> ignorable Id {
  id = if part.id == unsaved { @new_id() } else { part.id }
  @save_item(:part(Part { ..part, id }), parent, is_new: part.id == unsaved)
  id
}

// An assembly keeps the items that it has now, whatever `assembly` holds.
pub fn Project.save_assembly(edit self, assembly: Assembly, parent: Id?) -> ignorable Id {
  id = if assembly.id == unsaved { @new_id() } else { assembly.id }
  items = tree.find(@design.items, id)?.contents() else []
  @save_item(:assembly(Assembly { ..assembly, id, items }), parent, is_new: assembly.id == unsaved)
  id
}

fn Project.save_item(edit self, item: Item, parent: Id?, is_new: Bool = false) {
  // If another tab has opened another project, the id may now be that of another kind of item.
  is_listed = tree.find(@design.items, item.id())?.is_assembly() == item.is_assembly()
  if not is_new and not is_listed { fail Refusal.gone }
  @put(item, parent, tree.next_sibling(@design.items, item.id()))
}

pub fn Project.move(edit self, id: Id, parent: Id?, before: Id?) {
  item = tree.find(@design.items, id) else fail Refusal.gone
  @put(item, parent, before)
}

// Puts an item in a place, and takes it from wherever it was. A refusal changes nothing.
fn Project.put(edit self, item: Item, parent: Id?, before: Id?) {
  claim if fails { identical(self, old self) }

  if parent is some(id) and tree.ids([item]).has(id) { fail Refusal.inside_itself }
  var items = copy @design.items
  _ = tree.take_out(edit items, item.id())
  if not tree.insert(edit items, item, parent, before: before) { fail Refusal.gone }
  if is_too_deep(items) { fail Refusal.too_deep }
  @design.items = items
}

pub fn is_too_deep(items: [Item]) -> Bool {
  tree.spots(items).any((_, spot) => spot.within.size >= max_levels)
}

// Deletes an item with all that's in it. What a change refers to has to stay, or the change would
// quietly come to mean something else.
pub fn Project.delete(edit self, id: Id) {
  doomed = tree.ids([tree.find(@design.items, id) else fail Refusal.gone])
  for change in @design.changes.all {
    if change.refers_to().any(other => doomed.has(other)) { fail Refusal.needed_by(change.title) }
  }

  _ = tree.take_out(edit @design.items, id)
}

pub fn Project.merge(edit self, incoming: [Item]) {
  merging.merge(edit @design.items, incoming, edit @next_id)
}

pub fn Project.issue(edit self, date: time.Date, note: Str) {
  claim @issues.size == old @issues.size + 1 and @issues.last()?.design == @design
  claim identical(@issues[..old @issues.size], (old @issues)[..])

  @issues.push(Issue { number: @issues.size + 1, date, note, name: @name, design: @design })
}
