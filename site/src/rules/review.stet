// A sheet's differences as lines to tick, with what each is worth and what they'd do together.
import ./design { Design }
import ./differences { Heading }
import ./entries { Entry }
import ./growth
import ./outline { Outline, is_covered }
import ./parts { Assembly, Id, Item }
import ./project { Project, is_in_order }
import ./refusals { Refusal }
import ./tree { Spot }
import ./updating { Update, is_about_part }

// A line that can be ticked has the grams by which it alone would move the predicted mass.
pub type Offer = worth(grams: Int) | held_by(changes: List<Text>)

pub data ReviewLine { key number: Int, heading: Heading, update: Update, offer: Offer }

// `before` is the project that the sheet was compared with, without its issues.
pub type Review {
  pub readonly before: Project,
  pub readonly lines: List<ReviewLine>,
  lacking: Set<Id>,
}

pub fn Review.new(current: Project, sheet: [Entry], is_whole: Bool) -> Review fails Refusal {
  // No line is about a part outside the cover, so `apply` leaves those as they are.
  claim if succeeds {
    every line in result.lines {
      every id: Id {
        if is_about_part(line.update, id) { is_covered(id, current.design.items, sheet, is_whole) }
      }
    }
  }

  before = Project { name: current.name, design: current.design, next_id: current.next_id }
  outline = Outline(before.design.items, sheet, is_whole)
  spots = tree.spots(before.design.items)
  var lines = List<ReviewLine>()
  for number, it in differences.find(outline, before.design.changes.all) {
    offer: Offer = if it.held_by.is_empty() {
      :worth(worth(it.update, before, spots))
    } else {
      :held_by(it.held_by)
    }

    lines.push(ReviewLine { number, heading: it.heading(), update: it.update, offer })
  }

  Review { before, lines, lacking: outline.lacking() }
}

// The numbers of the lines that are ticked at first.
pub fn Review.first_ticks(self) -> Set<Int> {
  Set.of(@lines.filter(line => line.heading.starts_ticked).map(line => line.number))
}

// Makes the ticked lines in the project that was reviewed.
pub fn Review.apply(self, edit current: Project, ticks: Set<Int>) fails Refusal {
  claim if is_in_order(old current) { is_in_order(current) }
  claim if fails { identical(current, old current) }

  // A part only changes by a line of its own that's ticked, and isn't held.
  claim every id: Id {
    id >= old current.next_id
      or tree.leaves_part(current.design.items, old current.design.items, id)
      or any line in @lines {
        is_about_part(line.update, id) and ticks.has(line.number) and line.offer is not :held_by(_)
      }
  }

  taken = @lines.filter(line => ticks.has(line.number) and line.offer is :worth(_))
  updating.apply(edit current, taken.map(line => line.update), @lacking)
}

// The design that `apply` would leave.
pub fn Review.preview(self, ticks: Set<Int>) -> Design fails Refusal {
  var trial = copy @before
  @apply(edit trial, ticks)
  trial.design
}

// Only what the update can reach is counted, or 800 lines would count the whole gear 800 times.
fn worth(update: Update, current: Project, spots: Map<Id, Spot>) -> Int fails Refusal {
  home = match update {
    :add(_, to) | :revise(_, some(to)) => to.within
    else => []
  }

  around = tree.around(spots, update.subject()) + home
  reached = reach(current.design.items, update.subject(), around)
  var next_id = current.next_id
  predicted(current.design, updating.updated(reached, [update], edit next_id))
    - predicted(current.design, reached)
}

// The list with just this item and these assemblies. A weighed one stays whole, since each of its
// parts has a share in the reading.
fn reach(items: [Item], subject: Id?, around: [Id]) -> List<Item> {
  var kept = List<Item>()
  for item in items {
    if not around.has(item.id()) { continue }
    if item is :assembly(assembly) and assembly.reading is none and assembly.id != subject {
      kept.push(:assembly(Assembly { ..assembly, items: reach(assembly.items, subject, around) }))
    } else {
      kept.push(item)
    }
  }

  kept
}

fn predicted(gear: Design, take items: List<Item>) -> Int {
  growth.total(Design { ..gear, items }.ledger().lines, gear.rates).predicted()
}
