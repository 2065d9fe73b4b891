// The open project, which is saved in the browser, and what follows from it.
import storage
import ./rules/growth
import ./rules/listing
import ./rules/movement { Version }
import ./rules/project { Project }
import ./rules/sample

live slot = storage.slot(
  "project",
  sample.main_gear(),
  from_text: Project.from_text,
  to_text: Project.to_text,
)

pub live current = @slot.value
pub live design = @current.design
pub live version = Version(@design)
pub live ledger = @version.ledger
pub live totals = growth.total(@ledger.lines, @design.rates)
pub live rows = listing.rows(@version)
