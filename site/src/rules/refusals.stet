// Why an edit, an import or an update is refused, and how that's put to the person who made it.
import ./parts { max_levels }

pub type Refusal =
  | gone
  | inside_itself
  | too_deep
  | needed_by(change: Text)
  | ambiguous(name: Text)
  | half_a_reading(line: Int)
  | alters_reading(assembly: Text)

pub const whole_reading = "either a mass with the basis Weighed, or neither"

pub fn Refusal.message(self) -> Text {
  match self {
    :gone => "Something that this needs has been deleted, perhaps in another tab."
    :inside_itself => "An assembly can't go inside itself."
    :too_deep => "The list can't be more than {max_levels} levels deep."
    :needed_by(change) => "The change “{change}” refers to this. Edit or delete that change first."
    :ambiguous(name) => "Several items in one assembly are called “{name}”. Put them all in the sheet, in the list's order."
    :half_a_reading(line) => "An assembly has {whole_reading}, on line {line}."
    :alters_reading(assembly) => "This would alter whether the reading of “{assembly}” is for one side or both. Clear that reading first, and enter it again afterward."
  }
}
