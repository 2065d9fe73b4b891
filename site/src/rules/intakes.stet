// The two ways that a sheet comes in. A row means the same to both (entries.stet), and they differ
// on purpose in just these ways.
//
// Import (merging.stet) takes a sheet as it's written, and all at once. It finds a row's item by
// name within its assembly, and never moves, renames or deletes one.
//
// Update from CAD (review.stet) expects a sheet that another program wrote, so it overlooks case
// and subtotals. It goes by part numbers first, so it can move, rename and drop parts. Each
// difference is a line to tick, and a mass that's less certain than the listed one has a line of
// its own.
import unicode

// `done` goes in the page's messages, as in "Nothing was imported".
pub table Intake | done: Str  | ignores_case: Bool | ignores_subtotals: Bool {
  importing      | "imported" | false              | false
  updating       | "updated"  | true               | true
}

// A name or a number as it's compared. A sheet loses the spaces around a cell, which a saved file
// may have, so those never count.
pub fn Intake.key(self, text: Str) -> Text {
  if @ignores_case { unicode.name_key(text) } else { text.trim() }
}

pub fn Intake.is_alike(self, one: Str, other: Str) -> Bool { @key(one) == @key(other) }
