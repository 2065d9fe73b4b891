// How the browser keeps the project. It's one file in the browser's database, with the same text as
// a saved file, so a save is all or nothing. Earlier versions of the page kept that text in local
// storage, where it stays until the first save.
import browser
import page
import storage

pub const key = "project"

live older_slot = storage.slot<Text>(key, "", from_text: text => some(copy text))

// `is_refused` says that the database didn't answer, so there may be a file after all.
pub data Held { file: File?, older: Text?, is_refused: Bool }

// Tells one save from another. Each file is given a name of its own.
pub data Stamp { file: Text? = none, older: Text? = none }

pub fn Held.stamp(self) -> Stamp {
  Stamp { file: @file.map(file => Files.name(file)), older: @older }
}

pub fn look() -> Held {
  found = await Storage.get_file(key)
  @older_slot.read_again()
  Held {
    file: if found is :found(file) { file } else { none },
    older: @older_slot.found,
    is_refused: found is :failed(_),
  }
}

// Returns none if the browser refuses. `unread` is what it holds if that couldn't be read, which is
// set aside in case someone can mend it.
pub fn save(text: Str, unread: Text?) -> Stamp? {
  if unread is some(damaged) and not await write("{key}.unread", damaged, "unread") { return none }
  name = page.uuid()
  if not await write(key, text, name) { return none }
  _ = Storage.set(:local, key, none)
  Stamp { file: name }
}

fn write(place: Str, text: Str, name: Str) -> Bool {
  await Storage.set_file(place, File([text], name))
}
