// How the browser keeps the project. It's one file in the browser's database, with the same text as
// a saved file, so a save is all or nothing. Earlier versions of the page kept that text in local
// storage, where it stays until the first save.
import browser
import page
import storage

pub const key = "project"

// Tabs watch all keys that begin with the first, and would take this one for a save.
const unread_key = "unread-project"

live older_slot = storage.slot<Text>(key, "", from_text: text => some(copy text))

// Tells one save from another, by the name that its file was given, or by its text in local
// storage.
pub data Stamp { file: Text? = none, older: Text? = none }

// Whether a tab that has seen this has seen all that the browser holds.
pub fn Stamp.covers(self, held: Stamp) -> Bool {
  (held.file is none or held.file == @file) and (held.older is none or held.older == @older)
}

// `is_refused` says that the database didn't answer, so there may be a file after all.
pub data Held { file: File?, stamp: Stamp, is_refused: Bool }

pub fn look() -> Held {
  found = await Storage.get_file(key)
  file = if found is :found(kept) { some(kept) } else { none }
  @older_slot.read_again()
  Held {
    file,
    stamp: Stamp { file: file.map(kept => Files.name(kept)), older: @older_slot.found },
    is_refused: found is :failed(_),
  }
}

// A save that a tab hasn't seen, and all that it will have seen once it shows that.
pub type News = nothing | found(text: Text, seen: Stamp) | unreadable

// Beside a file, text in local storage is from a tab that still has the earlier page. That tab has
// never shown the file, so its text is only taken if the user chooses it.
pub fn news(held: Held, seen: Stamp, is_chosen: Bool) -> News {
  if held.file is some(file) and held.stamp.file != seen.file {
    text = await Files.read_text(file) else return :unreadable
    return :found(text, Stamp { ..seen, file: held.stamp.file })
  }

  is_alone = held.file is none and seen.file is none
  if held.stamp.older is some(text) and text != seen.older and (is_alone or is_chosen) {
    return :found(text, Stamp { ..seen, older: text })
  }

  if held.is_refused { :unreadable } else { :nothing }
}

pub type Outcome = saved(Stamp) | overtaken(Stamp) | refused

// Saves unless the browser holds something that the tab hasn't `seen`. `unread` is what it holds if
// that couldn't be read, which is set aside in case someone can mend it.
pub fn save(text: Str, seen: Stamp, unread: Text?) -> Outcome {
  held = await look()
  if held.is_refused { return :refused }
  if not seen.covers(held.stamp) { return :overtaken(held.stamp) }
  await write_over(held, seen, text, unread)
}

fn write_over(held: Held, seen: Stamp, text: Str, unread: Text?) -> Outcome {
  // Nothing is written over, or removed, that the tab hasn't seen.
  proved require not held.is_refused
  proved require if held.stamp.file is some(found) { seen.file == found }
  proved require if held.stamp.older is some(found) { seen.older == found }

  if unread is some(damaged) and not await write(unread_key, damaged, "unread") { return :refused }

  name = page.uuid()
  if not await write(key, text, name) { return :refused }
  if seen.older is not none and Storage.get(:local, key) == seen.older {
    _ = Storage.set(:local, key, none)
  }

  :saved(Stamp { file: name })
}

fn write(place: Str, text: Str, name: Str) -> Bool {
  await Storage.set_file(place, File([text], name))
}

// Keeps other tabs from saving between a look and its write. Returns false if the browser refuses.
// A page that's served by plain HTTP from another machine has no locks, and goes without.
pub fn with_lock(work: fn()) -> Bool {
  if window.is_secure_context {
    _ = await navigator.locks.request(key, _ => await work()) catch _ { return false }
  } else {
    await work()
  }

  true
}
