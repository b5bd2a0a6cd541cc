// Saved texts that couldn't be read. Each stays under its slot's key until the next save, when the
// slot copies it to "KEY.unread", or to "KEY.unread.2" and so on if that's taken.
import json
import storage
import ./rules/progress { Progress }
import ./rules/shot { Shot }

// Each has its slot's key for a name.
pub type Kind = shot | shoot

pub data Unread { kind: Kind, text: Text }

pub var all = find_all()

live shot_watcher = storage.watch("shot", on.outside_change: look_again())
live shoot_watcher = storage.watch("shoot", on.outside_change: look_again())

fn look_again() { @all = find_all() }

table can_read(kind: Kind, text: Str) -> Bool {
  :shot  | _ => json.try_decode<Shot>(text) is not none
  :shoot | _ => json.try_decode<Progress>(text) is not none
}

// The keys that hold such a text, with their texts.
fn stored(kind: Kind) -> List<(Text, Text)> {
  var found = List<(Text, Text)>()
  for key in Storage.keys(:unsent) {
    text = Storage.get(:unsent, key) else continue
    if key.starts_with("{kind.name}.unread") or (key == kind.name and not can_read(kind, text)) {
      found.push((key, text))
    }
  }

  found
}

fn find_all() -> List<Unread> {
  var found = List<Unread>()
  for kind in Kind.all {
    for (_, text) in stored(kind) {
      unread = Unread { kind, text }
      if not found.has(unread) { found.push(unread) }
    }
  }

  found
}

pub fn discard(unread: Unread) {
  for (key, text) in stored(unread.kind) {
    if text == unread.text { _ = Storage.set(:unsent, key, none) }
  }

  look_again()
}
