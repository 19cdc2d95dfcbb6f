// What the page does about saved text that it can't read.
import json { Json }
import storage

// A tab that read the slot before its text went bad still has the value, and has lost nothing.
pub fn is_lost<T: Json + Copy + Owned>(slot: storage.slot<T>) -> Bool {
  slot.is_unreadable and slot.found is none
}

// Moves unreadable text to "KEY.unread", and saves the slot's value in its place. A slot does that
// by itself only when its value changes.
pub fn replace_if_unreadable<T: Json + Copy + Owned>(slot: storage.slot<T>, key: Str) {
  if not slot.is_unreadable { return }
  is_copied = Storage.set(:local, "{key}.unread", Storage.get(:local, key))
  if is_copied { _ = Storage.set(:local, key, json.encode(slot.value)) }

  // After an empty change the slot isn't lost, even in a browser that can't save.
  slot.change(_ => {})
}
