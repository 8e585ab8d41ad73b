// The documents' texts. They're laid end to end in one space of offsets, so that each layer needs
// just one inverted list for all of them. Passages of different documents then never relate.
import bytes { Bytes }

// `base` is where the text starts in the shared space.
pub data Entry { name: Text, text: Text, base: Size }

pub Entry is Bytes { removed = ["normal"] }

pub fn next_base(entries: [Entry]) -> Size {
  if entries.last() is some(last) { last.base + last.text.size } else { 0 }
}

// Whether each text starts where the one before it ends.
pub fn check(entries: [Entry]) -> Bool {
  for at, entry in entries {
    if entry.base != next_base(entries[..at]) { return false }
  }

  true
}
