// The documents' texts. They're laid end to end in one space of offsets, so that each layer needs
// just one inverted list for all of them. Passages of different documents then never relate.
import bytes { Bytes }
import ./documents { is_passage }
import ./ranges { Range }

// `base` is where the text starts in the shared space.
pub data Entry { name: Text, text: Text, base: Size }

// The first layout also saved each text's normalized copy. Those files only open while the field is
// listed here, since a reader refuses one that it doesn't know.
pub Entry is Bytes { removed = ["normal"] }

pub spec fn are_end_to_end(entries: [Entry]) -> Bool {
  every at in 0..entries.size { entries[at].base == end_of(entries[..at]) }
}

pub spec fn end_of(entries: [Entry]) -> Int {
  if entries.last() is some(last) { last.base + last.text.size } else { 0 }
}

// Whether the range cuts a passage from this text.
pub spec fn Entry.has(self, range: Range) -> Bool {
  is_passage(@text, range.start - @base, range.end - @base)
}

pub spec fn is_in_one_text(entries: [Entry], range: Range) -> Bool {
  any entry in entries { entry.has(range) }
}

pub fn next_base(entries: [Entry]) -> Size {
  claim result == end_of(entries)

  if entries.last() is some(last) { last.base + last.text.size } else { 0 }
}

pub fn check_bases(entries: [Entry]) -> Bool {
  claim result == are_end_to_end(entries)

  for at, entry in entries {
    if entry.base != next_base(entries[..at]) { return false }
  }

  true
}

pub fn Entry.has_passage(self, range: Range) -> Bool {
  claim result == @has(range)

  @text.is_boundary(range.start - @base) and @text.is_boundary(range.end - @base)
}

// Returns the position of the one text that the range cuts a passage from, if there is one.
pub fn find_document(entries: [Entry], range: Range) -> Size? {
  proved require are_end_to_end(entries)
  claim every at in 0..entries.size { (result == at) == entries[at].has(range) }
  claim if result is some(at) { at < entries.size }

  proof texts_are_apart(entries)
  count = entries.partition_point(entry => entry.base <= range.start)
  if count > 0 and entries[count - 1].has_passage(range) { count - 1 } else { none }
}

pub proof fn texts_are_apart(entries: [Entry]) {
  require are_end_to_end(entries)
  decreases entries.size
  claim every j in 0..entries.size {
    every i in 0..j { entries[i].base + entries[i].text.size <= entries[j].base }
  }

  claim every entry in entries { entry.base + entry.text.size <= end_of(entries) }

  if entries.size > 0 { texts_are_apart(entries[..entries.size - 1]) }
}

// All the texts, one after another.
pub spec fn joined(entries: [Entry]) -> [u8] { entries.flat_map(entry => entry.text.bytes) }

// The text that a range of the shared space cuts out.
pub spec fn text_at(entries: [Entry], range: Range) -> [u8] {
  if range.end <= joined(entries).size { joined(entries)[range.start..range.end] } else { [] }
}

pub fn join(entries: [Entry]) -> Text {
  claim result == joined(entries)

  var text = ""
  for entry in entries { text.add(entry.text) }
  text
}

pub proof fn text_at_is_the_passage(entries: [Entry], at: Int, range: Range) {
  require are_end_to_end(entries), 0 <= at < entries.size, entries[at].has(range)

  spec entry = entries[at]
  claim range.end <= joined(entries).size
  claim text_at(entries, range)
    == entry.text.bytes[range.start - entry.base..range.end - entry.base]

  joined_size(entries, at)
}

proof fn joined_size(entries: [Entry], count: Int) {
  require are_end_to_end(entries), 0 <= count <= entries.size
  decreases count
  claim joined(entries[..count]).size == end_of(entries[..count])

  if count > 0 { joined_size(entries, count - 1) }
}
