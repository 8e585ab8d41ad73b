// A normalized copy of a text, which can lead from a match back to offsets in the original.
import bytes { Bytes }
import ./ranges { Range }
import ./tables { Tables }

pub type NormalText {
  normal: Text,
  // The characters that were decomposed or have marks, in order. Between them, the copy is the same
  // as the original, and each code point is a whole character.
  clusters: List<Cluster>,
}

pub NormalText is Bytes

// Where one character is, in each text. Marks may have moved, so no offset inside it is kept.
data Cluster { original: Range, normal: Range }

pub fn NormalText.new(original: Str, tables: Tables) -> NormalText {
  var normal = "", clusters = List<Cluster>(), start = 0
  while start < original.size {
    character = tables.first_characters(original[start..], 1)
    end = start + character.size
    if tables.is_simple(character) {
      normal.add(character)
    } else {
      normal_start = normal.size
      normal.add(tables.normalize(character))
      clusters.push(Cluster {
        original: Range { start, end },
        normal: Range { start: normal_start, end: normal.size },
      })
    }

    start = end
  }

  NormalText { normal, clusters }
}

pub type Needle = Text where it.size > 0

// Returns each passage of the original that normalizes to `needle`, including those that overlap. A
// match that starts or ends partway through a character is left out, since no offsets could cut it.
pub fn NormalText.find(self, needle: Needle) -> List<Range> {
  var found = List<Range>(), next = 0
  while @normal.bytes[next..].find_bytes(needle) is some(distance) {
    at = next + distance
    if @original_offset(at) is some(start) and @original_offset(at + needle.size) is some(end) {
      found.push(Range { start, end })
    }

    next = at + 1
  }

  found
}

// Returns none for an offset that's inside a character.
fn NormalText.original_offset(self, offset: Size) -> Size? {
  count = @clusters.partition_point(cluster => cluster.normal.start < offset)
  last = @clusters[..count].last() else return offset
  if offset < last.normal.end { none } else { last.original.end + (offset - last.normal.end) }
}
