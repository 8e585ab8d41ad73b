// A normalized copy of a text, which can lead from a match back to offsets in the original.
part proofs/normal_text

import ./ranges { Range }
import ./tables {
  Tables, code_points_cut, cut_of_part, has_characters, normal_form_cut, normal_form_is_text,
  one_character_has_no_cut,
}

pub type NormalText {
  normal: Text,
  // The characters that were decomposed or have marks or signs, in order. Between them, the copy is
  // the same as the original, and each code point is a whole character.
  clusters: List<Cluster>,
}

// Where one character is, in each text. Marks may have moved, so no offset inside it is kept.
data Cluster { original: Range, normal: Range }

// What a text search means: the offsets cut whole characters, which normalize to the needle.
pub spec fn is_match(tables: Tables, original: [u8], start: Int, end: Int, needle: [u8]) -> Bool {
  start < end
    and tables.is_cut(original, start)
    and tables.is_cut(original, end)
    and tables.normal_form(original[start..end]) == needle
}

pub spec fn NormalText.is_copy_of(self, original: [u8], tables: Tables) -> Bool {
  opaque
  is_utf8(original) and is_copy_up_to(@normal, @clusters, tables, original, original.size)
}

pub fn NormalText.new(original: Str, tables: Tables) -> NormalText {
  claim result.is_copy_of(original, tables)

  var normal = "", clusters = List<Cluster>(), start = 0
  while start < original.size {
    // The copy is right for the characters so far.
    invariant is_copy_up_to(normal, clusters, tables, original, start)

    simple_end = tables.skip_simple(original, start)
    proof add_simple(normal, clusters, tables, original, start, simple_end)
    normal.add(original[start..simple_end])
    start = simple_end
    if start == original.size { break }

    character = tables.first_characters(original[start..], 1)
    end = start + character.size
    proof next_character(tables, original, start, end)
    normal_start = normal.size
    spec normal_before = normal.bytes
    normal.add(tables.normalize(character))
    cluster = Cluster {
      original: Range { start, end },
      normal: Range { start: normal_start, end: normal.size },
    }

    proof add_cluster(normal_before, clusters, tables, original, cluster)
    clusters.push(cluster)
    start = end
  }

  NormalText { normal, clusters }
}

pub type Needle = Text where it.size > 0

// Returns each passage of the original that normalizes to `needle`, including those that overlap. A
// match that starts or ends partway through a character is left out, since no offsets could cut it.
pub fn NormalText.find(self, needle: Needle) -> List<Range> {
  claim every original: Text, tables: Tables, range: Range {
    if @is_copy_of(original, tables) {
      result.has(range) == is_match(tables, original, range.start, range.end, needle)
    }
  } by {
    leads_to_matches(self, tables, original, needle, range)
  }

  var found = List<Range>(), next = 0
  while @normal.bytes[next..].find_bytes(needle) is some(distance) {
    invariant if are_in_order(@clusters) {
      every range: Range {
        found.has(range) == any earlier in 0..next { @leads_to(needle, earlier, range) }
      }
    }

    at = next + distance
    if @original_offset(at) is some(start) and @original_offset(at + needle.size) is some(end) {
      found.push(Range { start, end })
    }

    next = at + 1
  }

  found
}

// Returns none for an offset that's inside a character.
fn NormalText.original_offset(self, offset: Size) -> Size? {
  claim if are_in_order(@clusters) { result == offset_in_original(@clusters, offset) }

  count = @clusters.partition_point(cluster => cluster.normal.start < offset)
  last = @clusters[..count].last() else return offset
  if offset < last.normal.end { none } else { last.original.end + (offset - last.normal.end) }
}
