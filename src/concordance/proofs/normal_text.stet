// Why offsets in the copy lead to the right ones in the original.
part of normal_text

// Where an offset of the original is in the copy.
spec fn offset_in_copy(tables: Tables, original: [u8], at: Int) -> Int {
  if 0 <= at <= original.size { tables.normal_form(original[..at]).size } else { 0 }
}

// The way back, by trying each cluster from the last.
spec fn offset_in_original(clusters: [Cluster], at: Int) -> Int? {
  last = clusters.last() else return at
  if at <= last.normal.start { return offset_in_original(clusters[..clusters.size - 1], at) }
  if at < last.normal.end { none } else { last.original.end + at - last.normal.end }
}

spec fn are_in_order(clusters: [Cluster]) -> Bool {
  every j in 0..clusters.size {
    every i in 0..j { clusters[i].normal.end <= clusters[j].normal.start }
  }
}

// The copy covers the original up to `stop`. Each cut so far can be reached from the copy, and
// nothing else can.
spec fn is_copy_up_to(
  normal: [u8],
  clusters: [Cluster],
  tables: Tables,
  original: [u8],
  stop: Int,
) -> Bool {
  tables.is_cut(original, stop)
    and normal == tables.normal_form(original[..stop])
    and are_in_order(clusters)
    and (every cluster in clusters { cluster.normal.end <= normal.size })
    and (every cut in 0..=stop {
      if tables.is_cut(original, cut) {
        offset_in_copy(tables, original, cut) <= normal.size
          and offset_in_original(clusters, offset_in_copy(tables, original, cut)) == cut
      }
    })
    and every at in 0..=normal.size {
      if normal.is_boundary(at) and offset_in_original(clusters, at) is some(cut) {
        tables.is_cut(original, cut) and offset_in_copy(tables, original, cut) == at
      }
    }
}

spec fn NormalText.leads_to(self, needle: [u8], at: Int, range: Range) -> Bool {
  appears_at(@normal, needle, at)
    and offset_in_original(@clusters, at) == range.start
    and offset_in_original(@clusters, at + needle.size) == range.end
}

spec fn is_one_character(tables: Tables, original: [u8], start: Int, end: Int) -> Bool {
  is_utf8(original)
    and start < end
    and tables.is_cut(original, start)
    and tables.is_cut(original, end)
    and every at in start + 1..end { not tables.is_cut(original, at) }
}

proof fn next_character(tables: Tables, original: [u8], start: Int, end: Int) {
  require is_utf8(original),
    tables.is_cut(original, start),
    start < original.size,
    start <= end <= original.size
  require tables.is_cut(original[start..], end - start)
  require tables.character_count(original[start..end])
    == min(1, tables.character_count(original[start..]))
  claim is_one_character(tables, original, start, end)

  has_characters(tables, original[start..])
  if end < original.size { cut_of_part(tables, original, start, original.size, end) }
  prove every at in start + 1..end { not tables.is_cut(original, at) } by {
    one_character_has_no_cut(tables, original[start..end], at - start)
  }
}

// The copy of a longer part is that of a shorter one, and then that of what's between.
proof fn between_cuts(tables: Tables, original: [u8], start: Int, end: Int) {
  require is_utf8(original),
    tables.is_cut(original, start),
    tables.is_cut(original, end),
    start <= end

  spec between = tables.normal_form(original[start..end])
  claim tables.normal_form(original[..end]) == tables.normal_form(original[..start]) + between
  claim is_utf8(between) and between.is_empty() == (start == end)

  normal_form_cut(tables, original[..end], start)
  normal_form_is_text(tables, original[start..end])
}

proof fn add_simple(
  normal: [u8],
  clusters: [Cluster],
  tables: Tables,
  original: [u8],
  start: Int,
  end: Int,
) {
  require is_copy_up_to(normal, clusters, tables, original, start)
  require is_utf8(original), tables.is_simple(original, start, end)
  claim is_copy_up_to(normal + original[start..end], clusters, tables, original, end)

  between_cuts(tables, original, start, end)
  prove offset_in_original(clusters, normal.size) == start

  prove every cut in start..=end {
    if original.is_boundary(cut) {
      tables.is_cut(original, cut)
        and offset_in_copy(tables, original, cut) == normal.size + cut - start
    }
  } by {
    between_cuts(tables, original, start, cut)
  }
}

proof fn add_cluster(
  normal: [u8],
  clusters: [Cluster],
  tables: Tables,
  original: [u8],
  cluster: Cluster,
) {
  spec (start, end) = (cluster.original.start, cluster.original.end)

  require is_copy_up_to(normal, clusters, tables, original, cluster.original.start)
  require is_one_character(tables, original, cluster.original.start, cluster.original.end)
  require cluster.normal.start == normal.size
  require cluster.normal.end
    == normal.size + tables.normal_form(original[cluster.original.start..cluster.original.end]).size

  claim is_copy_up_to(
    normal + tables.normal_form(original[start..end]),
    clusters + [cluster],
    tables,
    original,
    end,
  )

  between_cuts(tables, original, start, end)
}

// The passage between two cuts normalizes to the part of the copy between their offsets.
proof fn passage_in_copy(tables: Tables, original: [u8], start: Int, end: Int) {
  require is_utf8(original),
    tables.is_cut(original, start),
    tables.is_cut(original, end),
    start < end

  spec (first, last) =
    (offset_in_copy(tables, original, start), offset_in_copy(tables, original, end))
  claim 0 <= first < last <= tables.normal_form(original).size
  claim tables.normal_form(original)[first..last] == tables.normal_form(original[start..end])

  between_cuts(tables, original, start, end)
}

proof fn leads_to_matches(
  text: NormalText,
  tables: Tables,
  original: [u8],
  needle: [u8],
  range: Range,
) {
  require is_utf8(needle), needle.size > 0
  claim if text.is_copy_of(original, tables) {
    are_in_order(text.clusters)
      and is_match(tables, original, range.start, range.end, needle)
        == any at in 0..text.normal.size { text.leads_to(needle, at, range) }
  }

  if text.is_copy_of(original, tables) {
    if is_match(tables, original, range.start, range.end, needle) {
      passage_in_copy(tables, original, range.start, range.end)
      prove text.leads_to(needle, offset_in_copy(tables, original, range.start), range)
    }

    prove every at in 0..text.normal.size {
      if text.leads_to(needle, at, range) {
        is_match(tables, original, range.start, range.end, needle)
      }
    } by {
      utf8_match(text.normal, needle, at)
      passage_in_copy(tables, original, range.start, range.end)
    }
  }
}
