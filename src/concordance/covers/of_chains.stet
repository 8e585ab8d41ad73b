// Finds covers for chains, as covers.stet describes them.
part of chains

pub fn Chain.find_covers(self, holders: Holders) -> RangeSet {
  claim every cover in result.ranges {
    any hit: Range { @matches(hit) and holds(hit, :within, cover) }
  }

  claim every hit: Range {
    if @matches(hit) { stand_in_for(result.ranges, hit, holders.passages.ranges()) }
  }

  mirror = @mirrored()
  route = @choose_route(mirror)
  holders.find_covers(route.chain, route.direction, route.first_bytes.map(byte => byte.start))
}

Chain is Pattern {
  spec fn has_hit(self, hit: Range) -> Bool { @matches(hit) }

  fn earliest_end(self, course: Course) -> Size? {
    proof takes_something(self, @steps.size)
    @follow(course, is_rough: false).min()
  }
}
