// Finds covers for runs of tokens, as covers.stet describes them.
part of sequences

pub fn find_covers(tokens: [Range?], slots: [Slot], holders: Holders) -> RangeSet {
  require slots.any(slot => slot.min > 0)
  proved require are_in_order(tokens)
  claim every cover in result.ranges {
    any hit: Range {
      is_spelled(tokens, slots, hit) and holds(hit, :within, cover)
    }
  }

  claim every hit: Range {
    if is_spelled(tokens, slots, hit) {
      stand_in_for(result.ranges, hit, holders.passages.ranges())
    }
  }

  runs = Runs.new(tokens, slots)
  holders.find_covers(runs, runs.direction, runs.origins.map(origin => origin.start))
}

// A border that a run might set out from, and where the walk sees the next token start.
type Origin { border: Border, start: Size }

type Runs { tokens: [Range?], slots: [Slot], direction: Direction, origins: List<Origin> }
  claim are_in_order(@tokens) and any slot in @slots { slot.min > 0 }
  claim every origin in @origins {
    token_after(@tokens, @direction, origin.border)?.start == origin.start
  }

  claim every j in 0..@origins.size {
    every i in 0..j {
      @origins[i].border <= @origins[j].border and @origins[i].start <= @origins[j].start
    }
  }

  claim every start: Int, end: Int {
    if spells(@tokens, @slots, 0, @slots.size, start, end) {
      any origin in @origins { origin.border == origin_of(@direction, start, end) }
    }
  }

fn Runs.new(tokens: [Range?], slots: [Slot]) -> Runs {
  proved require are_in_order(tokens) and slots.any(slot => slot.min > 0)
  claim identical(result.tokens, tokens) and identical(result.slots, slots)

  (direction, borders) = choose_origins(tokens, slots)
  origins = borders.filter_map(border => {
    token = try token_after(tokens, direction, border)
    some(Origin { border, start: token.start })
  })

  Runs { tokens, slots, direction, origins }
}

Runs is Pattern {
  spec fn has_hit(self, hit: Range) -> Bool { is_spelled(@tokens, @slots, @direction.view(hit)) }

  fn earliest_end(self, course: Course) -> Size? {
    if course.limit <= course.origins.start { return none }
    reach = @direction.view(Range { start: course.origins.start, end: course.limit })
    walk = Walk { tokens: @tokens, direction: @direction, reach }
    borders = walk.follow(@slots, 0, @slots.size, @borders_in(course.origins))
    prove every origin: Int, border: Int {
      if walk.follows(@slots, 0, @slots.size, origin, border) {
        any hit: Range { @ends_at(hit, border) and course.origins.start <= hit.start }
      }
    } by {
      walk_is_a_hit(self, walk, origin, border)
    }

    prove every hit: Range, run: Range {
      if spells(@tokens, @slots, 0, @slots.size, run.start, run.end)
          and is_passage_of(@tokens, run, @direction.view(hit))
          and course.arrives(hit, hit.end) {
        borders.size > 0
          and token_after(@tokens, @direction, borders[0] - 1) is some(token)
          and token.end <= hit.end
      }
    } by {
      hit_is_a_walk(self, walk, hit, run)
      prove has_border(borders, origin_of(@direction, run.start, run.end) + run.end - run.start)
    }

    border = try borders.first()
    last = token_after(@tokens, @direction, border - 1) else panic("a run only has tokens")
    last.end
  }
}

fn Runs.borders_in(self, range: Range) -> List<Border> {
  claim ascend(result)
  claim every origin in @origins {
    if range.start <= origin.start < range.end { has_border(result, origin.border) }
  }

  first = @origins.partition_point(origin => origin.start < range.start)
  past = @origins.partition_point(origin => origin.start < range.end)
  @origins[first..past].map(origin => origin.border)
}
