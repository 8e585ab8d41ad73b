// The user's Unicode tables, and how they're built and saved. The module's parts put them to use.
part characters, normalizing, proofs/tables

import bytes { Bytes }

pub type Tables {
  // The combining class of each mark. Any other code point has class 0.
  classes: Map<Char, u8>,
  expansions: Map<Char, List<Char>>,
  // These continue the character before them even if their class is 0, as vowel signs do.
  attached: Set<Char>,
  // By code point, whether either Map has it. Most aren't there, and this is quicker to ask.
  listed: List<Bool>,
  // The same for the Set.
  attached_flags: List<Bool>,
}
  claim are_full(@expansions)
  claim every c, _ in @classes { @listed.get(Int(c)) == true }
  claim every c, _ in @expansions { @listed.get(Int(c)) == true }
  claim every c: Char { (@attached_flags.get(Int(c)) == true) == @attached.has(c) }

type SavedTables {
  classes: Map<Char, u8>,
  expansions: Map<Char, List<Char>>,
  // An index that was saved without these goes by class alone, as it did when it was built.
  attached: Set<Char> = Set(),
}
  claim are_full(@expansions)

pub SavedTables is Bytes

pub Tables is StandIn {
  fn stand_in(self) -> SavedTables {
    SavedTables { classes: @classes, expansions: @expansions, attached: @attached }
  }

  fn from_stand_in(take saved: SavedTables) -> Tables? {
    Tables.of(saved.classes, saved.expansions, saved.attached)
  }
}

fn Tables.of(
  take classes: Map<Char, u8>,
  take expansions: Map<Char, List<Char>>,
  take attached: Set<Char>,
) -> Tables {
  proved require are_full(expansions)
  claim identical(result.classes, old classes) and identical(result.expansions, old expansions)
  claim identical(result.attached, old attached)

  listed = flags_for(classes.keys() + expansions.keys())
  attached_flags = flags_for(attached.keys())
  Tables { classes, expansions, attached, listed, attached_flags }
}

fn flags_for(chars: [Char]) -> List<Bool> {
  claim every c: Char { (result.get(Int(c)) == true) == chars.has(c) }

  var flags = List<Bool>()
  for at, c in chars {
    invariant every done: Char { (flags.get(Int(done)) == true) == chars[..at].has(done) }

    flags.grow_to(Int(c) + 1, false)
    flags[Int(c)] = true
  }

  flags
}

// Each expansion has some parts, and none of those has an expansion of its own.
spec fn are_full(expansions: Map<Char, List<Char>>) -> Bool {
  every _, parts in expansions {
    parts.size > 0 and every part in parts { not expansions.has(part) }
  }
}

// A character whose decomposition never ends, because it leads back to the character itself.
pub data CircularDecomposition { character: Char }

CircularDecomposition is Shown {
  fn text(self) -> Text {
    "the decomposition of {code_name(@character)} leads back to itself"
  }
}

// This limits new tables only, since an index that was saved with longer ones still has to open.
const max_expansion_size = 32

// A character whose full decomposition has more code points than that.
pub data LongDecomposition { character: Char }

LongDecomposition is Shown {
  fn text(self) -> Text {
    "the full decomposition of {code_name(@character)} is over the limit of "
      + "{max_expansion_size} code points"
  }
}

fn code_name(c: Char) -> Text { "U+{Int(c).hex(4).upper_ascii()}" }

pub type Decomposition = List<Char> where it.size > 0

// The parts of a decomposition may have decompositions of their own. `attached` has the code points
// that continue a character whatever their class, such as vowel signs.
pub fn Tables.new(
  take classes: Map<Char, u8>,
  decompositions: Map<Char, Decomposition>,
  take attached: Set<Char> = Set(),
) -> Tables {
  // The tables say what the user's do, and nothing else.
  claim if succeeds {
    every c: Char { result.class_of(c) == ((old classes).get(c) else 0) }
  }

  claim if succeeds {
    every c: Char {
      result.parts_of(c)
        == if decompositions.get(c) is some(parts) { result.decomposed(parts) } else { [c] }
    }
  }

  claim if succeeds {
    every c: Char {
      result.is_starter(c)
        == (result.parts_of(c).first() is some(first)
          and ((old classes).get(first) else 0) == 0
          and not (old attached).has(first))
    }
  }

  // However the decompositions nest, none grows past the limit.
  claim if succeeds {
    every c: Char { result.parts_of(c).size <= 32 }
  }

  var expansions = Map<Char, List<Char>>()
  for c, _ in decompositions {
    invariant every done, _ in decompositions { _rest.has(done) or expansions.has(done) }

    expand(c, decompositions, edit expansions)
  }

  Tables.of(classes, expansions, attached)
}

// What's true of the expansions that have been worked out so far.
spec fn follows(
  expansions: Map<Char, List<Char>>,
  decompositions: Map<Char, Decomposition>,
) -> Bool {
  every c, full in expansions {
    decompositions.get(c) is some(parts)
      and (every part in parts { expansions.has(part) or not decompositions.has(part) })
      and full == expanded(expansions, parts)
      and 0 < full.size <= max_expansion_size
      and every part in full { not decompositions.has(part) }
  }
}

// Adds the full decomposition of `root`, after those of its parts. It keeps its own stack, since
// the user's table decides how deep this goes.
fn expand(
  root: Char,
  decompositions: Map<Char, Decomposition>,
  edit expansions: Map<Char, List<Char>>,
) {
  proved require follows(expansions, decompositions)
  claim if succeeds { follows(expansions, decompositions) and expansions.has(root) }
  claim every c, _ in old expansions { expansions.has(c) }

  var path: List<Char> = [root], entered = Set.of([root])
  while path.last() is some(c) {
    invariant follows(expansions, decompositions)
    invariant expansions.has(root) or path.first() == root
    invariant every done, _ in old expansions { expansions.has(done) }

    parts = decompositions.get(c) else panic("only what decomposes is put on the path")

    // Each part adds a code point or more, so a long line is refused before it's followed.
    if parts.size > max_expansion_size { fail LongDecomposition { character: c } }
    if parts.first_where(part => decompositions.has(part) and not expansions.has(part))
        is some(next) {
      if entered.has(next) { fail CircularDecomposition { character: next } }
      entered.add(next)
      path.push(next)
      continue
    }

    var expansion = List<Char>()
    for at, part in parts {
      invariant expansion == expanded(expansions, parts[..at])
      invariant at == 0 or expansion.size > 0
      invariant every done in expansion { not decompositions.has(done) }

      if expansions.get(part) is some(full) { expansion.extend(full) } else { expansion.push(part) }
    }

    if expansion.size > max_expansion_size { fail LongDecomposition { character: c } }
    spec before = expansions
    expansions[c] = expansion
    proof one_more_follows(before, expansions, decompositions, c)
    _ = path.pop()
  }
}

fn Tables.is_listed(self, c: Char) -> Bool { @listed.get(Int(c)) == true }

fn Tables.is_attached(self, c: Char) -> Bool {
  claim result == @attached.has(c)

  @attached_flags.get(Int(c)) == true
}

fn Tables.class_of(self, c: Char) -> u8 {
  claim result == (@classes.get(c) else 0)

  if @is_listed(c) { @classes.get(c) else 0 } else { 0 }
}
