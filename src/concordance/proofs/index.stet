// Lemmas that join the parts of a search.
part of index

spec fn Contents.stands_for(self, tokens: [Range?], slot: Slot, item: Item) -> Bool {
  slot.min == item.min and slot.max == item.max and every place: Int {
    fits(tokens, slot, place)
      == (tokens.get(place) is some(some(token)) and @can_take(tokens, item, token))
  }
}

// No query matches anything but a passage of one document.
proof fn matches_are_in_one_text(contents: Contents, query: Query, passage: Range) {
  require contents.is_sound(), contents.matches(query, passage)
  claim is_in_one_text(contents.entries, passage)

  match query {
    :filtered(subject, _) => matches_are_in_one_text(contents, subject, passage)
    :either(choices) => {
      prove every choice in choices {
        if contents.matches(choice, passage) { is_in_one_text(contents.entries, passage) }
      } by {
        matches_are_in_one_text(contents, choice, passage)
      }
    }
    else => {}
  }
}
