// The part of an index that's saved, and how a document is added to it.
part of index

pub type Contents {
  tables: Tables,
  entries: List<Entry>,
  tokenizations: Map<Text, Tokenization>,
  span_layers: Map<Text, SpanLayer>,
}

pub Contents is Bytes {
  is_saved = true

  // The first layout also saved the set of names. Those files only open while the field is listed
  // here, since a reader refuses one that it doesn't know.
  removed = ["names"]
}

// The parts agree with each other.
spec fn Contents.is_sound(self) -> Bool {
  are_end_to_end(@entries)
    and (every _, layer in @tokenizations { layer.fits(@entries, @tables) })
    and every _, layer in @span_layers { layer.fits(@entries) }
}

fn Contents.check(self) -> Bool {
  claim result == @is_sound()

  text = join(@entries)
  check_bases(@entries)
    and @tokenizations.all((_, layer) => layer.check(@entries, text, @tables))
    and @span_layers.all((_, layer) => layer.check(@entries))
}

// Whether these are the earlier contents, with the document after them and nothing else changed.
spec fn Contents.gains(self, before: Contents, document: Document) -> Bool {
  base = end_of(before.entries)
  identical(@tables, before.tables)
    and @entries.last() is some(entry)
    and @entries == before.entries + [entry]
    and entry.name == document.name
    and entry.text == document.text
    and entry.base == base
    and gains_tokens(@tokenizations, before.tokenizations, document, base)
    and gains_spans(@span_layers, before.span_layers, document, base, @tables)
}

spec fn gains_tokens(
  layers: Map<Text, Tokenization>,
  before: Map<Text, Tokenization>,
  document: Document,
  base: Int,
) -> Bool {
  every name: Text {
    if document.tokens.get(name) is some(tokens) {
      layers.get(name) is some(layer) and layer.gains(before.get(name), tokens, base)
    } else {
      identical(layers.get(name), before.get(name))
    }
  }
}

spec fn gains_spans(
  layers: Map<Text, SpanLayer>,
  before: Map<Text, SpanLayer>,
  document: Document,
  base: Int,
  tables: Tables,
) -> Bool {
  every name: Text {
    if document.spans.get(name) is some(spans) {
      layers.get(name) is some(layer) and layer.gains(before.get(name), spans, base, tables)
    } else {
      identical(layers.get(name), before.get(name))
    }
  }
}

fn Contents.add(edit self, document: Document) {
  proved require @is_sound() and document.is_valid()
  claim @is_sound() and @gains(old self, document)

  base = next_base(@entries)
  @entries.push(Entry { name: document.name, text: document.text, base })
  add_tokens(edit @tokenizations, @entries, document, @tables)
  add_spans(edit @span_layers, @entries, document, @tables)
}

fn add_tokens(
  edit layers: Map<Text, Tokenization>,
  entries: [Entry],
  document: Document,
  tables: Tables,
) {
  proved require document.is_valid()
    and entries.last() is some(entry)
    and entry.text == document.text
  proved require are_end_to_end(entries)
  proved require every _, layer in layers { layer.fits(entries[..entries.size - 1], tables) }
  spec base = entries[entries.size - 1].base
  claim every _, layer in layers { layer.fits(entries, tables) }
  claim gains_tokens(layers, old layers, document, base)

  prove every _, layer in layers { layer.fits(entries, tables) } by {
    fits_more_texts(layer, entries, tables)
  }

  for name, tokens in document.tokens {
    invariant every _, layer in layers { layer.fits(entries, tables) }
    invariant every other: Text {
      if document.tokens.get(other) is some(given) and not _rest.has(other) {
        layers.get(other) is some(layer) and layer.gains((old layers).get(other), given, base)
      } else {
        identical(layers.get(other), (old layers).get(other))
      }
    }

    layers.get_or_insert(name, Tokenization.new()).add(entries, tokens, tables)
  }
}

fn add_spans(
  edit layers: Map<Text, SpanLayer>,
  entries: [Entry],
  document: Document,
  tables: Tables,
) {
  proved require document.is_valid()
    and entries.last() is some(entry)
    and entry.text == document.text
  proved require every _, layer in layers { layer.fits(entries) }
  spec base = entries[entries.size - 1].base
  claim every _, layer in layers { layer.fits(entries) }
  claim gains_spans(layers, old layers, document, base, tables)

  for name, spans in document.spans {
    invariant every _, layer in layers { layer.fits(entries) }
    invariant every other: Text {
      if document.spans.get(other) is some(given) and not _rest.has(other) {
        layers.get(other) is some(layer)
          and layer.gains((old layers).get(other), given, base, tables)
      } else {
        identical(layers.get(other), (old layers).get(other))
      }
    }

    layers.get_or_insert(name, SpanLayer.new()).add(entries, spans, tables)
  }
}
