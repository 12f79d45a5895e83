// Which spellings are the same name, and which names a cell of a sheet has in it.
import unicode

// Names that differ only in case or spacing are the same name.
pub fn key(name: Str) -> Text { unicode.words(unicode.name_key(name)).join(" ") }

// A name as it's shown, on one line.
pub fn tidy(name: Str) -> Text { unicode.words(name).join(" ") }

// The keys that a cell may name. The index is shared, so that `without` needn't copy it.
pub type Names { index: Frozen<Index>, left_out: List<Text> = [] }

// The keys that have commas are also kept with their pieces.
type Index { in_order: List<Text>, keys: Set<Text>, with_commas: List<(Text, List<Text>)> }

pub fn Names.new(keys: [Text]) -> Names {
  with_commas = keys.filter(name => name.has(',')).map(name => (copy name, pieces_of(name)))
  Names { index: Frozen.of(Index { in_order: keys, keys: Set.of(keys), with_commas }) }
}

pub fn Names.without(self, name: Text) -> Names { Names { ..self, left_out: @left_out + [name] } }

pub fn Names.has(self, name: Text) -> Bool { @index.keys.has(name) and not @left_out.has(name) }

// Returns them as they were given, so a key may be there twice.
pub fn Names.list(self) -> List<Text> { @index.in_order.filter(name => @has(name)) }

// The parts of a cell that no name can run across.
pub fn phrases_of(cell: Str) -> List<Str> {
  unicode.split_where(cell, char => char is ';' | '\n' | '\r')
}

// The keys of what stands between its commas.
pub fn pieces_of(phrase: Str) -> List<Text> {
  phrase.split(',').map(piece => key(piece)).filter(piece => not piece.is_empty())
}

fn has_run(pieces: [Text], run: [Text]) -> Bool {
  if run.is_empty() { return false }
  for start in 0..=pieces.size - run.size {
    if pieces[start..start + run.size] == run { return true }
  }

  false
}

// Returns the keys of the names in a cell, which are separated by semicolons, line breaks or
// commas. A comma may also be part of a known name, as in "Ham, egg and chips". If it can be
// read either way it's read both ways, so that no food is missed.
pub fn keys_in(cell: Str, known: Names) -> List<Text> {
  var keys = List<Text>()
  for phrase in phrases_of(cell) {
    pieces = pieces_of(phrase)
    is_one_name = known.has(key(phrase))
    if is_one_name { keys.push_unique(key(phrase)) }
    if not is_one_name or pieces.all(piece => known.has(piece)) {
      for piece in pieces { keys.push_unique(piece) }
    }

    // "stock, chicken, rice" may be "stock, chicken" and rice.
    for (name, run) in known.index.with_commas {
      if has_run(pieces, run) and known.has(name) { keys.push_unique(name) }
    }
  }

  keys
}
