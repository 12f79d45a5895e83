// Whether one food's name sounds like another's.
import text_search
import unicode

// In "gluten-free bread", gluten is absent.
pub type Word { text: Text, is_absent: Bool }

// Fishcakes and buttermilk sound like fish and milk, but gluten-free bread doesn't sound like
// gluten. `words` are those of the first name, and `stems` are those of the second.
pub fn sounds_like(words: [Word], stems: [Word]) -> Bool {
  not stems.is_empty() and stems.all(stem => words.any(word => word.mentions(stem)))
}

fn Word.mentions(self, stem: Word) -> Bool {
  is_alike = @text.starts_with(stem.text) or singular(@text).ends_with(stem.text)
  is_alike and (stem.is_absent or not @is_absent)
}

// Leaves out accents, since people often do.
pub fn words_of(name: Str) -> List<Word> {
  folded = text_search.fold(name)
  words = unicode
    .split_where(folded, char => not unicode.is_letter(char) and not unicode.is_digit(char))
    .filter(word => not word.is_empty())
  List.filled_by(words.size, at => {
    text = words[at]

    // There's egg in "egg, free run" and "egg free range", and milk in "milk free from lactose".
    is_absent = words.get(at + 1) == "free"
      and (folded.contains("{text}-free") or folded.contains("{text} free"))
      and words.get(at + 2) is not some("range" | "from" | "of")
    Word { text, is_absent }
  })
}

pub fn stems_of(name: Str) -> List<Word> {
  words_of(name).map(word => Word { ..word, text: singular(word.text) })
}

// Drops the ending that a singular and its plural don't share, as in anchovy and anchovies.
fn singular(word: Str) -> Str {
  for ending in ["ies", "es", "s", "y"] {
    if word.strip_suffix(ending) is some(stem) and stem.size >= 3 { return stem }
  }

  word
}
