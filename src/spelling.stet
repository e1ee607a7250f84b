// How a name is spelled for matching, so that the way it's written doesn't keep it from being
// found.
import text_search
import unicode

// Leaves out invisible characters, such as soft hyphens, and puts one plain space between words.
pub fn as_seen(text: Str) -> Text {
  visible = unicode.split_where(text, c => unicode.is_default_ignorable(c)).join("")
  unicode.words(visible).join(" ")
}

// The words of a text, cut at its spaces and punctuation, without capitals or accents. That makes
// each đ a d.
pub fn folded_words(text: Str) -> List<Text> {
  folded = text_search.fold(as_seen(text))
  unicode
    .split_where(folded, c => c == ' ' or unicode.is_punctuation_or_symbol(c))
    .filter(word => not word.is_empty())
    .map(word => "{word}")
}

pub fn has_d_with_stroke(text: Str) -> Bool { text.contains("đ") or text.contains("Đ") }

// A text's folded words with each đ as d, and if it has any, the same again with each as dj.
fn spellings_of(text: Str) -> List<List<Text>> {
  if not has_d_with_stroke(text) { return [folded_words(text)] }
  [folded_words(text), folded_words(text.replace("đ", "dj").replace("Đ", "dj"))]
}

// All the words that these names can be found by, in every spelling. One with punctuation inside
// it counts as its parts, and also as one word without it.
pub fn words_to_match(names: Str) -> List<Text> {
  var words = List<Text>()
  for written in unicode.words(names) {
    for parts in take spellings_of(written) {
      if parts.size > 1 { words.push(parts.join("")) }
      words.append(parts)
    }
  }

  words
}

// The spellings of one word that was typed, in no order. Any of them may match.
pub type TypedWord = List<Text>

pub fn typed_words(query: Str) -> List<TypedWord> {
  spellings = spellings_of(query)

  // No word is cut at a d or a j, so each spelling has the same words in the same places.
  List.filled_by(spellings[0].size, at => Set.of(spellings.map(words => words[at])).keys())
}
