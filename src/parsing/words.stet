// Splits a typed line into words. This is the one place that deals with punctuation.
import unicode

// Punctuation means nothing around a name, but it can be part of a time or a number, as in "-5".
pub data Word {
  text: Str,  // without the punctuation of a sentence, for verbs, times and numbers
  name: Str,  // without any punctuation around it, and so empty if that's all there was
}

const sentence_punctuation = ascii_set(".,!?\"'")

pub fn words_of(line: Str) -> List<Word> {
  line.words().map(typed => {
    is_fraction = typed.bytes is ['.', '0'..='9', ..]
    text = if is_fraction { typed } else { typed.trim_chars(sentence_punctuation) }
    Word { text, name: unicode.trim_where(text, c => unicode.category(c).label.starts_with("P")) }
  })
}

pub fn texts_of(words: [Word]) -> List<Str> { words.map(word => word.text) }

// A word that's all punctuation is dropped, so that "quit ..." has nothing after its verb.
pub fn names_of(words: [Word]) -> List<Str> {
  words.filter_map(word => if word.name.is_empty() { none } else { word.name })
}
