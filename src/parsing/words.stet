// Splits a typed line into words.
import unicode

const punctuation = ascii_set(".,!?\"'")

pub fn words_of(line: Str) -> List<Text> {
  line.lower_ascii().words().map(word => {
    is_fraction = word.bytes is ['.', '0'..='9', ..]
    Text(if is_fraction { word } else { word.trim_chars(punctuation) })
  })
}

// A word that's all punctuation is dropped, so that "quit ..." has nothing after its verb.
pub fn unpunctuated(words: [Text]) -> List<Text> {
  words.filter_map(word => {
    trimmed = bare(word)
    if trimmed.is_empty() { none } else { Text(trimmed) }
  })
}

pub fn bare(word: Str) -> Str {
  unicode.trim_where(word, c => unicode.category(c).label.starts_with("P"))
}
