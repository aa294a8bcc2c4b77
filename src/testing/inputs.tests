// Makes up what a player might type.
import random

// Every way to follow the verb with up to three of the words.
pub fn lines_from(verb: Str, words: Str) -> List<Text> {
  var lines: List<Text> = [verb]
  for _ in 0..3 {
    lines = lines.flat_map(line => words.words().map(word => "{line} {word}"))
    lines.push(verb)
  }

  lines
}

pub fn pick<T: Copy>(choices: [T], edit rng: random.Rng) -> T { choices[rng.below(choices.size)] }
