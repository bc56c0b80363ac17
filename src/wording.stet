// Turns a line into words, and takes out those that add nothing to a decree.
import unicode
import ./english
import ./lexicon
import ./misreadings { Misreading }
import ./sparings

// Splits a line into lower-case words. A comma or "&" is "and", and other punctuation a space.
pub fn words(line: Str) -> List<Text> {
  var spaced = ""
  for char in unicode.lower(unicode.nfc(line)).chars {
    match char {
      ',' | '&' => spaced.add(" and ")
      '\'' | '’' => spaced.add("'")
      '-' => spaced.add("-")
      else => spaced.push_char(if is_word_char(char) { char } else { ' ' })
    }
  }

  spaced.words().map(word => word.trim_chars("'")).filter(word => word != "").flat_map(spelled_out)
}

// The words of a whole line, without any "too" or ", too" that ends it.
pub fn sentence(line: Str) -> List<Text> {
  var said = words(line)
  while said is [_, .., "too"] {
    _ = said.pop()
    if said is [_, .., "and"] { _ = said.pop() }
  }

  said
}

fn is_word_char(char: Char) -> Bool {
  if char is 'a'..='z' { return true }  // This saves searching Unicode's tables for most letters.
  is_visible = unicode.is_printable(char) and not char.is_space() and not char.is_unsafe_to_print()
  is_visible and not unicode.is_punctuation_or_symbol(char)
}

fn spelled_out(word: Str) -> List<Text> {
  match word {
    "cannot" | "can't" | "cant" | "couldn't" => ["can", "not"]
    "isn't" | "isnt" | "aren't" | "arent" | "wasn't" | "weren't" | "ain't" => ["be", "not"]
    "hasn't" | "hasnt" | "haven't" | "havent" => ["do", "not", "have"]
    "dont" | "doesnt" => ["do", "not"]
    "won't" | "wont" => ["will", "not"]
    "shan't" => ["shall", "not"]
    "mustn't" | "shouldn't" => [word.trim_suffix("n't"), "not"]
    "unable" => ["not", "able"]
    _ if word.ends_with("n't") => ["do", "not"]
    else => [word]
  }
}

// Returns the sentence without the little words that add nothing to a decree, and with "except" for
// those that mean it.
pub fn plain_words(sentence: [Text]) -> List<Text> {
  if sentence.has("than") { fail Misreading.comparison }
  var kept = List<Text>()
  for at, word in sentence {
    match sentence[..at + 1] {
      [.., "not", "only" | "just"] => _ = kept.pop()  // This denies nothing.
      [.., "and", "only"] => kept.push("but")         // "No legs, only scales" gives scales.
      [_, .., "a", "bit"] if sentence[at..] is not [_, "of", ..] => kept[kept.size - 1] = "slightly"
      _ if sparings.except_synonym_size(sentence[..at + 1]) is some(size) => {
        kept.truncate(kept.size - (size - 1))
        kept.push("except")
      }
      [_, .., "each", "other"] => kept.push(word)
      _ if lexicon.is_passed_over(word) => if kept is [.., "a" | "an"]
          and sentence.get(at + 1) is some(next) {
        kept[kept.size - 1] = english.article(next)
      }
      _ if kept is [.., "non" | "non-"] => kept[kept.size - 1] = "non-{word.trim_prefix("-")}"
      else => kept.push(word)
    }
  }

  kept
}

// A decree holds for all of a kind at all times, so it can't be obeyed by halves.
pub fn check_hedges(sentence: [Text]) {
  for at, word in sentence {
    if lexicon.is_hedge(word) { fail Misreading.hedge(word) }
    if sentence[at..] is ["not", "always", ..] { fail Misreading.hedge("not always") }
  }
}

// Returns the first position, at `from` or later, at which the rest of the words pass the test.
pub fn find_suffix(words: [Text], from: Size, passes: fn([Text]) -> Bool) -> Size? {
  for at in from..words.size {
    if passes(words[at..]) { return at }
  }

  none
}
