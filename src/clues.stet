// Finds the parts of a line's text that hint at its conversation.
part clues/words
part clues/names
part clues/whole_names
part clues/speakers

import unicode

pub data Clues {
  names: List<Text> = [],  // the people it mentions, each as a `unicode.name_key`
  assets: List<Text> = [],
  words: List<Text> = [],  // the stems of its uncommon words
  is_question: Bool = false,
}

// A pasted log has hundreds of words, and every later guess would have to compare them all.
const max_of_each_kind = 32

// `speakers` are the name keys of those who wrote recently, who can be mentioned without an @.
// `whole_names` are those that `find_whole_names` found in this text.
pub fn find(
  text: Str,
  author_name: Str,
  speakers: Set<Text>,
  whole_names: [WholeName] = [],
) -> Clues {
  (words, members) = split_at_names(text, whole_names)
  (names, name_positions) = mentioned_names(words, members, Phrases(author_name, speakers))
  var assets = Set<Text>(), stems = Set<Text>()
  for at, word in words {
    if word.starts_with("@") or name_positions.has(at) { continue }
    if asset_number(word, if at > 0 { words[at - 1] } else { "" }) is some(asset) {
      assets.add(asset)
    } else if is_uncommon(word) {
      stems.add(stem(word))
    }
  }

  Clues {
    names: names.first_items(max_of_each_kind),
    assets: assets.keys().first_items(max_of_each_kind),
    words: stems.keys().first_items(max_of_each_kind),
    is_question: has_question_mark(text) or has_question_words(words),
  }
}

// Reads "lt-4471" and "lt4471" as "lt4471", and "#4471" and "asset 4471" as "4471". A number with
// nothing to mark it needs five digits, so that a year or a room isn't taken for an asset.
fn asset_number(word: Str, previous_word: Str) -> Text? {
  (letters, rest) = unicode.split_prefix_where(word.trim_prefix("#"), c => c is 'a'..='z')
  digits = rest.trim_prefix("-")
  if digits.size < 3 or not digits.bytes.all(byte => byte.is_digit()) { return none }

  is_marked = word.starts_with("#") or previous_word is "asset" | "tag" | "number"
  is_asset = if letters.is_empty() {
    is_marked or digits.size >= 5
  } else {
    2 <= letters.size <= 5 or rest.starts_with("-")
  }

  if is_asset { "{letters}{digits}" } else { none }
}

// The ? inside a link doesn't count.
fn has_question_mark(text: Str) -> Bool {
  unicode.words(blank_keycaps(text))
    .any(word => unicode.split_suffix_where(word, c => not is_word_char(c)).1.contains("?"))
}

// People in a hurry leave the question mark out.
fn has_question_words(words: [Text]) -> Bool {
  if words.first_where(word => not word.starts_with("@"))
      is some("what" | "which" | "where" | "who" | "why" | "how") {
    return true
  }

  for at in 1..words.size {
    if words[at] == "you"
        and words[at - 1] is "can" | "could" | "would" | "do" | "did" | "have" | "are" {
      return true
    }
  }

  false
}
