// Splits a text into words, and says which are common.
part of clues

const common_word_list: [u8] = embed "common_words.txt"
const common_words = Set.of(common_word_list.utf8_lossy().words().map(word => Text(word)))

fn is_word_char(c: Char) -> Bool {
  // Unicode counts the two selectors that end an emoji as marks, and the emoji ℹ as a letter.
  if c is '\u{fe0e}' | '\u{fe0f}' | 'ℹ' { return false }
  unicode.is_letter(c)
    or unicode.is_digit(c)
    or unicode.category(c) is :nonspacing_mark | :spacing_mark
}

const keycap = "\u{20e3}"

// Takes the digit or the # out of each emoji such as 1️⃣, and leaves its empty keycap.
fn blank_keycaps(text: Str) -> Text {
  if not text.contains(keycap) { return text }
  var blanked = ""
  for grapheme in unicode.graphemes(text) {
    is_key = grapheme[0] is '0'..='9' | '#' and grapheme.contains(keycap)
    blanked.add(if is_key { keycap } else { grapheme })
  }

  blanked
}

// Returns the words in lower case. Each keeps a leading @ or #, and punctuation inside it, as in
// "wi-fi" or "ann.lee", but loses a final "'s".
fn split_words(text: Str) -> List<Text> {
  plain = unicode.name_key(blank_keycaps(text))
    .replace("’", "'")
    .replace("..", " ")
    .replace("--", " ")
    .replace("#", " #")
  var words = List<Text>()
  for part in unicode.split_where(
    plain,
    c => not (is_word_char(c) or c is '-' | '_' | '.' | '\'' | '@' | '#'),
  ) {
    (marks, rest) = unicode.split_prefix_where(part, c => not is_word_char(c))
    word = unicode.trim_where(rest, c => not is_word_char(c)).trim_suffix("'s")
    sign = if marks.contains("@") { "@" } else if marks.contains("#") { "#" } else { "" }
    if not word.is_empty() { words.push("{sign}{word}") }
  }

  words
}

// Whether this is a listed word, with or without an ending. Stems are too loose for that, since
// "sam" and "same" have the same one.
fn is_common(word: Str) -> Bool {
  plain = word.replace("-", "")
  if common_words.has(plain) { return true }
  if plain.strip_suffix("s") is some(root) { return root.size >= 3 and common_words.has(root) }

  root = plain.strip_suffix("ed") else plain.strip_suffix("ing") else return false
  root.size >= 3 and (common_words.has(root) or common_words.has("{root}e"))
}

fn is_uncommon(word: Str) -> Bool { word.size >= 3 and not is_common(word) }

// Makes "printers", "printing" and "print" the same word, and "wi-fi" the same as "wifi".
fn stem(word: Str) -> Text {
  var rest = word
  for ending in ["s", "ing", "ed", "er", "e"] {
    if rest.strip_suffix(ending) is some(shorter)
        and shorter.size >= 3
        and not rest.ends_with("ss") {
      rest = shorter
    }
  }

  rest.replace("-", "")
}
