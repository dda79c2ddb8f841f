// Finds the parts of a line's text that hint at its conversation.

import unicode

pub data Clues {
  names: List<Text> = [],  // the people it mentions, each as a `unicode.name_key`
  assets: List<Text> = [],
  words: List<Text> = [],  // the stems of its uncommon words
  is_question: Bool = false,
}

// A pasted log has hundreds of words, and every later guess would have to compare them all.
const max_of_each_kind = 32

// server/members allows a name 64 bytes, and writing it in another case adds no characters.
const max_name_chars = 64

const common_word_list: [u8] = embed "common_words.txt"
const common_words = Set.of(common_word_list.utf8_lossy().words().map(word => Text(word)))

// `speakers` are the name keys of those who wrote recently, who can be mentioned without an @.
// `whole_names` are those that `find_whole_names` found in this text.
pub fn find(
  text: Str,
  author_name: Str,
  speakers: Set<Text>,
  whole_names: [WholeName] = [],
) -> Clues {
  (words, name_starts) = split_at_names(text, whole_names)
  (names, name_positions) = mentioned_names(words, name_starts, author_name, speakers)
  var assets = Set<Text>(), stems = Set<Text>()
  for at, word in words {
    if word.starts_with("@") or name_positions.has(at) { continue }
    if asset_number(word, if at > 0 { words[at - 1] } else { "" }) is some(asset) {
      assets.add(asset)
    } else if is_uncommon(word) {
      stems.add(stem(word))
    }
  }

  Clues {
    names: names.first_items(max_of_each_kind),
    assets: assets.keys().first_items(max_of_each_kind),
    words: stems.keys().first_items(max_of_each_kind),
    is_question: has_question_mark(text) or has_question_words(words),
  }
}

fn is_word_char(c: Char) -> Bool {
  // Unicode counts the two selectors that end an emoji as marks, and the emoji ℹ as a letter.
  if c is '\u{fe0e}' | '\u{fe0f}' | 'ℹ' { return false }
  unicode.is_letter(c)
    or unicode.is_digit(c)
    or unicode.category(c) is :nonspacing_mark | :spacing_mark
}

const keycap = "\u{20e3}"

// Takes the digit or the # out of each emoji such as 1️⃣, and leaves its empty keycap.
fn blank_keycaps(text: Str) -> Text {
  if not text.contains(keycap) { return text }
  var blanked = ""
  for grapheme in unicode.graphemes(text) {
    is_key = grapheme[0] is '0'..='9' | '#' and grapheme.contains(keycap)
    blanked.add(if is_key { keycap } else { grapheme })
  }

  blanked
}

// Returns the words in lower case. Each keeps a leading @ or #, and punctuation inside it, as in
// "wi-fi" or "ann.lee", but loses a final "'s".
fn split_words(text: Str) -> List<Text> {
  plain = unicode.name_key(blank_keycaps(text))
    .replace("’", "'")
    .replace("..", " ")
    .replace("--", " ")
    .replace("#", " #")
  var words = List<Text>()
  for part in unicode.split_where(
    plain,
    c => not (is_word_char(c) or c is '-' | '_' | '.' | '\'' | '@' | '#'),
  ) {
    (marks, rest) = unicode.split_prefix_where(part, c => not is_word_char(c))
    word = unicode.trim_where(rest, c => not is_word_char(c)).trim_suffix("'s")
    sign = if marks.contains("@") { "@" } else if marks.contains("#") { "#" } else { "" }
    if not word.is_empty() { words.push("{sign}{word}") }
  }

  words
}

// A member's whole name, as it's written after the @ that's `offset` bytes into a line.
pub data WholeName { offset: Int, name: Text }

// `is_member` says whether anyone has registered a name, in any case of letters.
pub fn find_whole_names(text: Str, is_member: fn(Str) -> Bool) -> List<WholeName> {
  var found = List<WholeName>(), name_end = 0
  for (offset, c) in unicode.char_indices(text) {
    if c != '@' or offset < name_end { continue }
    is_in_address = not unicode.split_suffix_where(text[..offset], is_word_char).1.is_empty()
    if not is_in_address and longest_whole_name(text[offset + 1..], is_member) is some(name) {
      found.push(WholeName { offset, name })
      name_end = offset + 1 + name.size
    }
  }

  found
}

// Returns the longest start of this text that's a member's name, and doesn't end inside a word.
fn longest_whole_name(text: Str, is_member: fn(Str) -> Bool) -> Str? {
  max_size = unicode.char_indices(text).get(max_name_chars)?.0 else text.size
  for size in reverse 1..=max_size {
    name = text.slice(0, size) else continue
    if unicode.trim(name) == name and is_member(name) and is_word_end(text, size) { return name }
  }

  none
}

// Whether the words before `end` stay the same with the next few characters after them. They do in
// "ann's" and "ann.", but not in "anna" or "ann.lee".
fn is_word_end(text: Str, end: Size) -> Bool {
  words = split_words(text[..end])
  next = unicode.first_graphemes(text[end..], 8)
  split_words(text[..end + next.size]).first_items(words.size) == words
}

// Returns the line's words, and each whole name by the position of its first word.
fn split_at_names(text: Str, whole_names: [WholeName]) -> (List<Text>, Map<Int, Text>) {
  var words = List<Text>(), name_starts = Map<Int, Text>(), done = 0
  for whole in whole_names {
    words.append(split_words(text[done..whole.offset]))
    done = whole.offset
    name_starts[words.size] = whole.name

    // A name that's all symbols still needs a position of its own.
    if split_words(whole.name).is_empty() { words.push("@{unicode.name_key(whole.name)}") }
  }

  words.append(split_words(text[done..]))
  (words, name_starts)
}

// Returns who is mentioned, and the positions of the words that name a member.
fn mentioned_names(
  words: [Text],
  name_starts: Map<Int, Text>,
  author_name: Str,
  speakers: Set<Text>,
) -> (List<Text>, Set<Int>) {
  phrases = Phrases(author_name, speakers)
  var names = Set<Text>(), positions = Set<Int>()
  for at, word in words {
    if name_starts.get(at) is some(whole_name) {
      // Another way to write a speaker's name wins only if it's longer.
      word_count = split_words(whole_name).size
      if word_count >= phrases.longest_name(words[at..]).1 {
        names.add(unicode.name_key(whole_name))
        for position in at..at + word_count { positions.add(position) }
      }
    }

    if positions.has(at) { continue }
    (people, size) = phrases.longest_name(words[at..])
    names.extend(people)
    for position in at..at + size { positions.add(position) }

    // This may be someone who hasn't joined yet.
    if size <= 1 and word.strip_prefix("@") is some(name) { names.add(name) }
  }

  (names.keys(), positions)
}

// The ways to write a line's own author's name, and the recent speakers' names.
type Phrases { own: Set<Text>, speakers: Map<Text, List<Text>>, max_words: Int }

fn Phrases.new(author_name: Str, speakers: Set<Text>) -> Phrases {
  (own, by_phrase) = (ways_to_sign(author_name), speakers_by_phrase(speakers))
  var max_words = 0
  for phrase in own.keys() + by_phrase.keys() { max_words = max(max_words, phrase.words().count()) }
  Phrases { own, speakers: by_phrase, max_words }
}

// Returns the speakers that these words begin by naming, and how many words that takes. Without an
// @, the author's own name means nobody, and a name that's a common word, such as Will, isn't one.
fn Phrases.longest_name(self, words: [Text]) -> (List<Text>, Size) {
  has_sign = words[0].starts_with("@")
  for size in reverse 1..=min(words.size, @max_words) {
    phrase = words[..size].join(" ")
    if not has_sign and @own.has(phrase) { return ([], size) }
    if @speakers.get(phrase.trim_prefix("@")) is some(people)
        and (has_sign or not words[..size].all(word => is_common(word))) {
      return (people, size)
    }
  }

  ([], 0)
}

// Who each phrase can mean. If someone is called just "ann", that means her, and not "ann.lee" too.
fn speakers_by_phrase(speakers: Set<Text>) -> Map<Text, List<Text>> {
  var by_phrase = Map<Text, List<Text>>()
  for speaker in speakers {
    for phrase in ways_to_write(speaker) {
      if phrase == speaker or not speakers.has(phrase) {
        by_phrase.get_or_insert(phrase, []).push(speaker)
      }
    }
  }

  by_phrase
}

// "ann.lee" also answers to "ann lee" and "ann", but "a.lee" doesn't answer to an initial.
fn ways_to_write(name: Str) -> Set<Text> {
  parts = unicode.split_where(blank_keycaps(name), c => not is_word_char(c)).join(" ")
  var phrases = Set<Text>()
  for words in [split_words(name), split_words(parts)] {
    phrases.add(words.join(" "))
    if words.first() is some(first) and first.size > 1 { phrases.add(first) }
  }

  phrases
}

// "mary-jane.lee" may also sign as "Mary-Jane", which isn't among the ways that others find her.
fn ways_to_sign(name: Str) -> Set<Text> {
  ways_to_write(name).union(ways_to_write(name.replace(".", " ").replace("_", " ")))
}

// Reads "lt-4471" and "lt4471" as "lt4471", and "#4471" and "asset 4471" as "4471". A number with
// nothing to mark it needs five digits, so that a year or a room isn't taken for an asset.
fn asset_number(word: Str, previous_word: Str) -> Text? {
  (letters, rest) = unicode.split_prefix_where(word.trim_prefix("#"), c => c is 'a'..='z')
  digits = rest.trim_prefix("-")
  if digits.size < 3 or not digits.bytes.all(byte => byte.is_digit()) { return none }

  is_marked = word.starts_with("#") or previous_word is "asset" | "tag" | "number"
  is_asset = if letters.is_empty() {
    is_marked or digits.size >= 5
  } else {
    2 <= letters.size <= 5 or rest.starts_with("-")
  }

  if is_asset { "{letters}{digits}" } else { none }
}

// Whether this is a listed word, with or without an ending. Stems are too loose for that, since
// "sam" and "same" have the same one.
fn is_common(word: Str) -> Bool {
  plain = word.replace("-", "")
  if common_words.has(plain) { return true }
  if plain.strip_suffix("s") is some(root) { return root.size >= 3 and common_words.has(root) }

  root = plain.strip_suffix("ed") else plain.strip_suffix("ing") else return false
  root.size >= 3 and (common_words.has(root) or common_words.has("{root}e"))
}

fn is_uncommon(word: Str) -> Bool { word.size >= 3 and not is_common(word) }

// Makes "printers", "printing" and "print" the same word, and "wi-fi" the same as "wifi".
fn stem(word: Str) -> Text {
  var rest = word
  for ending in ["s", "ing", "ed", "er", "e"] {
    if rest.strip_suffix(ending) is some(shorter)
        and shorter.size >= 3
        and not rest.ends_with("ss") {
      rest = shorter
    }
  }

  rest.replace("-", "")
}

// The ? inside a link doesn't count.
fn has_question_mark(text: Str) -> Bool {
  unicode.words(blank_keycaps(text))
    .any(word => unicode.split_suffix_where(word, c => not is_word_char(c)).1.contains("?"))
}

// People in a hurry leave the question mark out.
fn has_question_words(words: [Text]) -> Bool {
  if words.first_where(word => not word.starts_with("@"))
      is some("what" | "which" | "where" | "who" | "why" | "how") {
    return true
  }

  for at in 1..words.size {
    if words[at] == "you"
        and words[at - 1] is "can" | "could" | "would" | "do" | "did" | "have" | "are" {
      return true
    }
  }

  false
}
