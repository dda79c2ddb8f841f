// Finds an @ and any member's whole name. This goes by the text's bytes, since a member is looked
// up by their name as they registered it.
part of clues

// server/members allows a name 64 bytes, and writing it in another case adds no characters.
const max_name_chars = 64

// How many characters after a name can show that its last word goes on. That takes two in
// "ann.lee", and the rest allow for a run of punctuation, as in "ann___lee". The search
// stops there because splitting the whole line again for each of its @s would be too slow.
const look_ahead = 8

// A member's whole name, as it's written after the @ that's `offset` bytes into a line.
pub data WholeName { offset: Int, name: Text }

// `is_member` says whether anyone has registered a name, in any case of letters.
pub fn find_whole_names(text: Str, is_member: fn(Str) -> Bool) -> List<WholeName> {
  var found = List<WholeName>(), name_end = 0
  for (offset, c) in unicode.char_indices(text) {
    if c != '@' or offset < name_end { continue }
    is_in_address = not unicode.split_suffix_where(text[..offset], is_word_char).1.is_empty()
    if not is_in_address and longest_whole_name(text[offset + 1..], is_member) is some(name) {
      found.push(WholeName { offset, name })
      name_end = offset + 1 + name.size
    }
  }

  found
}

// Returns the longest start of this text that's a member's name, and doesn't end inside a word.
fn longest_whole_name(text: Str, is_member: fn(Str) -> Bool) -> Str? {
  max_size = unicode.char_indices(text).get(max_name_chars)?.0 else text.size
  for size in reverse 1..=max_size {
    name = text.slice(0, size) else continue
    if unicode.trim(name) == name and is_member(name) and is_word_end(text, size) { return name }
  }

  none
}

// Whether the words before `end` stay the same with the next few characters after them. They do in
// "ann's" and "ann.", but not in "anna" or "ann.lee".
fn is_word_end(text: Str, end: Size) -> Bool {
  words = split_words(text[..end])
  next = unicode.first_graphemes(text[end..], look_ahead)
  split_words(text[..end + next.size]).first_items(words.size) == words
}

// Returns the line's words, and each whole name by the position of its first word. From here on,
// nothing goes by bytes.
fn split_at_names(text: Str, whole_names: [WholeName]) -> (List<Text>, Map<Int, Match>) {
  var words = List<Text>(), members = Map<Int, Match>(), done = 0
  for whole in whole_names {
    words.append(split_words(text[done..whole.offset]))
    done = whole.offset
    (key, word_count) = (unicode.name_key(whole.name), split_words(whole.name).size)
    members[words.size] = Match { people: [key], word_count }

    // A name that's all symbols still needs a position of its own.
    if word_count == 0 { words.push("@{key}") }
  }

  words.append(split_words(text[done..]))
  (words, members)
}
