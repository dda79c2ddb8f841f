// Finds a recent speaker's name. This goes by words, since there are few enough speakers to list
// every way to write each one.
part of clues

// The ways to write a line's own author's name, and the recent speakers' names.
type Phrases { own: Set<Text>, speakers: Map<Text, List<Text>>, max_words: Int }

fn Phrases.new(author_name: Str, speakers: Set<Text>) -> Phrases {
  (own, by_phrase) = (ways_to_sign(author_name), speakers_by_phrase(speakers))
  var max_words = 0
  for phrase in own.keys() + by_phrase.keys() { max_words = max(max_words, phrase.words().count()) }
  Phrases { own, speakers: by_phrase, max_words }
}

// Returns the speakers that these words begin by naming, or else a match of no words. Without an
// @, the author's own name means nobody, and a name that's a common word, such as Will, isn't one.
fn Phrases.longest_name(self, words: [Text]) -> Match {
  has_sign = words[0].starts_with("@")
  for size in reverse 1..=min(words.size, @max_words) {
    phrase = words[..size].join(" ")
    if not has_sign and @own.has(phrase) { return Match { people: [], word_count: size } }
    if @speakers.get(phrase.trim_prefix("@")) is some(people)
        and (has_sign or not words[..size].all(word => is_common(word))) {
      return Match { people, word_count: size }
    }
  }

  Match { people: [], word_count: 0 }
}

// Who each phrase can mean. If someone is called just "ann", that means her, and not "ann.lee" too.
fn speakers_by_phrase(speakers: Set<Text>) -> Map<Text, List<Text>> {
  var by_phrase = Map<Text, List<Text>>()
  for speaker in speakers {
    for phrase in ways_to_write(speaker) {
      if phrase == speaker or not speakers.has(phrase) {
        by_phrase.get_or_insert(phrase, []).push(speaker)
      }
    }
  }

  by_phrase
}

// "ann.lee" also answers to "ann lee" and "ann", but "a.lee" doesn't answer to an initial.
fn ways_to_write(name: Str) -> Set<Text> {
  parts = unicode.split_where(blank_keycaps(name), c => not is_word_char(c)).join(" ")
  var phrases = Set<Text>()
  for words in [split_words(name), split_words(parts)] {
    phrases.add(words.join(" "))
    if words.first() is some(first) and first.size > 1 { phrases.add(first) }
  }

  phrases
}

// "mary-jane.lee" may also sign as "Mary-Jane", which isn't among the ways that others find her.
fn ways_to_sign(name: Str) -> Set<Text> {
  ways_to_write(name).union(ways_to_write(name.replace(".", " ").replace("_", " ")))
}
