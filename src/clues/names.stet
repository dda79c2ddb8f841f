// Settles who a line mentions.
part of clues

// Returns who is mentioned, and the positions of the words that name a member.
fn mentioned_names(
  words: [Text],
  name_starts: Map<Int, Text>,
  author_name: Str,
  speakers: Set<Text>,
) -> (List<Text>, Set<Int>) {
  phrases = Phrases(author_name, speakers)
  var names = Set<Text>(), positions = Set<Int>()
  for at, word in words {
    if name_starts.get(at) is some(whole_name) {
      // Another way to write a speaker's name wins only if it's longer.
      word_count = split_words(whole_name).size
      if word_count >= phrases.longest_name(words[at..]).1 {
        names.add(unicode.name_key(whole_name))
        for position in at..at + word_count { positions.add(position) }
      }
    }

    if positions.has(at) { continue }
    (people, size) = phrases.longest_name(words[at..])
    names.extend(people)
    for position in at..at + size { positions.add(position) }

    // This may be someone who hasn't joined yet.
    if size <= 1 and word.strip_prefix("@") is some(name) { names.add(name) }
  }

  (names.keys(), positions)
}
