// Settles who a line mentions. At each word, either search may offer a Match, and the longer wins.
part of clues

// Who some words in a row mean, as name keys. The author's own name is a match that means nobody.
data Match { people: List<Text>, word_count: Size }

// Returns who is mentioned, and the positions of the words that name a member. `members` has the
// whole names, by the position of their first word.
fn mentioned_names(
  words: [Text],
  members: Map<Int, Match>,
  phrases: Phrases,
) -> (List<Text>, Set<Int>) {
  var names = Set<Text>(), positions = Set<Int>()
  for at, word in words {
    // Inside one name, only a member's whole name can start another.
    is_inside_name = positions.has(at)
    if is_inside_name and not members.has(at) { continue }

    speaker = phrases.longest_name(words[at..])
    found = if members.get(at) is some(member) and member.word_count >= speaker.word_count {
      member
    } else if is_inside_name {
      continue
    } else {
      with_stranger(speaker, word)
    }

    names.extend(found.people)
    for position in at..at + found.word_count { positions.add(position) }
  }

  (names.keys(), positions)
}

// One word after an @ may also be someone who hasn't joined yet.
fn with_stranger(take speaker: Match, word: Str) -> Match {
  if speaker.word_count <= 1 and word.strip_prefix("@") is some(name) { speaker.people.push(name) }
  speaker
}
