import random
import ./chance { pick }

fn in_line(text: Str) -> Clues {
  speakers: List<Text> = ["bo", "will", "zoë", "ann.lee", "raj", "raj patel"]
  find(text, "cy", Set.of(speakers))
}

test "a recent speaker is mentioned with or without an @, and anyone else with one" {
  expect in_line(each("@bo try it", "Bo: try it", "is that Bo’s?", "(@BO)")).names == ["bo"]
  expect in_line("ZOË, try it").names == ["zoë"]
  expect in_line("ask @kim, not lou").names == ["kim"]
  expect in_line("the bonus goes to bo@example.com").names == []
}

test "a first name is a mention, unless it's someone else's whole name" {
  expect in_line(each("thanks Ann", "thanks ann.lee.")).names == ["ann.lee"]
  expect in_line("thanks Raj").names == ["raj"]
  expect find("thanks Mary-Jane", "cy", Set.of([Text("mary-jane lee")])).names == ["mary-jane lee"]
}

test "a whole name means that person alone, and an initial means nobody" {
  speakers = Set.of([Text("raj patel"), "raj singh", "ann.lee", "ann.wu", "c.jones", "_bob"])
  expect find(each("@Raj Patel try again", "Raj Patel's?"), "cy", speakers).names == ["raj patel"]
  expect find("Ann Lee, try again", "cy", speakers) == Clues { names: ["ann.lee"] }
  expect find("@_bob try again", "cy", speakers).names.has("_bob")
  expect find("is the C: drive full?", "cy", speakers).names == []
  expect find("Raj, try again", "cy", speakers).names == ["raj patel", "raj singh"]
}

test "whoever else has spoken, a speaker's whole name mentions just them" (choices: List<u8>) {
  firsts: [Str] = ["raj", "zoë", "sam", "mary-jane"]
  rests: [Str] = ["", " lee", ".lee", "_lee", " lee jones", " o'neil", " (it)", " van der berg"]
  speakers = Set.of(choices.map(choice => firsts[Int(choice) % 4] + rests[Int(choice) / 4 % 8]))
  for speaker in speakers {
    for sign in ["", "@"] {
      expect find("ok {sign}{speaker}, try again", "cy", speakers) == Clues { names: [speaker] }
    }
  }
}

// Names of up to 64 bytes, which is all that sign-up allows, that share long starts.
fn random_long_names(edit rng: random.Rng) -> Set<Text> {
  parts: [Str] = ["b", "de", "la", "cruz", "y", "é"]
  trunk = List.filled_by(32, _ => if rng.below(3) > 0 { parts[0] } else { pick(edit rng, parts) })
  names = List.filled_by(8, _ => {
    start = trunk[..rng.below(trunk.size)].join(" ")
    "jo {start} {pick(edit rng, parts)}".words().list().join(" ")
  })

  Set.of(names.filter(name => name.size <= 64))
}

test "a whole name of any length means just its speaker, or nobody if it's the author's" (
  seed: u64,
) {
  var rng = random.new(seed)
  speakers = random_long_names(edit rng)
  for author in speakers.keys() + ["cy"] {
    for name in speakers {
      expected = if name == author { Clues {} } else { Clues { names: [name] } }
      expect find("ok {name}, try again", author, speakers) == expected
      expect find("ok @{name}, try again", author, speakers) == Clues { names: [name] }
    }
  }
}

fn among_kims(author_name: Str, text: Str) -> Clues {
  speakers: List<Text> = ["kim", "kim park", "kim.lee", "kim lee jones", "lee"]
  find(text, author_name, Set.of(speakers))
}

test "your own name is no clue, even if it's someone else's whole name" {
  expect among_kims("Kim Lee", each("Kim", "Kim Lee", "KIM LEE's", "it's Kim Lee.")) == Clues {}
  expect among_kims("kim_lee", each("Kim", "Kim Lee", "kim_lee")) == Clues {}
  expect among_kims("Will Lee", "Will Lee here") == Clues {}
  expect among_kims("Mary-Jane.Lee", each("Thanks, Mary-Jane", "Mary-Jane Lee")) == Clues {}
}

test "a longer match or an @ beats your own name" {
  expect among_kims("Kim Lee", "Kim Park") == Clues { names: ["kim park"] }
  expect among_kims("Kim Lee", "Kim Lee Jones") == Clues { names: ["kim lee jones"] }
  expect among_kims("Kim Lee", "@Kim") == Clues { names: ["kim"] }
  expect among_kims("Park", "Kim Park") == Clues { names: ["kim park"] }
}

fn with_members(text: Str, speakers: Set<Text>, members: [Text]) -> Clues {
  find(text, "cy", speakers, find_whole_names(text, name => members.has(unicode.name_key(name))))
}

// Kim Park, ann.lee and kim.lee.jones have spoken, and the other members haven't.
fn among_members(text: Str) -> Clues {
  speakers: List<Text> = ["kim park", "ann.lee", "kim.lee.jones"]
  silent: List<Text> = ["kim lee", "ann", "ann lee", "lee, kim (hr)", "lou@example.com", "🙂"]
  with_members(text, Set.of(speakers), speakers + silent)
}

test "an @ and a whole name mention a member who hasn't spoken, and leave no other clue" {
  expect among_members(each("@Kim Lee", "(@KIM LEE)", "it's @kim lee’s", "thanks.@Kim Lee..."))
    == Clues { names: ["kim lee"] }
  expect among_members("@🙂 @Lee, Kim (HR) and @lou@example.com")
    == Clues { names: ["🙂", "lee, kim (hr)", "lou@example.com"] }
}

test "the longest match wins, and a whole name wins a tie" {
  expect among_members("@Kim Lee Jones").names == ["kim.lee.jones"]
  expect among_members("@Ann Lee").names == ["ann lee"]
  expect among_members("@Ann Leeds").names == ["ann"]
  expect among_members("@ann.lee").names == ["ann.lee"]
}

test "nothing less than an @ and their whole name mentions a member who hasn't spoken" {
  text = each("Kim Lee", "@Kim", "@kim.lee", "@Kim Leeds", "@Kim Lee-Wu", "@ Kim Lee", "it@Kim Lee")
  expect not among_members(text).names.has("kim lee")
}

test "a whole name is found unless its last word goes on within eight characters" {
  expect among_members("@Kim Lee{"_".repeat(7)}x").names != ["kim lee"]
  expect among_members("@Kim Lee{"_".repeat(8)}x").names == ["kim lee"]
}

test "an @ that matches nobody is a name of one word" {
  expect among_members("@Lou Grant @here") == Clues { names: ["lou", "here"], words: ["grant"] }
}

test "the longest name is found, even in a case that takes more bytes" {
  name = each("k".repeat(60) + " Lee", "Ⱥ".repeat(30) + " Lee")
  key = unicode.name_key(name)
  expect with_members("@{unicode.lower(name)} hi", Set(), [key]).names == [key]
}

test "a name that's a common word needs an @" {
  expect in_line("it will restart").names == []
  expect in_line("@will restart it").names == ["will"]
}

test "a name or a word that only resembles a common word still counts" {
  name = each("sam", "tim", "don", "anders")
  expect find("{name}, try again", "cy", Set.of([Text(name)])).names == [Text(name)]
  expect in_line(each("Notes is down", "the theme is wrong")).words.size == 1
}

test "every listed word is common, and none becomes so by being a letter away from one" {
  listed = Set.of(common_word_list.utf8_lossy().words().map(word => Text(word)))
  for word in listed {
    expect is_common(word)

    longer = "abcdefghijklmnopqrstuvwxyz".char_list().map(letter => "{word}{letter}")
    for near in longer + [Text(word[..word.size - 1])] {
      has_ending = near.ends_with("s") or near.ends_with("ed") or near.ends_with("ing")
      expect has_ending or listed.has(near) or not is_common(near)
    }
  }
}

test "a common word is common with an ending too" {
  expect in_line("thanks, it works: checked issues, liked making fixes, seeing newer").words == []
}

test "an asset number is the same however it's written" {
  expect in_line(each("LT-4471", "it's lt4471.", "#LT-4471", "LT-4471's fan")).assets == ["lt4471"]
  expect in_line(each("#4471", "asset 4471", "tag: 4471")).assets == ["4471"]
  expect in_line("it's 104471").assets == ["104471"]
  expect in_line("room 214 has had office365 and win11 since 2026").assets == []
}

test "an @ or a # counts straight after punctuation" {
  expect in_line(each("hmm...@will try it", "ask '@will'")).names == ["will"]
  expect in_line(each("it's dead...#4471", "asset#4471")).assets == ["4471"]
}

test "no punctuation around a clue changes it" (before: List<u8>, after: List<u8>) {
  clue = each("@will", "@kim", "Bo", "#4471", "LT-4471", "printer")
  expect in_line(punctuation(before) + clue + punctuation(after)) == in_line(clue)
}

fn punctuation(choices: [u8]) -> Text {
  marks: [Str] = [".", "-", "_", "'", "’", "\"", "(", ")", ",", ":", "*", "…", " "]
  choices.map(choice => marks[Int(choice) % marks.size]).join("")
}

// Each of Unicode's emoji characters, alone and with either variation selector, and some sequences.
// The digits, # and * are emoji only as keycaps.
fn all_emoji() -> List<Text> {
  var emoji: List<Text> = ["👍🏽", "❤️‍🔥", "🏳️‍⚧️", "🤷🏻‍♀️", "🇳🇿", "🏴\u{e0067}\u{e0062}\u{e007f}", "1️⃣2️⃣"]
  ranges = unicode.property_ranges("Emoji") else panic("Emoji is a property")
  for range in ranges.chunks(2) {
    for code in range[0]..=range[1] {
      c = Char.of(u32(code)) else panic("an emoji is a character")
      keycap = if code < 128 { "\u{20e3}" } else { "" }
      for selector in ["", "\u{fe0e}", "\u{fe0f}"] { emoji.push("{c}{selector}{keycap}") }
    }
  }

  emoji
}

test "no emoji is a clue, or hides one on either side of it" {
  parts: [Str] = [
    "", "@Kim Lee", "LT-4471", "printer", "#4472", "4473", "Kim Park", "@lou", "@ann’s", "on?", "",
  ]
  expected = Clues {
    names: ["kim lee", "kim park", "lou", "ann"],
    assets: ["lt4471", "4472"],
    words: ["print", "4473"],
    is_question: true,
  }

  for emoji in all_emoji() {
    expect (emoji, among_members(emoji)) == (emoji, Clues {})
    expect (emoji, among_members(parts.join(emoji))) == (emoji, expected)
  }
}

test "no emoji in a speaker's name hides their first name" {
  for emoji in all_emoji() {
    name = unicode.name_key("{emoji}Kim{emoji}.Lee")
    expect find("Kim, try again", "cy", Set.of([name])) == Clues { names: [name] }
  }
}

test "accents and other marks on letters belong to their words" {
  word = each("cafe\u{301}x", "q\u{323}\u{307}ux", "प्रिंटर", "เครื่อง", "葛\u{e0100}城")
  expect in_line("☹️{word}☹️").words == [unicode.name_key(word)]
  expect among_members("q\u{323}@Kim Lee").names == []
}

test "only uncommon words are kept, each once and as its stem" {
  expect in_line("Hi Ann, the printers aren't printing... please help").words == ["print"]
  expect in_line("Wi-Fi updates").words == in_line("wifi updating").words
  expect in_line("address").words == in_line("addresses").words
  expect in_line("ok thanks, that worked").words == []
}

test "a question needs no question mark, and a link isn't one" {
  expect in_line(
    each("is it on?", "(on?!) I wonder", "@bo which floor", "ok can you try")
  ).is_question
  expect not in_line(each("it's on", "see https://example.com/a?b=c", "you can try")).is_question
}

test "a long line keeps only its first clues" {
  clues = in_line(List.filled_by(100, n => "problem{n}x LT-{n + 100} @name{n}").join(" "))
  expect (clues.words.size, clues.assets.size, clues.names.size) == (32, 32, 32)
  expect clues.words[0] == "problem0x"
}

test "no text gives an empty clue" (text: Text, speakers: Set<Text>) {
  clues = find(text, "cy", speakers)
  expect (clues.names + clues.assets + clues.words).all(clue => not clue.is_empty())
}

test "any name is found after an @, whatever text is around it" (name: Text, around: Text) {
  key = unicode.name_key(name)
  if key.is_empty() or name.size > 64 { return }
  other_text = around.replace("@", "")
  expect with_members("{other_text} @{unicode.trim(name)} {other_text}", Set(), [key]).names
    == [key]
}
