// Scores a line against recent conversations. A guess depends only on the line, on where the
// lines before it are, and on which of those were closed when it came. So it can be made again
// after a correction.

import unicode
import ./line { Author, ConversationId, Line }

// A kind of evidence that a line belongs to a conversation, and its points by who wrote the line.
// An employee mostly stays in their own conversation, while an agent is in many at once, so what an
// agent writes about counts for more than where they've been.
pub table Signal | for_employee: Int | for_agent: Int {
  names_employee | 60                | 120  // It mentions an employee who wrote there.
  names_agent    | 10                | 20  // It mentions an agent who wrote there.
  was_named      | 50                | 20  // Its author was mentioned there, and hasn't answered.
  was_asked      | 40                | 30  // Its author was asked a question there, and hasn't answered.
  asset          | 70                | 100  // It has one of the same asset numbers.
  words          | 12                | 30  // It has the same uncommon words. These points are for each.
  took_part      | 45                | 10  // Its author wrote there.
  follows_up     | 10                | 25  // Its author's previous line went there, moments ago.
  unanswered     | 0                 | 15  // No agent has written there.
  timing         | 20                | 20  // Someone wrote there lately. These points fade.
}

// With fewer points than this, a line starts a conversation. Agents seldom do.
fn points_to_join(author: Author) -> Int {
  if author.is_agent { 15 } else { 50 }
}

const follow_up_time = 20s

// An earlier line, and the conversation that it's in now. `is_closed` is as it was when the guessed
// line was posted.
pub data Earlier { line: Line, conversation: ConversationId, is_closed: Bool = false }

pub data Guess { conversation: ConversationId, points: Int, signals: List<Signal> }

// The recent part of one conversation.
type Candidate { conversation: ConversationId, newest_first: List<read Line> }

pub spec fn is_among(conversation: ConversationId, recent: [Earlier]) -> Bool {
  any earlier in recent { earlier.conversation == conversation }
}

// Whether `recent[at]` is in the conversation, and is its author's latest line.
spec fn is_latest_in(conversation: ConversationId, recent: [Earlier], at: Int) -> Bool {
  recent.get(at) is some(latest)
    and latest.conversation == conversation
    and every later in at + 1..recent.size { recent[later].line.author.id != latest.line.author.id }
}

// Whether this conversation has a line that's open, or the line has a reason to reopen it.
spec fn is_allowed(line: Line, conversation: ConversationId, recent: [Earlier]) -> Bool {
  is_bare = line.clues.words.is_empty() and line.clues.assets.is_empty()
  any at, earlier in recent {
    person = earlier.line.author
    is_mentioned = not person.is_agent and mentions(line, person)
    is_back = is_bare and not line.author.is_agent and person.id == line.author.id
    earlier.conversation == conversation
      and (not earlier.is_closed
        or (any asset in earlier.line.clues.assets { line.clues.assets.has(asset) })
        or ((is_mentioned or is_back) and is_latest_in(conversation, recent, at)))
  }
}

// Returns none if the line seems to start a conversation. `recent` is in the channel's order. A tie
// goes to the conversation that was written in last.
pub fn best(line: Line, recent: [Earlier]) -> Guess? {
  claim if result is some(guess) { is_among(guess.conversation, recent) }
  claim if result is some(guess) { is_allowed(line, guess.conversation, recent) }

  candidates = group(recent)
  word_shares = shares_of_words(line, candidates)
  followed_up = conversation_followed_up(line, recent)
  var leader: Guess? = none
  for at, candidate in candidates {
    guess = score(line, candidate, word_shares[at], followed_up == candidate.conversation)
    if guess.points < points_to_join(line.author) { continue }
    if leader is some(other) and other.points >= guess.points { continue }
    if may_join(line, candidate.conversation, recent) { leader = guess }
  }

  leader
}

// A resolved conversation mustn't swallow the next problem, whatever its points. So it takes only a
// line that points back to it.
fn may_join(line: Line, conversation: ConversationId, recent: [Earlier]) -> Bool {
  claim result == is_allowed(line, conversation, recent)

  has_no_subject = line.clues.words.is_empty() and line.clues.assets.is_empty()
  for at, earlier in recent {
    if earlier.conversation != conversation { continue }
    if not earlier.is_closed or shares_asset(line, earlier.line) { return true }

    person = earlier.line.author
    is_about_them = if person.id == line.author.id {
      has_no_subject and not line.author.is_agent
    } else {
      not person.is_agent and mentions(line, person)
    }

    if is_about_them and not recent[at + 1..].any(later => later.line.author.id == person.id) {
      return true
    }
  }

  false
}

fn shares_asset(line: Line, other: Line) -> Bool {
  other.clues.assets.any(asset => line.clues.assets.has(asset))
}

// The conversation that was written in last comes first.
fn group(recent: [Earlier]) -> List<Candidate> {
  claim every candidate in result { is_among(candidate.conversation, recent) }

  var candidates = List<Candidate>(), positions = Map<ConversationId, Int>()
  for earlier in reverse recent {
    at = positions.get_or_insert(earlier.conversation, candidates.size)
    if at == candidates.size {
      candidates.push(Candidate { conversation: earlier.conversation, newest_first: [] })
    }

    candidates[at].newest_first.push(earlier.line)
  }

  candidates
}

fn score(line: Line, candidate: Candidate, word_share: Int, is_followed_up: Bool) -> Guess {
  claim result.conversation == candidate.conversation

  (author, lines) = (line.author, candidate.newest_first)
  var guess = Guess { conversation: candidate.conversation, points: 0, signals: [] }
  for signal in Signal.all {
    percent = match signal {
      :names_employee =>
        all_if(lines.any(other => not other.author.is_agent and mentions(line, other.author)))
      :names_agent =>
        all_if(lines.any(other => other.author.is_agent and mentions(line, other.author)))
      :was_named => all_if(since_last_by(author, lines).any(other => mentions(other, author)))
      :was_asked => all_if(owes_answer(author, lines))
      :asset => all_if(lines.any(other => shares_asset(line, other)))
      :words => min(word_share, 300)
      :took_part => all_if(lines.any(other => other.author.id == author.id))
      :follows_up => all_if(is_followed_up)
      :unanswered => all_if(not lines.any(other => other.author.is_agent))
      :timing => freshness((line.at - lines[0].at).seconds())
    }

    points = percent * (if author.is_agent { signal.for_agent } else { signal.for_employee }) / 100
    guess.points += points
    if points > 0 { guess.signals.push(signal) }
  }

  guess
}

fn all_if(holds: Bool) -> Int {
  if holds { 100 } else { 0 }
}

// The percentage of the points for timing that's left after a silence.
fn freshness(seconds: Int) -> Int { 25 * [60, 180, 600, 1_800].count(limit => seconds <= limit) }

// Nobody mentions themselves. The clues leave out a signature, but they still have the author's own
// name if it came after an @, as in Kim Lee's "@Kim", or if an older release stored them.
fn mentions(line: Line, person: Author) -> Bool {
  not line.clues.names.is_empty()
    and person.id != line.author.id
    and line.clues.names.has(unicode.name_key(person.name))
}

// For the same reason, this passes over the author.
fn mentions_anyone(line: Line) -> Bool {
  line.clues.names.any(name => name != unicode.name_key(line.author.name))
}

// The lines that came after this person's last one, or all of them if they wrote none.
fn since_last_by(person: Author, newest_first: [read Line]) -> [read Line] {
  newest_first[
    ..newest_first.find_where(line => line.author.id == person.id) else newest_first.size
  ]
}

// A question is put to the people that it names, or else to whoever spoke before the asker did.
fn owes_answer(person: Author, newest_first: [read Line]) -> Bool {
  since = since_last_by(person, newest_first)
  var spoke_before_asker = since.size < newest_first.size
  for line in reverse since {
    if line.author.id != since[since.size - 1].author.id { spoke_before_asker = false }
    is_addressed = if mentions_anyone(line) { mentions(line, person) } else { spoke_before_asker }
    if line.clues.is_question and is_addressed { return true }
  }

  false
}

// Each of the line's words is worth 100, split among the candidates that have used it. So a word
// that everyone is using today says little, even if it's rare on other days.
fn shares_of_words(line: Line, candidates: [Candidate]) -> List<Int> {
  var users = Map.of(line.clues.words, word => (word, List<Int>()))
  for at, candidate in candidates {
    for other in candidate.newest_first {
      for word in other.clues.words {
        if edit users.get(word) is some(found) and found.last() != at { found.push(at) }
      }
    }
  }

  var shares = List.filled(candidates.size, 0)
  for _, found in users {
    for at in found { shares[at] += 100 / found.size }
  }

  shares
}

fn conversation_followed_up(line: Line, recent: [Earlier]) -> ConversationId? {
  previous = try recent.last_where(earlier => earlier.line.author.id == line.author.id)
  if line.at - previous.line.at <= follow_up_time { previous.conversation } else { none }
}
