import random
import ./chance { pick }
import ./filters { Filter }
import ./line { ConversationId }
import ./paging { PageAfter }
import ./queue
import ./reading
import ./resolving
import ./samples { author_named }
import ./status

// Lines come 25 seconds apart.
fn draft_by(state: State, name: Str, text: LineText, reply_to: Int? = none) -> Draft {
  at = Moment.epoch() + 25s * state.lines.size()
  Draft {
    author: author_named(name),
    at,
    text,
    reply_to: reply_to.map(number => LineNumber(number)),
  }
}

fn say(edit state: State, name: Str, text: LineText, reply_to: Int? = none) {
  draft = draft_by(state, name, text, reply_to)
  _ = add_line(edit state, draft)
}

fn conversations(state: State) -> List<Int> {
  state.placements.all().map(row => Int(row.value().conversation))
}

fn laptop_and_printer() -> State {
  var state = State()
  say(edit state, "ann", "my laptop LT-4471 won't boot")
  say(edit state, "bo", "the printer is jammed")
  state
}

test "a reply overrides every clue, and later guesses take it into account" {
  var state = laptop_and_printer()
  say(edit state, "dana", "@ann LT-4471 won't boot? Try new toner", reply_to: 2)
  say(edit state, "cy", "VPN is down")
  say(edit state, "raj", "toner is in the cupboard")
  expect conversations(state) == [1, 2, 2, 3, 2]
}

test "a reply needs an earlier line, in a conversation that has room" {
  var state = laptop_and_printer()
  expect say(edit state, "bo", "hello", reply_to: each(-1, 0, 3)) fails error.Error {
    status: 400,
    ..,
  }

  (reply, limits) = (draft_by(state, "bo", "hello", reply_to: 1), Limits { conversation_lines: 2 })
  _ = add_line(edit state, reply, limits)
  expect add_line(edit state, reply, limits) fails error.Error { status: 409, .. }
}

test "a guess looks back 200 lines" {
  var state = laptop_and_printer()
  between = each(199, 200)
  for _ in 1..between { say(edit state, "bo", "hello") }
  say(edit state, "cy", "LT-4471 is mine")
  expect conversations(state).last() == if between == 199 { 1 } else { 3 }
}

test "a guess looks back a day" {
  var state = laptop_and_printer()
  age = each(24h, 24h + 1ms)
  draft = Draft { ..draft_by(state, "cy", "LT-4471 is mine"), at: Moment.epoch() + age }
  _ = add_line(edit state, draft)
  expect conversations(state).last() == if age == 24h { 1 } else { 3 }
}

fn move_to(edit state: State, number: Int, target: Int) {
  move_line(edit state, LineNumber(number), ConversationId(target))
}

fn split_by_agent(edit state: State, number: Int) { split_line(edit state, LineNumber(number)) }

// For the random tests, where no `target` stands for a split.
fn move_or_split(edit state: State, number: Int, target: Int?, limits: Limits = Limits {}) {
  match target {
    some(id) => move_line(edit state, LineNumber(number), ConversationId(id), limits)
    none => split_line(edit state, LineNumber(number), limits)
  }
}

test "replies follow a moved line, unless an agent has placed them" {
  var state = laptop_and_printer()
  for parent in [1, 3, 4, 5] { say(edit state, "cy", "mine too", reply_to: parent) }
  split_by_agent(edit state, 5)
  expect conversations(state) == [1, 2, 1, 1, 3, 3]
  move_to(edit state, 1, 2)
  expect conversations(state) == [2, 2, 2, 2, 3, 3]
}

test "a correction regroups the guesses after it, and none before it" {
  var state = laptop_and_printer()
  say(edit state, "ann", "also my badge is cracked")
  say(edit state, "dana", "reception prints badges")
  say(edit state, "raj", "reception opens at nine")
  say(edit state, "cy", "eight now", reply_to: 5)
  say(edit state, "raj", "LT-4471 needs a battery")
  expect conversations(state) == [1, 2, 1, 1, 1, 1, 1]

  split_by_agent(edit state, 3)
  expect conversations(state) == [1, 2, 3, 3, 3, 3, 1]
}

test "a conversation that a correction has nothing to do with keeps its id" {
  var state = laptop_and_printer()
  say(edit state, "bo", "it's beeping too")
  split_by_agent(edit state, 1)
  expect conversations(state) == [3, 2, 2]
}

test "a line that only fitted because of a misplaced one starts its own conversation" {
  var state = laptop_and_printer()
  say(edit state, "dana", "is it plugged in?", reply_to: 1)
  _ = add_line(edit state, Draft {
    ..draft_by(state, "ann", "VPN is down"),
    at: Moment.epoch() + 2h,
  })

  expect conversations(state) == [1, 2, 1, 1]

  move_to(edit state, 3, 2)
  expect conversations(state) == [1, 2, 2, 3]
}

test "no guess takes a conversation away from the line that an agent moved to it" {
  var state = laptop_and_printer()
  say(edit state, "ann", "Outlook is frozen")
  say(edit state, "dana", "@cy can you take this", reply_to: 3)
  say(edit state, "cy", "VPN is down")
  opening = as_opening(edit state)
  state.set_place(LineNumber(5), opening)
  expect conversations(state) == [1, 2, 1, 1, 3]

  // A new guess would put line 5 with line 4, which names its author.
  move_to(edit state, 2, 3)
  expect conversations(state) == [1, 3, 1, 1, 3]
}

fn corrected_lines(state: State) -> List<Int> {
  state.placements.all()
    .keys()
    .filter(number => state.placement(number).basis is :correction)
    .map(number => Int(number))
}

test "a split fixes the line after a chain of replies, and no other if an agent already had" {
  var state = laptop_and_printer()
  for parent in [1, 3] { say(edit state, "cy", "mine too", reply_to: parent) }
  is_placed_reply = each(false, true)
  say(
    edit state,
    "ann",
    "also my badge is cracked",
    reply_to: if is_placed_reply { 4 } else { none },
  )
  say(edit state, "ann", "the badge is new")
  if is_placed_reply { move_to(edit state, 5, 1) }

  split_by_agent(edit state, 1)
  expect conversations(state) == [3, 2, 3, 3, 1, 1] and corrected_lines(state) == [1, 5]
}

test "a split fixes no other line if only replies follow, or if its line isn't the first" {
  var state = laptop_and_printer()
  say(edit state, "cy", "mine too", reply_to: 1)
  for _ in 0..2 { say(edit state, "bo", "it's beeping too") }
  for number in [1, 4] { split_by_agent(edit state, number) }
  expect conversations(state) == [3, 2, 3, 4, 4] and corrected_lines(state) == [1, 4]
}

fn split_by(edit state: State, name: Str, number: Int) -> Bool {
  split_own_line(edit state, LineNumber(number), name)
}

// Line 3 is Ann's second problem, which she has split off into conversation 3.
fn badge_split_off() -> State {
  var state = laptop_and_printer()
  say(edit state, "ann", "also my badge is cracked")
  say(edit state, "cy", "mine too", reply_to: 3)
  say(edit state, "dana", "reception prints badges")
  expect conversations(state) == [1, 2, 1, 1, 1]
  expect split_by(edit state, "ann", 3)
  state
}

test "an author's split takes replies and later guesses along, and no new guess undoes it" {
  var state = badge_split_off()
  expect conversations(state) == [1, 2, 3, 3, 3] and corrected_lines(state) == []
  move_to(edit state, 1, 2)
  expect conversations(state) == [2, 2, 3, 3, 3]
}

test "an author can't part their line from one that an agent has moved to it" {
  var state = badge_split_off()
  move_to(edit state, 1, 3)
  expect split_by(edit state, "ann", 3) fails error.Error { status: 409, .. }
  expect conversations(state) == [3, 2, 3, 3, 3] and corrected_lines(state) == [1, 3]
}

test "a split that was stored without its time is answered by any agent's line after it" {
  var state = badge_split_off()
  expect status.of(state, ConversationId(3)) is :waiting
  state.set_place(LineNumber(3), Place { conversation: ConversationId(3), basis: :own_split })
  expect status.of(state, ConversationId(3)) is :answered
}

fn read_and_resolve(edit state: State, conversation: Int) {
  id = ConversationId(conversation)
  reading.mark_read(edit state, "dana", state.lines_in(id), Moment.epoch())
  resolving.resolve(edit state, id, "dana", is_agent: true)
}

fn closed_lines(state: State) -> List<Int> {
  state.placements.all()
    .keys()
    .filter(number => not state.placement(number).is_open())
    .map(number => Int(number))
}

test "replies and guesses that follow a moved line stay closed, and so does a line that's fixed" {
  var state = laptop_and_printer()
  say(edit state, "ann", "also my badge is cracked")
  say(edit state, "cy", "mine too", reply_to: 3)
  say(edit state, "dana", "reception prints badges")
  for id in [1, 2] { read_and_resolve(edit state, id) }
  move_to(edit state, 3, 2)
  expect conversations(state) == [1, 2, 2, 2, 2] and closed_lines(state) == [1, 2, 4, 5]
}

test "resolving again doesn't change when the earlier lines were closed" {
  var state = laptop_and_printer()
  read_and_resolve(edit state, 1)
  say(edit state, "ann", "Outlook is frozen")
  read_and_resolve(edit state, 1)
  split_by_agent(edit state, 2)
  expect conversations(state) == [1, 4, 3]
}

test "a line that a move opened again is open only to the lines that are posted since" {
  var state = laptop_and_printer()
  read_and_resolve(edit state, 1)
  say(edit state, "ann", "Outlook is frozen")
  split_by_agent(edit state, 1)
  say(edit state, "dana", "does the laptop boot?")
  expect conversations(state) == [4, 2, 3, 4]
}

test "a guess judges whether a conversation is resolved by the lines that it looks at" {
  var state = State()
  say(edit state, "cy", "VPN is down")
  say(edit state, "ann", "my laptop is dead")
  read_and_resolve(edit state, 2)
  move_to(edit state, 1, 2)
  look_back = each(u16(1), 2)
  draft = draft_by(state, "ann", "Outlook is frozen")
  _ = add_line(edit state, draft, Limits { recent_lines: look_back })
  expect conversations(state).last() == if look_back == 1 { 3 } else { 2 }
}

// Someone whose first name others are likely to share, and that name.
fn random_namesake(edit rng: random.Rng) -> (Author, Text) {
  firsts: [Str] = ["Kim", "Zoë", "Mary-Jane"]
  rests: [Str] = [
    "", " Lee", ".Lee", " Park", " Lee Jones", " Kim", " O'Neil", " (IT)", " de la Cruz",
  ]
  first = pick(edit rng, firsts)
  name = first + pick(edit rng, rests)
  (Author { id: name, name, is_agent: rng.below(4) == 0 }, first)
}

test "among namesakes, each line is placed the same if its author gives their name" (seed: u64) {
  var rng = random.new(seed), plain = State(), signed = State()
  texts: [Str] = ["still broken", "is it on?", "LT-4471", "printer toner", "VPN", "@Kim hello"]
  for step in 0..12 {
    (author, first_name) = random_namesake(edit rng)
    names = [author.name, first_name, unicode.upper(author.name)]
    (name, text) = (pick(edit rng, names), pick(edit rng, texts))
    ways = ["Hi, this is {name}. So {text}", "{name} here, {text}", "{text}. Thanks, {name}"]
    draft = Draft { author, at: Moment.from_seconds(100 * step), text }
    number = add_line(edit plain, draft)
    _ = add_line(edit signed, Draft { ..draft, text: pick(edit rng, ways) })
    expect signed.placement(number) == plain.placement(number)
    expect signed.line(number).clues == plain.line(number).clues
    if rng.below(4) == 0 {
      id = conversations(plain)[step]
      read_and_resolve(edit plain, id)
      read_and_resolve(edit signed, id)
    }
  }
}

// Ten problems at once, with no replies. A row is a problem, a second, an author and a text.
const busy_morning: [u8] = embed "busy_morning.txt"

test "a busy morning is untangled" {
  var state = State(), opened = Map<Text, ConversationId>(), misplaced = List<Text>()
  for row in busy_morning.utf8_lossy().lines() {
    [problem, second, name, text] = row.split('|').list() else panic("a row has four parts")
    at = Moment.from_seconds(second.to_int() else panic("a second is a number"))
    number = add_line(edit state, Draft { author: author_named(name), at, text })
    conversation = state.placement(number).conversation
    if opened.get_or_insert(problem, conversation) != conversation { misplaced.push(text) }
  }

  expect Set.of(opened.values()).size == 10

  // This one has no clue but its timing, and its author is in five conversations.
  expect misplaced == ["ordered, should arrive Friday"]
}

// The model regroups the whole channel from its first line, knowing only where agents and authors
// put lines, and which lines were closed as each one was posted. It shares the scoring with the
// real code, and nothing else.
fn model_grouping(
  lines: [Line],
  corrections: Map<Int, Int>,
  closed_at_each_post: [Set<Int>],
  look_back: Int,
) -> List<Int> {
  var placed = List<Earlier>()
  for at, line in lines {
    for other in 0..at {
      placed[other].is_closed = closed_at_each_post[at].has(other + 1)
    }

    recent = placed.last_items(look_back).filter(earlier => line.at <= earlier.line.at + 24h)
    conversation = if corrections.get(at + 1) is some(id) {
      ConversationId(id)
    } else if line.reply_to is some(parent) {
      placed[Int(parent) - 1].conversation
    } else {
      guess.best(line, recent)?.conversation else ConversationId(-at)
    }

    placed.push(Earlier { line, conversation })
  }

  placed.map(earlier => Int(earlier.conversation))
}

// If this line is its conversation's first, finds the earliest one there that wouldn't go along
// with it as a reply.
fn model_left_behind(state: State, corrections: Map<Int, Int>, number: Int) -> Int? {
  ids = conversations(state)
  var leaving = Set.of([number])
  for at, line in state.lines.all().values() {
    other = at + 1
    if other == number or ids[at] != ids[number - 1] { continue }
    if other < number { return none }
    is_answer = line.reply_to is some(parent) and leaving.has(Int(parent))
    if corrections.has(other) or not is_answer { return other }
    leaving.add(other)
  }

  none
}

// Names each conversation by its first line, so that two groupings can be compared.
fn by_first_line(ids: [Int]) -> List<Int?> { ids.map(id => ids.find(id)) }

fn random_draft(edit rng: random.Rng, now: Moment, line_count: Int) -> Draft {
  names: [Str] = ["ann", "bo", "cy", "dana", "raj"]
  texts: [Str] = ["ok", "is it on?", "LT-4471", "printer toner", "VPN", "@ann hello", "Bo, why?"]
  is_reply = line_count > 0 and rng.below(4) == 0
  Draft {
    author: author_named(pick(edit rng, names)),
    at: now,
    text: pick(edit rng, texts),
    reply_to: if is_reply { LineNumber(1 + rng.below(line_count)) } else { none },
  }
}

// The reviews that the background job would take, with the clock at `now`.
fn reviews_due(state: State, now: Moment) -> List<LineNumber> {
  state.reviews.all_by(it => it.due.index).through(now).keys()
}

test "regrouping in batches, among posts, moves and resolving, ends as regrouping everything would" (
  seed: u64,
) {
  var rng = random.new(seed), state = State(), corrections = Map<Int, Int>()
  var now = Moment.from_seconds(1_800_000_000), closed = Set<Int>()
  var closed_at_each_post = List<Set<Int>>()
  limits = Limits { recent_lines: u16(1 + rng.below(6)), batch_lines: 1 + rng.below(4) }
  pauses = [0s, 5s, 5s, 30s, 30s, 2m, 1h, 13h, 0s - 10m]
  for _ in 0..70 {
    before = conversations(state)
    if before.is_empty() or rng.below(3) > 0 {
      now += pick(edit rng, pauses)
      _ = add_line(edit state, random_draft(edit rng, now, before.size), limits)
      closed_at_each_post.push(closed)
    } else if rng.below(4) == 0 {
      number = 1 + rng.below(before.size)
      line = state.line(LineNumber(number))
      is_split = some(
        split_own_line(edit state, LineNumber(number), line.author.id, limits)
      ) catch error.Error { status: 409, .. } {
        none
      }

      if before.find(before[number - 1]) == number - 1 {
        expect is_split == false and conversations(state) == before
      } else if corrections.has(number) or line.reply_to is not none {
        expect is_split is none and conversations(state) == before
      } else {
        corrections[number] = conversations(state)[number - 1]
        _ = closed.swap_remove(number)
        expect is_split == true and not before.has(corrections[number])
      }
    } else {
      number = 1 + rng.below(before.size)
      target = if rng.below(3) > 0 { some(pick(edit rng, before)) } else { none }
      if target is none and model_left_behind(state, corrections, number) is some(behind) {
        corrections[behind] = before[number - 1]
      }

      move_or_split(edit state, number, target, limits)
      corrections[number] = target else conversations(state)[number - 1]
      if target != before[number - 1] { _ = closed.swap_remove(number) }
      if before.find(corrections[number]) is some(first) {
        corrections[first + 1] = target else panic("a split gets a conversation of its own")
      }
    }

    if rng.below(5) == 0 {
      ids = conversations(state)
      resolved = pick(edit rng, ids.last_items(4))
      read_and_resolve(edit state, resolved)
      for at, id in ids {
        if id == resolved { closed.add(at + 1) }
      }
    }

    if rng.below(3) == 0 and rng.choice(reviews_due(state, now)) is some(first) {
      review_batch(edit state, first, limits)
    }

    expect_overrides_hold(state, corrections)
    expect closed_lines(state) == closed.keys().sorted()
  }

  now += pick(edit rng, pauses)
  while rng.choice(reviews_due(state, now)) is some(first) {
    review_batch(edit state, first, limits)
  }

  expect state.reviews.size() == 0
  expected = model_grouping(
    state.lines.all().values(),
    corrections,
    closed_at_each_post,
    limits.recent_lines,
  )
  expect by_first_line(conversations(state)) == by_first_line(expected)
}

test "an open line that its author split off is in the queue just until an agent writes there" (
  seed: u64,
) {
  var rng = random.new(seed), state = State(), line_count_at_split = Map<LineNumber, Int>()
  for second in 0..25 {
    _ = add_line(edit state, random_draft(edit rng, Moment.from_seconds(15 * second), second))
    (ids, number) = (conversations(state), LineNumber(1 + rng.below(second + 1)))
    match rng.below(6) {
      0 => read_and_resolve(edit state, pick(edit rng, ids))
      1 => move_to(edit state, Int(number), pick(edit rng, ids))
      else => if state.placement(number).basis is :guess(_) {
        expect split_by(edit state, state.author(number).id, Int(number))
        line_count_at_split[number] = ids.size
      }
    }

    waiting = queue.page(state, "dana", Filter {}, PageAfter {}).conversations
    for split, line_count in line_count_at_split {
      placement = state.placement(split)
      if placement.basis is :correction or not placement.is_open() { continue }
      is_answered = state.lines_in(placement.conversation)
        .any(other => Int(other) > line_count and state.author(other).is_agent)
      since = waiting.first_where(summary => summary.id == placement.conversation)?.waiting_since
      expect (since == state.line(split).at) == not is_answered
    }
  }
}

test "the lines that are there end up in the same places, with or without resolving" (seed: u64) {
  var rng = random.new(seed), plain = State()
  for second in 0..20 {
    _ = add_line(edit plain, random_draft(edit rng, Moment.from_seconds(15 * second), second))
    if rng.below(4) == 0 { read_and_resolve(edit plain, conversations(plain)[second]) }
  }

  var resolved = copy plain
  for _ in 0..10 {
    ids = conversations(plain)
    read_and_resolve(edit resolved, pick(edit rng, ids))
    number = 1 + rng.below(20)
    target = if rng.below(3) > 0 { some(pick(edit rng, ids)) } else { none }
    move_or_split(edit plain, number, target)
    move_or_split(edit resolved, number, target)
    expect conversations(resolved) == conversations(plain)
  }
}

// Replies and corrections have to hold at every moment, even with reviews waiting.
fn expect_overrides_hold(state: State, corrections: Map<Int, Int>) {
  ids = conversations(state)
  for at, line in state.lines.all().values() {
    if corrections.get(at + 1) is some(id) {
      expect ids[at] == id
    } else if line.reply_to is some(parent) {
      expect ids[at] == ids[Int(parent) - 1]
    }
  }
}
