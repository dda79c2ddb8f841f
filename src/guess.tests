import random
import ./chance { pick }
import ./line { LineText }
import ./samples { line_by }

fn said(conversation: Int, name: Str, second: Int, text: LineText) -> Earlier {
  Earlier { line: line_by(name, second, text), conversation: ConversationId(conversation) }
}

fn chosen(recent: [Earlier], name: Str, second: Int, text: LineText) -> Int? {
  best(line_by(name, second, text), recent).map(guess => Int(guess.conversation))
}

fn three_problems() -> List<Earlier> {
  [
    said(1, "ann", 0, "my laptop LT-4471 won't boot"),
    said(2, "bo", 10, "the printer ignores my laptop"),
    said(3, "cy", 20, "VPN drops on my laptop"),
  ]
}

test "an employee's new problem starts a conversation" {
  expect chosen([], each("ann", "dana"), 0, "hello") is none
  expect chosen(three_problems(), "di", 30, each("Outlook is frozen", "Dana, my printer is dead"))
    is none
}

test "a name, an asset number or an uncommon word finds its conversation" {
  expect chosen(three_problems(), "dana", 30, "Ann, the VPN and the printer can wait") == 1
  expect chosen(three_problems(), each("dana", "di"), 30, "lt4471 has a recall") == 1
  expect chosen(three_problems(), "dana", 30, "printing should be back") == 2
}

test "a word counts for less when several conversations use it" {
  oldest_first = group(three_problems()).reversed()
  expect shares_of_words(line_by("dana", 30, "boot the laptop"), oldest_first) == [133, 33, 33]
}

test "an employee stays in their conversation until it has been silent for half an hour" {
  expect chosen(three_problems(), "ann", 1_800, "it beeps too") == 1
  expect chosen(three_problems(), "ann", 1_801, "it beeps too") is none
  expect chosen(three_problems(), "ann", 9_000, "it still won't boot") == 1
}

test "an answer goes to where its author was asked, even hours later" {
  recent = three_problems()
    + [said(1, "dana", 30, "is the light on?"), said(4, "ann", 0, "and my badge is lost")]
  expect chosen(recent, "ann", 9_000, "no") == 1
}

test "an agent's answer goes to the employee who asked them" {
  recent = three_problems() + [
    said(1, "dana", 30, "hold the button"),
    said(2, "dana", 40, "add it again"),
    said(1, "ann", 70, "for how long?"),
    said(2, "bo", 75, "ok"),
  ]
  expect chosen(recent, "dana", 80, "ten seconds") == 1
}

test "a question is put to those it names, or else to the previous speaker, until they answer" {
  (ann, bo) = (line_by("ann", 0, "it's dead"), line_by("bo", 0, "mine too"))
  (plain, named) = (line_by("dana", 0, "since when?"), line_by("dana", 0, "Ann, since when?"))
  expect owes_answer(bo.author, [plain, bo, ann]) and not owes_answer(ann.author, [plain, bo, ann])
  expect owes_answer(ann.author, [named, bo, ann]) and not owes_answer(bo.author, [named, bo, ann])
  expect not owes_answer(ann.author, [ann, named]) and not owes_answer(ann.author, [plain])
}

test "giving your own name mentions nobody" {
  expect chosen(three_problems(), "ann", 9_000, "Outlook is frozen. Thanks, Ann") is none

  recent = three_problems() + [said(1, "dana", 30, "Dana here, is the light on?")]
  expect chosen(recent, "ann", 9_000, "no") == 1
}

test "nobody mentions themselves with an @ either, though their name is then among the clues" {
  expect line_by("ann", 0, "@ann").clues.names == ["ann"]
  expect chosen(three_problems(), "ann", 9_000, "Outlook is frozen @ann") is none

  recent = three_problems() + [said(1, "dana", 30, "@dana here, is the light on?")]
  expect chosen(recent, "ann", 9_000, "no") == 1
}

test "every guess is the same if people sign their lines" (seed: u64) {
  names: [Str] = ["ann", "bo", "cy", "dana", "raj"]
  texts: [Str] = ["ok", "is it on?", "LT-4471", "printer toner", "@ann hello", "Dana, why?"]
  var rng = random.new(seed), plain = List<Earlier>(), signed = List<Earlier>(), second = 0
  for _ in 0..20 {
    (name, text) = (pick(edit rng, names), pick(edit rng, texts))
    conversation = rng.below(4)
    second += rng.below(1_000)
    plain_line = said(conversation, name, second, text)
    signed_line = said(conversation, name, second, "{text} ({name})")
    expect best(signed_line.line, signed) == best(plain_line.line, plain)
    plain.push(plain_line)
    signed.push(signed_line)
  }
}

test "someone who was called into a conversation joins it" {
  recent = three_problems() + [said(2, "dana", 30, "@di owns that one")]
  expect chosen(recent, "di", 600, "on my way") == 2
}

test "an agent's quick second line follows their first, and a later one takes a waiting problem" {
  recent = three_problems() + [said(1, "dana", 30, "hold the button")]
  expect chosen(recent, "dana", 40, "ten seconds is enough") == 1
  expect chosen(recent, "dana", 60, "let me see") == 3
}

test "a tie goes to the latest conversation, even if the clock was set back" {
  expect chosen(three_problems(), "dana", each(30, -9_000), "let me see") == 3
}

fn closed(lines: [Earlier]) -> List<Earlier> {
  lines.map(line => Earlier { ..line, is_closed: true })
}

fn resolved_laptop() -> List<Earlier> {
  closed([said(1, "ann", 0, "my laptop LT-4471 is dead"), said(1, "dana", 1, "is it plugged in?")])
}

test "a resolved conversation takes only a line that points back to it" {
  recent = resolved_laptop()
  expect chosen(recent, each("ann", "bo", "dana"), 2, "lt4471 won't start") == 1
  expect chosen(recent, each("bo", "dana"), 2, "@ann keep the charger") == 1
  expect chosen(recent, "ann", 2, "still broken") == 1
}

test "no points take any other line to a resolved conversation" {
  (name, text) = each(
    ("ann", "the printer is jammed"),
    ("ann", "my laptop is dead again"),
    ("ann", "and LT-9000 too"),
    ("ann", "@dana the printer is jammed"),
    ("ann", "the printer is jammed. Thanks, Ann"),
    ("dana", "which model?"),
    ("dana", "ok"),
    ("raj", "@dana ok"),
  )
  line: LineText = text
  expect chosen(resolved_laptop(), name, 2, line) is none
  expect chosen(resolved_laptop() + [said(1, "cy", 1, "ok")], name, 2, line) == 1
}

test "an employee leads back to a resolved conversation only while their latest line is there" {
  recent = resolved_laptop() + [said(2, "ann", -9_000, "the printer is jammed")]
  expect chosen(recent, "dana", 2, "@ann is the laptop plugged in?") == 2
  expect chosen(recent, "ann", 2, "still broken") is none
}

test "a reason to reopen a conversation adds no points" {
  recent = closed([said(1, "ann", 0, "my laptop is dead")])
  expect chosen(recent, "ann", 1_801, "still broken") is none
}

test "a resolved conversation still takes its share of a word's points" {
  recent = three_problems()
  line = line_by("dana", 30, "restart the laptop")
  expect best(line, closed(recent[..2]) + recent[2..]) == best(line, recent)
}
