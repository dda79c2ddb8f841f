// Who a line mentions.

import random
import unicode
import server/scenarios { TestClient, wait }
import ../chance { pick }
import ./shown { grouping_of, has_signal, ids_in, line_numbers }
import ./steps { log_in, new_agent, reply_to, say, sign_up, with_server }

with scenarios

// Kim Park has written line 1 and Bo line 2, but Kim Lee hasn't spoken.
fn two_kims() -> (TestClient, TestClient, TestClient) {
  (kim_lee, bo, dana) = (sign_up("Kim Lee"), sign_up("bo"), new_agent("dana"))
  _ = say(sign_up("Kim Park"), "my mouse is broken")
  _ = say(bo, "I need the finance drive")
  (kim_lee, bo, dana)
}

// Names that overlap, in the shapes that sign-up allows.
fn random_names(edit rng: random.Rng) -> List<Text> {
  firsts: [Str] = ["Kim", "Zoë", "Will", "K.", "(IT)", "@Kim", "🙂"]
  rests: [Str] = [
    "", " Lee", ".Lee", ", Lee", " Leeds", " Lee-Wu", " Lee Jones", " O'Neil", " (HR)",
    "@example.com", " de la Cruz", " de la Cruz Díaz",
  ]
  first = pick(edit rng, firsts)
  Set.of(List.filled_by(5, _ => first + pick(edit rng, rests))).keys()
}

test "an @ and a whole name call in a member who hasn't spoken" {
  name = each("Kim Lee", "kim lee")
  with_server(() => {
    (kim_lee, bo, dana) = two_kims()
    _ = say(dana, "@{name} can you approve the finance drive?")
    _ = say(kim_lee, "approved")
    expect grouping_of(bo) == [1, 2, 2, 2]
    expect line_numbers(bo.get("/me/conversation")) == [2, 3, 4]
  })
}

test "a first name, or a name with no @, finds only a recent speaker" {
  name = each("@Kim", "Kim Lee")
  with_server(() => {
    (_, bo, dana) = two_kims()
    asked = say(dana, "{name} is it plugged in?")
    expect grouping_of(bo) == [1, 2, 1] and asked.contains("names_employee")
  })
}

test "an @ passes over a member who is shut out, until they're let back" {
  is_let_back = each(false, true)
  with_server(() => {
    (boss, ann, cy, _) = (log_in("boss"), sign_up("ann"), sign_up("cy"), sign_up("cy can"))
    expect boss.put("/disabled/cy%20can", "").status() == 204
    if is_let_back { expect boss.delete("/disabled/cy%20can").status() == 204 }
    for text in ["my laptop is dead", "@cy can you look?"] { _ = say(ann, text) }
    _ = say(cy, "yes")
    expect grouping_of(ann) == [1, 1, if is_let_back { 2 } else { 1 }]
  })
}

test "an @ and a whole name call in just that member, whoever has spoken" (seed: u64) {
  set_time_limit(120s)
  with_server(() => {
    var rng = random.new(seed)
    names = random_names(edit rng)
    (people, bo) = (names.map(name => sign_up(name)), sign_up("bo"))
    _ = say(bo, "I need the finance drive")
    for person in people {
      if rng.below(2) == 0 { _ = say(person, "hello") }
    }

    called = pick(edit rng, names)
    cases = [called, unicode.lower(called), unicode.upper(called)]
    endings: [Str] = ["", " please", ", please", ".", "...please", "'s turn", ")"]
    text = "ok @{pick(edit rng, cases)}{pick(edit rng, endings)}"
    _ = reply_to(bo, 1, text)

    // By now, only the mention can lead anyone to Bo's conversation.
    wait(2h)
    for at, person in people {
      expect (say(person, "done").int_at("conversation") == 1) == (names[at] == called)
    }
  })
}

test "giving your own name doesn't put your problem in a namesake's conversation" {
  (name, text) = each(
    ("Kim Lee", "Hi, this is Kim Lee. My badge expired"),
    ("Kim Lee", "vpn is down. Thanks, Kim"),
    ("Kim", "vpn is down. Thanks, Kim"),
  )
  with_server(() => {
    (park, kim, dana) = (sign_up("Kim Park"), sign_up(name), new_agent("dana"))
    _ = say(park, "my mouse is broken")
    _ = say(kim, text)
    _ = say(dana, "@Kim Park try a new battery")
    expect grouping_of(dana) == [1, 2, 1] and ids_in(dana, "/queue") == [2]
  })
}

test "a namesake is reached by their whole name or an @" {
  text = each("same here, Kim Park", "@Kim same here")
  with_server(() => {
    _ = say(sign_up("Kim Park"), "my mouse is broken")
    expect say(sign_up("Kim Lee"), text).int_at("conversation") == 1
  })
}

test "an agent who gives their own name doesn't answer a namesake" {
  with_server(() => {
    raj = sign_up("Raj Patel")
    expect log_in("boss").put("/agents/Raj%20Patel", "").status() == 204
    _ = say(sign_up("Raj Kumar"), "my mouse is broken")
    _ = say(sign_up("bo"), "the printer is jammed")
    _ = say(raj, "Raj Patel here. Which printer?")
    expect grouping_of(raj) == [1, 2, 2] and ids_in(raj, "/queue") == [1]
  })
}

test "a long whole name doesn't find someone whose name starts the same way" {
  with_server(() => {
    dana = new_agent("dana")
    _ = say(sign_up("Maria de la Cruz Lopez"), "my mouse is broken")
    _ = say(sign_up("Maria de la Cruz Garcia"), "my badge expired")
    _ = say(dana, "Maria de la Cruz Lopez, try again")
    expect grouping_of(dana) == [1, 2, 1] and ids_in(dana, "/queue") == [2]
  })
}

test "the start of two long names mentions both, and the line's other clues decide" {
  (text, conversation) =
    each(("Maria de la Cruz, try again", 2), ("Maria de la Cruz, try another mouse", 1))
  with_server(() => {
    _ = say(sign_up("Maria de la Cruz Lopez"), "my mouse is broken")
    _ = say(sign_up("Maria de la Cruz Garcia"), "my badge expired")
    _ = say(sign_up("bo"), "the printer is jammed")
    reply = say(new_agent("dana"), text)
    expect reply.int_at("conversation") == conversation and has_signal(reply, "names_employee")
  })
}

test "a recent speaker who is shut out can still be mentioned" {
  with_server(() => {
    _ = say(sign_up("ann"), "my laptop is dead")
    _ = say(sign_up("bo"), "the printer is jammed")
    expect log_in("boss").put("/disabled/ann", "").status() == 204
    reply = say(new_agent("dana"), "@ann try a restart")
    expect reply.int_at("conversation") == 1 and has_signal(reply, "names_employee")
  })
}

test "an @ and a first name miss a speaker if a silent member is called just that" {
  has_raj = each(false, true)
  with_server(() => {
    if has_raj { _ = sign_up("Raj") }
    _ = say(sign_up("Raj Patel"), "my mouse is broken")
    _ = say(sign_up("bo"), "the printer is jammed")
    reply = say(new_agent("dana"), "@Raj try a restart")
    expect reply.int_at("conversation") == if has_raj { 2 } else { 1 }
    expect has_signal(reply, "names_employee") == not has_raj
  })
}

test "an everyday word mentions a speaker who has it as their name" {
  with_server(() => {
    _ = say(sign_up("Grant Hill"), "my mouse is broken")
    _ = say(sign_up("bo"), "I need the finance drive")
    reply = say(new_agent("dana"), "I will grant access to the finance drive")
    expect reply.int_at("conversation") == 1
  })
}

test "punctuation between two words doesn't keep them from being a name" {
  with_server(() => {
    _ = say(sign_up("Will Kim"), "my mouse is broken")
    reply = say(sign_up("Kim Lee"), "if you will. Kim Lee")
    expect reply.int_at("conversation") == 1 and has_signal(reply, "names_employee")
  })
}
