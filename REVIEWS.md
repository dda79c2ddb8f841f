# Reviews
The second review's three bugs and its first gap, and the first review's gaps 1 and 2, have since been
fixed. The owner settled the other gaps as the program answers them.

## 2027-01-08, of 1b8c0ea
**No bug found.** All of this was tried over HTTP, against the built server.

- About 2,500 random posts, splits, moves and resolves, on channels of up to 3,000 lines and with
  kills during regrouping. After each, the replies, fixed lines, ids, marks of reading, statuses and
  queue were checked against the rules in NOTES.md.
- Twelve employees' splits among 6,000 lines, both overlapping and one at a time. They ended in the
  same groups, and every conversation that kept its lines kept its id.
- Two presses, a reply, a resolve and two agents taking the conversation, all at once.
- Strangers, too low a role, reused keys, retries after a restart or a dismissal, and a second admin.
- Odd text, names, numbers and filters. With the heaviest lines, a move took at most 0.25 s.
- One conversation of 150,000 lines. Lists took up to 0.7 s, and resolving it took 2 s.
- A second server on the same data, which is refused, and a data file cut short. That's refused after
  a clean stop. After a kill, the store logs that it dropped a torn end, and starts with what's left.

### For the owner to decide
Each of these follows the written rules, but could hurt a user. The worst is first, and dana is an
agent.

1. **A split doesn't always put the second problem in the queue.** ann writes "my laptop is dead" and
   "separately, my badge expired". dana writes "hold the power button for ten seconds", reads it all
   and resolves. ann splits line 2, and gets 200. But dana's line is guessed along with it, so the
   badge is `answered`, the laptop is `resolved` and the queue is empty. Nobody has answered about
   the badge, which is what the ticket set out to mend. Without the resolve, the laptop waits in its
   place. Should a line that its author split off wait until an agent writes after the split?
2. **Splitting an old line can swallow a newer problem, and drop its owner.** After the ticket's three
   lines are resolved, ann writes "the printer is jammed". That's conversation 2, and dana takes it
   and writes "ann, which printer?". Then ann splits line 3. The printer's lines join the badge in
   conversation 3, which is `answered` and has no owner, and conversation 2 gets 404. NOTES.md names
   the first half of this. Should a guess ever empty a conversation that has an owner?
3. **A split that answers 200 may fix nothing.** As in 2, but ann first splits the printer's line. It's
   already a first line, so it stays a guess, and her split of line 3 still draws it away. The ticket
   asks for that 200, but also says that no guess ever moves a line that its author split off.
4. **A second problem that was sent as a reply still needs an agent.** ann replies to dana with "yes.
   also my vpn is down", and her split gets 409. So does her split of a line that an agent only fixed
   as the first of a move's target. These are the open questions in NOTES.md.
5. **A late "thanks" puts a resolved conversation back in the queue,** as README.md says.
6. **Anyone who reaches the service can join, read everything and take a confusing name.** "dаna",
   with a Cyrillic а, is accepted beside "dana". Once a "Raj" has joined, "@Raj try a restart" no
   longer finds Raj Patel, even if that Raj has never spoken. It went to bo's printer, and took bo out
   of the queue.
7. **One employee can upset the guesses for everyone.** After 200 lines from bo, ann's "yes it is"
   started a new conversation, seconds after dana had asked her. And two splits near the start of the
   150,000 lines regrouped for 28 s, though other writes took at most 25 ms. Only the daily quota of
   lines limits either.
8. **A product's name can pass for an asset number.** ann's "Office-365 wants a licence" and bo's
   "cannot print from office-365" share a conversation, and one place in the queue.
9. **Paging through a list that's changing can miss a conversation.** One that gets a new line, or is
   split off, can land on a page that has already been fetched. It's there on a fresh fetch.

## 2027-01-08, of 0ffdb6f
**Three bugs found,** all in reading a line's text. This review looked where the last one didn't, over
HTTP against the built server. It tried:

- Ordinary lines against each rule on names, asset numbers and words, with namesakes, signatures,
  emoji and other alphabets. And 10,000 random lines of odd names and marks, with no panic.
- Data from three earlier builds (a6de386, 2fbe3f8 and 1a09da1), after a stop and after a kill. Lines,
  marks of reading, sessions and retries were kept. After an employee's split, an older build refuses
  the data and leaves it unharmed.
- Appointing, dismissing and shutting out members with each ASCII punctuation mark in their name.
- 135,000 lines from 72 members, with 1,000 splits. Lists took up to 0.2 s, and a restart 0.6 s.
- Data behind a link, logging out of one of two sessions, and an `ADMIN_NAME` that a member has taken.

### Bugs
The worst is first. Each case starts on an empty channel, lines are under a second apart, and dana is
an agent.

1. **Giving your own name puts your problem in a namesake's conversation.**
   - Input: Kim Park writes "my mouse is broken". Kim Lee writes "Hi, this is Kim Lee. My badge
     expired". dana writes "@Kim Park try a new battery".
   - Right: line 2 starts conversation 2, which waits in the queue, since NOTES.md says "Your own name
     isn't a mention". That's what happens with "Hi. My badge expired", or if Kim Lee has just written
     another line.
   - Seen: line 2 joins conversation 1, with the signal `names_employee`. After dana's line that's
     `answered` and the queue is empty, though nobody has answered Kim Lee. Her own view shows Kim
     Park's exchange.
   - It also happens if Kim Park's conversation was resolved, which reopens it, and when a member called
     just "Kim" writes "my badge expired. Thanks, Kim". An agent's first line does it too: after Raj
     Kumar's mouse and bo's printer, Raj Patel's "Raj Patel here. Which printer?" goes to the mouse.
2. **Some everyday emoji count as an uncommon word, and hide an @ or an asset number after them.**
   These are the ones that end in U+FE0F, such as ☹️, ❤️, ⚠️, ✔️ and ➡️. Each case goes right with 😞,
   ✅ or 👉 in their place.
   - Input: ann writes "my laptop is dead", and dana "is it plugged in?". dana reads and resolves it.
     ann writes "still broken ☹️". Right: it reopens conversation 1, since README.md says so of a line
     with no uncommon word or asset number. Seen: it starts conversation 2, and 1 stays `resolved`.
   - Input: ann writes "my laptop is dead", bo "the printer is jammed", and dana "➡️@ann try a
     restart". Right: it goes to ann, since NOTES.md rules out only an @ after a letter or a digit.
     Seen: it goes to bo, who leaves the queue unanswered, and ann's view doesn't have it. So does
     "⚠️LT-4471 is being replaced", after ann's "LT-4471 is dead".
   - Input: ann writes "my laptop is dead ☹️", bo "the printer is jammed", and dana "try it now ✔️".
     Right: it goes to bo, the latest, since it shares no word with either. Seen: it goes to ann, with
     the signal `words`.
3. **A whole name of five words also mentions someone who shares the first four.** This one is rare.
   - Input: Maria de la Cruz Lopez writes "my mouse is broken", Maria de la Cruz Garcia "my badge
     expired", and dana "Maria de la Cruz Lopez, try again".
   - Right: it goes to Lopez, since NOTES.md says that the longest match wins and means only that
     person. It does with an @, or if both names leave out "de la".
   - Seen: it goes to Garcia, who leaves the queue unanswered.

### For the owner to decide
These follow the written rules, or fall between them. The worst is first.

1. **Signing with a first name mentions everyone else who has it.** Kim Lee has written lately, and her
   conversation is resolved. Her "vpn is down. Thanks, Kim" joins Kim Park's mouse. NOTES.md says both
   that "Kim" means every Kim, and that your own name isn't a mention. Which should win?
2. **An everyday word can be taken for a name.** Grant Hill writes about his mouse, and bo "I need the
   finance drive". dana's "I will grant access to the finance drive" goes to Grant, and takes him out
   of the queue. "Grant" isn't among the listed common words, so it needs no @.
3. **A word of two letters is never a subject.** After ann's printer is resolved, her "my PC is broken"
   reopens it, as "still broken" would. Neither README.md nor NOTES.md gives that limit.
4. **A name has to be typed just as it was registered, if its member hasn't spoken.** "@Sean O’Brien",
   with a phone's curly apostrophe, misses Sean O'Brien and goes to Sean Park. A no-break space in
   "@Kim Lee" misses too, and so do the capitals "STRAUSS" for Strauß and "IŞIK" for Işık.
5. **`#4471` doesn't find `LT-4471`.** NOTES.md lists both as asset numbers, but they're different
   ones. dana's "is #4471 plugged in?" went to bo's printer, and not to ann's "LT-4471 is dead".
