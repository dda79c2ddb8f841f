# Reviews

## 2027-01-08, of 1b8c0ea
**No bug found.** All of this was tried over HTTP, against the built server.

- About 2,500 random posts, splits, moves and resolves, on channels of up to 3,000 lines and with
  kills during regrouping. After each, the replies, fixed lines, ids, marks of reading, statuses and
  queue were checked against the rules in NOTES.md.
- Twelve employees' splits among 6,000 lines, both overlapping and one at a time. They ended in the
  same groups, and every conversation that kept its lines kept its id.
- Two presses, a reply, a resolve and two agents taking the conversation, all at once.
- Strangers, too low a role, reused keys, retries after a restart or a dismissal, and a second admin.
- Odd text, names, numbers and filters. With the heaviest lines, a move took at most 0.25 s.
- One conversation of 150,000 lines. Lists took up to 0.7 s, and resolving it took 2 s.
- A second server on the same data, which is refused, and a data file cut short. That's refused after
  a clean stop. After a kill, the store logs that it dropped a torn end, and starts with what's left.

### For the owner to decide
Each of these follows the written rules, but could hurt a user. The worst is first, and dana is an
agent.

1. **A split doesn't always put the second problem in the queue.** ann writes "my laptop is dead" and
   "separately, my badge expired". dana writes "hold the power button for ten seconds", reads it all
   and resolves. ann splits line 2, and gets 200. But dana's line is guessed along with it, so the
   badge is `answered`, the laptop is `resolved` and the queue is empty. Nobody has answered about
   the badge, which is what the ticket set out to mend. Without the resolve, the laptop waits in its
   place. Should a line that its author split off wait until an agent writes after the split?
2. **Splitting an old line can swallow a newer problem, and drop its owner.** After the ticket's three
   lines are resolved, ann writes "the printer is jammed". That's conversation 2, and dana takes it
   and writes "ann, which printer?". Then ann splits line 3. The printer's lines join the badge in
   conversation 3, which is `answered` and has no owner, and conversation 2 gets 404. NOTES.md names
   the first half of this. Should a guess ever empty a conversation that has an owner?
3. **A split that answers 200 may fix nothing.** As in 2, but ann first splits the printer's line. It's
   already a first line, so it stays a guess, and her split of line 3 still draws it away. The ticket
   asks for that 200, but also says that no guess ever moves a line that its author split off.
4. **A second problem that was sent as a reply still needs an agent.** ann replies to dana with "yes.
   also my vpn is down", and her split gets 409. So does her split of a line that an agent only fixed
   as the first of a move's target. These are the open questions in NOTES.md.
5. **A late "thanks" puts a resolved conversation back in the queue,** as README.md says.
6. **Anyone who reaches the service can join, read everything and take a confusing name.** "dаna",
   with a Cyrillic а, is accepted beside "dana". Once a "Raj" has joined, "@Raj try a restart" no
   longer finds Raj Patel, even if that Raj has never spoken. It went to bo's printer, and took bo out
   of the queue.
7. **One employee can upset the guesses for everyone.** After 200 lines from bo, ann's "yes it is"
   started a new conversation, seconds after dana had asked her. And two splits near the start of the
   150,000 lines regrouped for 28 s, though other writes took at most 25 ms. Only the daily quota of
   lines limits either.
8. **A product's name can pass for an asset number.** ann's "Office-365 wants a licence" and bo's
   "cannot print from office-365" share a conversation, and one place in the queue.
9. **Paging through a list that's changing can miss a conversation.** One that gets a new line, or is
   split off, can land on a page that has already been fetched. It's there on a fresh fetch.
