# Notes

## Open questions
None.

## Rules that must always hold
1. Every line is in exactly one conversation, and a new conversation never gets an id that has been
   used.
2. What I wrote is stored as I sent it, and is never lost, changed or put out of order.
3. My reply is in the same conversation as the line that it answers, unless an agent moved the reply.
4. A line stays where an agent put it, until an agent moves that line again. After an agent's split of
   a conversation's first line, so does the line that was fixed behind, which keeps the two apart.
5. A line that I've read never becomes unread, and only I can mark a line as read for me.
6. A move or a split leaves the lines before it in their conversations. Soon afterwards, every later
   guess is what it would be with that move or split known.
7. An employee can't split off a line that someone else wrote. No guess ever moves a line that its
   author split off. While that line is open, it keeps its conversation in the queue until an agent
   writes there after the split, or an agent's correction places it.
8. A conversation is never resolved while it has a line that wasn't closed by someone who had read
   it, however lines are regrouped.
9. Neither resolving nor reopening changes whether a line counts as closed for a guess about a line
   that was already posted. So resolving never changes where an existing line is guessed to belong,
   then or later.
10. The queue has every waiting conversation exactly once, and no other.
11. Someone who is shut out can't read or change anything in the channel until the admin lets them
    back, even across a restart.
12. My own name, without an @, never mentions anyone else.

## Other rules

### Members
- Shutting someone out ends all of their sessions at once (401), and their right password gets 403.
  Their name stays taken, and their lines, corrections and marks of reading stay. Once let back, they
  log in afresh, with the role that they had.
- Shutting out and letting back answer 204, also when repeated. An unknown name gets 404, and the
  caller's own gets 403. An admin may shut out another admin or let them back, but can't dismiss them.
- The caller's session and role are checked even on a retry, so a dismissed agent's is refused.
- A line counts as an agent's if its author was one when they wrote it, and otherwise as an
  employee's. That decides a conversation's status, and who its only employee is. But a split goes by
  the caller's role now, so a line that a dismissed agent splits off waits like any employee's.

### Posting and reading
- A line can't be blank. Only stored lines count toward the daily quota, and a retry of one still gets
  its first answer.
- Fetching a line doesn't mark it as read. Your own lines count as read, and all others start unread,
  even those from before you joined.
- "Earliest" and "oldest" go by the channel's order, even if the clock was set back.
- A filter with an unknown value gets 400, even an empty one.

### Moves and splits
- An agent's move or split is a correction. It beats a reply, since people also reply to the wrong
  line. Moving a line to the conversation that it's already in confirms it. A correction can be
  changed, but never goes back to being a guess.
- An agent's move or split fixes at most one other line where it is, as if the agent had placed it.
  A move fixes its target's first line, even one that its author split off, so that neither a guess
  nor its author can part the two. A split of a first line fixes the earliest line that doesn't go
  along as a reply, so the old conversation keeps its id.
- An employee's split gets 404 for an unknown line, and 403 for someone else's. If the line is already
  the first in its conversation, the 200 comes whoever placed it, and even while guesses are being
  reconsidered. That changes nothing, so if a guess placed the line, a new guess can still move it.
- A conversation that loses all of its lines is gone: reading it gets 404, and a move to it gets 409.

### Resolving and owners
- Resolving answers 200, also when repeated. An unknown id gets 404, a member who may not resolve it
  gets 403, and a caller with an unread line there gets 409, even if that line is closed, in that
  order. It moves no line, fixes no guess and marks nothing as read.
- A closed line stays closed through regrouping. Only the line that's moved or split into another
  conversation becomes open again, and not the replies that go along with it.
- Taking and clearing an owner answer 204, also when repeated, and an unknown id gets 404. The owner
  goes with the id, and stays through resolving and reopening. A new conversation has none. Owning
  affects no guess, and limits nobody.
- Dismissing or shutting out an agent clears them as the owner of every conversation, for good.

### Names
- Who a line mentions is settled when it's posted, and the longest match wins. "Raj Patel" means only
  him, and "Raj" means every recent Raj, unless one is called just that. A name may have any number of
  words, and part of one counts only as the first name.
- An @ and a member's whole name mention just that member, unless a longer match names a recent
  speaker. The @ can't come straight after a letter or a digit, and the name can't end inside a word.
  An @ that matches nobody, even "@here", is a name of one word.
- Someone who is shut out can still be mentioned as a recent speaker, until their last line is 200
  lines or a day old.
- Without an @, an emoji or a pair of brackets doesn't tell two names apart.
- Nobody mentions themselves, even with an @. Your own name is still yours with spaces for its
  punctuation, so ann.lee's "Ann Lee" mentions nobody, even if an Ann Lee has spoken.

### Other clues
- An asset number looks like `LT-4471`, `lt4471`, `#4471`, `asset 4471`, or five or more digits.
- An emoji parts words as a symbol does, and is no clue, even a keycap with a digit or a #. Accents and
  other marks on letters belong to their words.
- If someone has two open questions, both conversations get the same points.

### Older data
- What an older release didn't record is taken as follows. An employee's split with no time is
  answered by any agent's line after it. A line that was closed and opened again counts as open, to
  guesses about the lines from that time.
