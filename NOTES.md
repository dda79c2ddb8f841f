# Notes

## Open questions
None.

## Rules that must always hold
1. Every line is in exactly one conversation.
2. What I wrote is stored as I sent it, and is never lost, changed or put out of order.
3. My reply is in the same conversation as the line that it answers, unless an agent moved the reply.
4. A line stays where an agent put it, until an agent moves that line again.
5. A line that I've read never becomes unread, and only I can mark a line as read for me.
6. Soon after a correction or an employee's split, every later guess is what it would be with that
   known.
7. A move or a split leaves the lines before it in their conversations.
8. A new conversation never gets an id that has been used.
9. An agent's split of a conversation's first line leaves it apart from the line that was fixed
   behind, until an agent moves one of the two.
10. Someone who is shut out can't read or change anything in the channel until the admin lets them
    back, even across a restart.
11. A conversation is never resolved while it has a line that wasn't closed by someone who had read
    it, however lines are regrouped.
12. The queue has every waiting conversation exactly once, and no other.
13. Resolving never changes where an existing line is guessed to belong, then or later.
14. An employee can't split off a line that someone else wrote.
15. No guess ever moves a line that its author split off.
16. An open line that its author split off keeps its conversation in the queue until an agent writes
    there after the split, or an agent's correction places it.
17. Neither resolving nor reopening changes whether a line counts as closed for a guess about a line
    that was already posted.
18. My own name, without an @, never mentions anyone else.

## Other rules
- Every member may read the whole channel, and anyone who reaches the service may join, so it belongs
  on the company's network. A name may look like someone else's, as with a Cyrillic letter in it.
- Shutting someone out ends all of their sessions at once (401), and their right password gets 403.
  Their name stays taken, and their lines, corrections and marks of reading stay as they are. Once
  let back, they log in afresh, with the role that they had.
- Shutting out and letting back answer 204, also when repeated. An unknown name gets 404, and the
  caller's own gets 403. An admin may shut out another admin or let them back, but can't dismiss them.
- Resolving answers 200, also when repeated. An unknown id gets 404, a member who may not resolve it
  gets 403, and a caller with an unread line there gets 409, even if that line is closed, in that
  order. It moves no line, fixes no guess and marks nothing as read.
- A closed line stays closed through regrouping. Only the line that's moved or split into another
  conversation becomes open again, and not the replies that go along with it.
- If an older release opened a line again, it kept no record of when the line had been closed. So
  guesses about the lines from that time count it as open.
- A conversation of any length is resolved in one change, and other writes wait for it. That's about
  2 s for 100,000 lines.
- "Earliest" and "oldest" go by the channel's order, even if the clock was set back.
- Taking and clearing an owner answer 204, also when repeated, and an unknown id gets 404. The owner
  goes with the id, and stays through resolving and reopening. A new conversation has none. Owning
  affects no guess, and limits nobody.
- Dismissing or shutting out an agent clears them as the owner of every conversation, for good.
- A filter with any other value gets 400, even an empty one. `/me/conversations` takes no filters.
- A correction beats a reply, since people also reply to the wrong line.
- If someone has two open questions, both conversations get the same points.
- "@here" gets no special treatment, so it's taken for someone's name.
- An employee's split gets 404 for an unknown line, and 403 for someone else's. If the line is already
  the first in its conversation, it gets 200 and changes nothing, whoever placed the line and even
  while guesses are being reconsidered. Otherwise a reply, or a line that an agent placed, gets 409,
  so a second problem that was sent as a reply needs an agent.
- A split is an agent's or an employee's by the caller's role now, whatever it was when they wrote.
  So a line that a dismissed agent splits off waits too, even if they wrote it as an agent.
- An employee's split that was stored without its time, by an older release, is answered by any
  agent's line after it.
- Moving a line to a conversation also fixes that conversation's first line there, as if the agent
  had placed it, so that neither a guess nor its author can part the two. That goes for a first line
  that its author split off too, whose `placed_by` becomes `agent`.
- An agent's split of a conversation's first line fixes the earliest line that doesn't go along as a
  reply, as if the agent had placed it, so the old conversation keeps its id. A split fixes no other
  line.
- Moving a line to the conversation that it's already in confirms it. A correction can be changed,
  but never goes back to being a guess.
- Regrouping can change a line that a client has already fetched, so clients fetch a view afresh.
- A conversation that loses all of its lines is gone: reading it gets 404, and a move to it gets 409.
- Fetching a line doesn't mark it as read. Your own lines count as read, and all others start unread,
  even those from before you joined.
- "Your" conversations are those that you've written in. Being mentioned isn't enough.
- With no other clue, an employee's line stays in their conversation until that has been silent for
  half an hour. So a second problem raised sooner has to be split off, by them or an agent, unless
  the first was resolved.
- A recent speaker can be mentioned by their name or first name. The longest match wins, so "Raj
  Patel" means only him, and "Raj" means every Raj, unless someone is called just that. A name
  may have any number of words, and part of one counts only as the first name. Without an @, names
  are compared by their words, so an emoji or a pair of brackets doesn't tell two apart.
- An @ and a member's whole name mention just that member, unless a longer match names a recent
  speaker. The @ can't come straight after a letter or a digit, and the name can't end inside a word.
  That search passes over those who are shut out. It doesn't take a curly apostrophe for a straight
  one, a no-break space for a space, or "STRAUSS" for "Strauß".
- A recent speaker who is shut out can still be mentioned, until their last line is 200 lines or a
  day old.
- An @ that matches nobody is a one-word name. Who a line mentions is settled when it's posted.
- A name that's a listed common word needs an @. Any other needs none, so "grant access" mentions a
  Grant. Nobody mentions themselves, even with an @.
- Your own name is still yours with spaces for its punctuation, so ann.lee's "Ann Lee" mentions nobody,
  even if an Ann Lee has spoken.
- An asset number looks like `LT-4471`, `lt4471`, `#4471`, `asset 4471`, or five or more digits. So
  `Office-365` is one, and `#4471` is a different one from `LT-4471`.
- A word of under three bytes, such as "PC", is never an uncommon word.
- An emoji parts words as a symbol does, and is no clue, even a keycap with a digit or a #. Accents and
  other marks on letters belong to their words.
- The common words and the question words are English. Only a line's first 32 names, 32 asset numbers
  and 32 uncommon words count.
- A line counts as an agent's if its author was one when they wrote it, and otherwise as an
  employee's. That also decides a conversation's status, and who its only employee is.
- A line has up to 4,000 bytes, and isn't blank. A conversation of 10,000 lines takes no more
  explicit replies.
- A member may post 5,000 lines in any 24 hours, and then gets 429. Only stored lines count, and a
  retry of one still gets its first answer.
- Accounts and lines can't be deleted. Each account can add about 50 MB of memory a day.
