# Untangling the Help Channel

An HTTP chat service that separates one busy help channel into conversations, even when nobody
presses reply. Employees see their own exchange, and agents get an unread count for each. When an
agent moves a misplaced line, or an employee splits off their own second problem, the guesses after
it are made again. Agents work from a queue of the conversations that are waiting, take them on and
resolve them.

## Running it

    stet build
    ADMIN_NAME=dana ADMIN_PASSWORD='a long password' tmp/main

It listens on `HOST` and `PORT` (127.0.0.1:8080), and keeps its data in the folder `DATA` (data/).
The admin is an agent too, and appoints the others. Starting with a new `ADMIN_NAME` adds another
admin, and either can shut the other out. In another shell:

    URL=127.0.0.1:8080
    token() { curl -s $URL/$1 -d "name=$2&password=a+long+password" | sed 's/.*"token":"\([^"]*\)".*/\1/'; }
    ANN=$(token join ann) BO=$(token join bo) DANA=$(token login dana)

    curl --oauth2-bearer $ANN $URL/lines --json '{"text": "my laptop LT-4471 is dead"}'
    curl --oauth2-bearer $BO $URL/lines --json '{"text": "the printer is jammed"}'
    curl --oauth2-bearer $DANA $URL/lines --json '{"text": "is lt4471 plugged in?"}'
    curl --oauth2-bearer $ANN $URL/me/conversation    # lines 1 and 3
    curl --oauth2-bearer $DANA $URL/read --json '{"lines": [1]}'
    curl --oauth2-bearer $DANA $URL/conversations     # Bo's has 1 unread, and Ann's has 0
    curl --oauth2-bearer $DANA $URL/lines/3/move --json '{"conversation": 2}'

The gate leaves out one slow script, which resolves 100,000 lines and times the queue:

    PROGRAM=tmp/main DATA=$(mktemp -d) URL=http://127.0.0.1:8080 stet run slow/resolved.stet

## The API

| Route | Who | What it does |
|-|-|-|
| `POST /join`, `POST /login` | anyone | Takes `name` and `password`, and returns a bearer `token` |
| `POST /logout` | member | Ends the session |
| `POST /lines` | member | Posts `text`, with an optional `reply_to`, which is a line's number |
| `GET /lines` | member | The whole channel's lines |
| `GET /me/conversation` | member | The lines of the conversation that you last wrote in |
| `GET /me/conversations` | member | The conversations that you've written in, with your unread counts |
| `GET /conversations/:id` | member | One conversation's lines |
| `POST /read` | member | Marks `lines`, a list of up to 1,000 numbers, as read |
| `POST /conversations/:id/resolve` | agent, or its only employee | Closes its lines, once you've read them all, and returns its summary |
| `GET /conversations` | agent | Every conversation, with your unread counts |
| `GET /queue` | agent | The waiting conversations, by their earliest waiting line, oldest first |
| `PUT` or `DELETE /conversations/:id/owner` | agent | Makes you its owner, unless another agent is (409), or clears its owner |
| `POST /lines/:number/move` | agent | Moves the line to `conversation` |
| `POST /lines/:number/split` | agent, or the line's author | Moves the line to a new conversation |
| `PUT` or `DELETE /agents/:name` | admin | Appoints or dismisses an agent |
| `PUT` or `DELETE /disabled/:name` | admin | Shuts a member out and ends their sessions, or lets them back |
| `GET /healthz` | anyone | Says whether the service is ready |

Lines and the queue are listed oldest first, and other lists of conversations newest first. A page
has `?limit=` items (50, or up to 200). If it has a `next`, pass that as `?after=` for more lines or
more of the queue, or as `?before=` for more of another list. To make a write safe to retry, send an
`idempotency-key` header.

A conversation's summary has an `owner`, which is an agent's name or null, and a `status`:
- `resolved` if all of its lines are closed, so a new line reopens it.
- `waiting` if an employee's open line has no agent's line after it there, or an open line that's
  placed by its `author` has none there that was posted after the split. `waiting_since` is the
  earliest such line's `at`, and is otherwise null.
- `answered` otherwise.

`GET /conversations` takes `?status=` with one of those. It and `GET /queue` take `?owner=me` or
`?owner=none`. Filters combine, and pages are still full.

A move or a split answers 200 once the channel is regrouped, or 202 if some guesses are still being
reconsidered in the background. The moved line and its replies are in place either way.

An employee's split of a line that's already the first in its conversation answers 200 and changes
nothing. Otherwise, an explicit reply or a line that an agent placed gets 409 `needs_agent`, since
only an agent may move those.

## How it guesses

A line is scored against the conversations in the 200 lines before it, going back a day at most. The
points come from names mentioned, uncommon words, asset numbers, timing, who owes an answer and who
took part. The highest score wins, and if none is high enough, the line starts a conversation. The
points are in one table, at the top of src/guess.stet. Each line says whether it was `placed_by` a
`guess`, a `reply`, an `agent` or its `author`, and a guess lists its `signals`.

Replies and moves may go to a resolved conversation. It gets the same points as any other, but a
guess can choose it only if the line:
- has one of its asset numbers, or
- mentions an employee whose latest line is there, or
- has no uncommon word or asset number, and is by an employee whose latest line is there.

The last is for "still broken", and a guess can't tell that from a late "thanks". So a late "thanks"
reopens the conversation too, and someone has to resolve it again. All of this is judged by the lines
that the guess looks at. Each of those counts as open or closed just as it was when the guessed line
was posted, also when the guess is made again. A conversation counts as resolved if all of its lines
among them were closed.

An @ followed by a member's whole name, as they registered it but in any case of letters, mentions
them whether or not they've spoken, unless they're shut out. A name without an @, a first name alone
and other spellings find only the authors of those recent lines.

Without an @, your own whole name or first name mentions nobody and isn't an uncommon word, so it's
safe to introduce yourself or sign a line. To reach a namesake, use their whole name or an @: Kim Lee
can write "Kim Park" or "@Kim". Someone who is called just "Kim" needs the @.

## What's proved, and what's tested

The proofs take the store's library on trust, and don't rule out a request that panics and gets 500.

**Proved of the stored data, for every route and job,** from an empty channel on. These are also
checked at each change.
- Every line is in exactly one conversation.
- A line is added at the end of the channel, and is never edited, renumbered or removed.
- A reply is in the same conversation as the line that it answers, unless an agent moved the reply.
  No other line is placed as a reply.
- A line that an agent has placed stays there until an agent moves that very line. No guess, post or
  read can move it, and nor can its author's split or a move of another line.
- An employee can split off only a line that they wrote, and only into a new conversation. It stays
  there until an agent moves or splits that very line, so no guess ever moves it. That doesn't cover
  a line that was already its conversation's first. Splitting it changes nothing, so if a guess placed
  it, a new guess can still move it.
- A move or a split fixes its own line against new guesses, and at most one other. For a move, that's
  the first line of the conversation that it goes to. For an agent's split of a first line, it's the
  next line there that isn't placed as a reply.
- A move or a split leaves the lines before it in their conversations.
- A line that's guessed to start a conversation gets an id that has never been used, and the id of a
  conversation that has gone never comes back.
- The record that you've read a line is never removed, and only you can add one.
- A line is closed only by someone who has read it. It stays closed until that very line is moved or
  split into another conversation, which always opens it.
- Only an agent can become a conversation's owner, by their own request, and while it has none.

**Proved in the same way, but not checked as it runs:**
- Every guess is either what the scoring gives with the earlier lines where they are now, or is
  waiting for a review, which makes it again. So once no review is left, every guess is up to date.
  If a release changes the scoring, that doesn't redo the guesses that were already made.
- A guess counts each earlier line as open or closed just as it was when the guessed line was posted,
  however often it has been opened or closed since. So resolving has no effect on guesses about the
  lines that were already posted, even when those guesses are made again.
- A line that's guessed to start a conversation has no earlier line with it.
- A line that its author has just split off is waiting, whichever lines went along. While it's open
  and placed by its author, only an agent's line there that was posted after the split ends that.
- A line that counts as read for you always will, and nobody else's request changes which lines do.

**Proved of the functions that the routes call:**
- A valid line is stored with the author, text and `reply_to` that were given, and touches no other
  line. Within the daily quota, it's refused only if it replies to a missing line or to a
  conversation that's full.
- An agent's move or split is refused only if its line or its conversation is missing. Otherwise the
  line goes where it was sent, and a split gets an id that has never been used.
- After an agent's split, the old conversation lives on without the line, unless only replies were
  with it. If the line was its first, the next one that isn't placed as a reply is always fixed there,
  so the two stay apart until an agent moves one of them.
- An employee's split is accepted just if they wrote the line, and it was placed by a guess or is the
  first in its conversation. If it's refused, or the line is the first, nothing changes. Otherwise the
  line starts a conversation whose id has never been used, so asking again straight away changes
  nothing.
- Guessing again changes a guess only if it's out of date, and each batch of reviews gets further
  along the channel.
- Marking lines as read is refused only if one is missing, and otherwise marks just those.
- Resolving is refused just if the conversation is missing, the caller is neither an agent nor its
  only employee, or they have an unread line there. Otherwise it closes just that conversation's open
  lines. It moves, fixes and marks no line, and changes no guess that's made again.
- A guess chooses a conversation that counts as resolved only for one of the three reasons above.
  Finding the asset numbers, the uncommon words and who is mentioned is only tested.
- Taking a conversation is refused just if it's missing or another agent's, and clearing its owner
  just if it's missing. Neither touches another conversation. Clearing an agent from all of their
  conversations leaves them none, and touches nobody else's.
- A page of lines has just the lines that were asked for, in order, with none skipped. Each shows its
  stored text, `reply_to` and conversation, and `is_read` is true just if you marked it or wrote it.
  Your own conversation is the one that has your latest line.
- A page of conversations has just those that were asked for, newest first, with none skipped or
  repeated. `line_count` and `unread` are exact, and so are the first and last lines, `status`,
  `waiting_since` and `owner`. So a conversation is shown as resolved just if all of its lines are
  closed.
- A page of the queue has just the waiting conversations that were asked for, by their earliest
  waiting line, with none skipped or repeated. Every waiting conversation has one place in it.

Each page is proved right at the moment when it's fetched. If the channel changes between two pages,
a line or a conversation can move to a page that you've already fetched, so fetch the list afresh.

It's also proved that the handlers for posting, moving, splitting, marking as read, resolving and
changing an owner refuse nothing before the store has looked for a retry. The caller's session and
role are checked before that, so a dismissed agent's retry is refused.

**Only tested:**
- That each route passes its caller and its request on to those functions, and sends back their
  answer. Random requests are compared with a plain list, in src/model.tests.
- The clues and the scores, and the `signals` that are shown. In src/busy_morning.txt, 45 of 46 lines
  about ten problems are placed rightly. That sample is made up, and helped to set the points, so
  expect a real channel to do worse.
- That waiting reviews do get finished, even after a crash or a change of the clock, and that the
  result is the same as regrouping the whole channel from its start.
- That someone who is shut out stays out until they're let back. The accounts library enforces that.
- That dismissing or shutting out an agent clears them as an owner, and that two admins can't shut
  each other out at once.
- Which of 404, 403 and 409 a refusal gets, whether a move or a split gets 200 or 202, and that
  resolved conversations don't slow the queue.
- That a retry gets its first answer, and isn't done twice.
- Who may call each route, the daily quota, requests that overlap, crashes and disk faults, and the
  largest requests.
