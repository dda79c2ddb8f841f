# Untangling the Help Channel

In a company's help channel, ten problems are discussed at once and nobody presses reply. This HTTP
service sorts the channel's lines into conversations by guessing where each one belongs. Employees
see their own exchange. Agents, who answer them, get an unread count for each conversation and a queue
of those that are waiting. When a guess is wrong, an agent moves the line, or its author splits it off
into a new conversation, and the guesses after it are made again.

## Running it

Build the service and start it. The admin that you name here is an agent too, and appoints the others.

    stet build
    ADMIN_NAME=dana ADMIN_PASSWORD='a long password' tmp/main

It listens on `HOST` and `PORT` (127.0.0.1:8080), and keeps its data in the folder `DATA` (data/).
Starting it with a new `ADMIN_NAME` adds another admin.

## A problem from start to finish

Run this in bash, in another window, while the channel is still empty. Each answer is shown below its command,
with `…` for the parts that are left out. First Ann and Bo join, and Dana logs in.

    URL=127.0.0.1:8080
    token() { curl -s $URL/$1 -d "name=$2&password=a+long+password" | sed 's/.*"token":"\([^"]*\)".*/\1/'; }
    call() { curl -s -w '\n' --oauth2-bearer "$1" "$URL$2" "${@:3}"; }
    ANN=$(token join ann) BO=$(token join bo) DANA=$(token login dana)

Ann and Bo each post a problem, and each starts a conversation.

    call $ANN /lines --json '{"text": "my laptop LT-4471 is dead"}'
    # {"number":1,"author":"ann",…,"conversation":1,"placed_by":"guess","signals":[],"is_read":true}
    call $BO /lines --json '{"text": "the printer is jammed"}'
    # {"number":2,"author":"bo",…,"conversation":2,"placed_by":"guess","signals":[],"is_read":true}

Both are in Dana's queue, and Ann has waited longest.

    call $DANA /queue
    # {"conversations":[{"id":1,"status":"waiting",…,"unread":1,…},{"id":2,"status":"waiting",…}]}

Dana takes on Ann's conversation, which gets an empty answer, and writes to her without pressing reply.
The asset number leads that line to Ann, and Ann's answer follows it.

    call $DANA /conversations/1/owner -X PUT
    call $DANA /lines --json '{"text": "is lt4471 plugged in?"}'
    # {"number":3,…,"conversation":1,"placed_by":"guess","signals":["asset","unanswered","timing"],…}
    call $ANN /lines --json '{"text": "that was it, thanks"}'
    # {"number":4,…,"conversation":1,"placed_by":"guess","signals":["was_asked",…],…}

Ann sees her own exchange, without Bo's line.

    call $ANN /me/conversation
    # {"lines":[{"number":1,…},{"number":3,…},{"number":4,…}]}

Dana marks Ann's lines as read, which also gets an empty answer. Now she can resolve the conversation,
and only Bo is left in the queue.

    call $DANA /read --json '{"lines": [1, 4]}'
    call $DANA /conversations/1/resolve -X POST
    # {"id":1,"status":"resolved","waiting_since":null,"owner":"dana","line_count":3,"unread":0,…}
    call $DANA /queue
    # {"conversations":[{"id":2,"status":"waiting",…}]}

## The API

| Route | Who | What it does |
|-|-|-|
| `POST /join`, `POST /login` | anyone | Takes `name` and `password`, and returns a bearer `token` |
| `POST /logout` | member | Ends the session |
| `POST /lines` | member | Posts `text`, with an optional `reply_to`, which is a line's number |
| `GET /lines` | member | The whole channel's lines |
| `GET /me/conversation` | member | The lines of the conversation that you last wrote in |
| `GET /me/conversations` | member | The conversations that you've written in, with your unread counts |
| `GET /conversations/:id` | member | One conversation's lines |
| `POST /read` | member | Marks `lines`, a list of up to 1,000 numbers, as read |
| `POST /conversations/:id/resolve` | agent, or its only employee | Resolves it, once you've read all of its lines, and returns its summary |
| `GET /conversations` | agent | Every conversation, with your unread counts |
| `GET /queue` | agent | The waiting conversations, by their earliest waiting line, oldest first |
| `PUT` or `DELETE /conversations/:id/owner` | agent | Makes you its owner, unless another agent is (409), or clears its owner |
| `POST /lines/:number/move` | agent | Moves the line to `conversation` |
| `POST /lines/:number/split` | agent, or the line's author | Moves the line to a new conversation |
| `PUT` or `DELETE /agents/:name` | admin | Appoints or dismisses an agent |
| `PUT` or `DELETE /disabled/:name` | admin | Shuts a member out and ends their sessions, or lets them back |
| `GET /healthz` | anyone | Says whether the service is ready |

Lines and the queue are listed oldest first, and other lists of conversations newest first. A page
has `?limit=` items (50, or up to 200). If it has a `next`, pass that as `?after=` for more lines or
more of the queue, or as `?before=` for more of another list. To make a write safe to retry, send an
`idempotency-key` header. A refusal has its code in `error`.

A line is *open* until its conversation is resolved, which *closes* each line that's there. A
conversation's summary has an `owner`, which is an agent's name or null, and a `status`:
- `resolved` if all of its lines are closed, so a new line reopens it.
- `waiting` if an employee's open line has no agent's line after it there, or an open line that's
  placed by its `author` has none there that was posted after the split. `waiting_since` is the
  earliest such line's `at`, and is otherwise null.
- `answered` otherwise.

`GET /conversations` takes `?status=` with one of those. It and `GET /queue` take `?owner=me` or
`?owner=none`. Filters combine, and pages are still full.

A move or a split answers 200 once the channel is regrouped, or 202 if some guesses are still being
reconsidered in the background. The moved line and its replies are in place either way.

An employee's split of a line that's already the first in its conversation answers 200 and changes
nothing. Otherwise, an explicit reply or a line that an agent placed gets 409 `needs_agent`, since
only an agent may move those.

## How it guesses

A line is scored against the conversations in the 200 lines before it, going back a day at most. The
points come from names mentioned, uncommon words, asset numbers, timing, who owes an answer and who
took part. The highest score wins, and if none is high enough, the line starts a conversation. The
points are in one table, at the top of src/guess.stet. Each line says whether it was `placed_by` a
`guess`, a `reply`, an `agent` or its `author`, and a guess lists its `signals`.

Replies and moves may go to a resolved conversation. It gets the same points as any other, but a
guess can choose it only if the line:
- has one of its asset numbers, or
- mentions an employee whose latest line is there, or
- has no uncommon word or asset number, like "still broken", and is by an employee whose latest line
  is there.

All of this is judged by the lines that the guess looks at, so a conversation counts as resolved if
all of its lines among them were closed when the guessed line was posted.

An @ followed by a member's whole name mentions them whether or not they've spoken, unless they're
shut out. A name without an @, a first name alone and other spellings find only the authors of those
recent lines. Without an @, your own whole name or first name mentions nobody and isn't an uncommon
word, so you can introduce yourself or sign a line. To reach a namesake, use their whole name or an @:
Kim Lee can write "Kim Park" or "@Kim". Someone who is called just "Kim" needs the @.

## Limits

**Anyone who reaches the service can join** and read the whole channel, so it belongs on the company's
network. They can take a name that looks like someone else's, as with a Cyrillic letter in it.

**One member can upset the guesses for everyone.** Their 200 lines push everyone else out of a guess's
view. And any employee's split can start a long regrouping: two splits near the start of 150,000 lines
took 28 s, though other writes went on meanwhile.

**Names can be missed, or found where none was meant.**
- A member who hasn't spoken lately is found only by their name as they registered it, in any case of
  letters. A curly apostrophe, a no-break space or "STRAUSS" for "Strauß" misses them.
- Once a member is called just "Raj", "@Raj" means them and no longer finds Raj Patel, even if they've
  never written.
- A recent speaker's name needs an @ only if it's a listed common word, so "I will grant access"
  mentions Grant Hill.
- Punctuation between words is ignored, so Kim Lee's "if you will. Kim Lee" mentions a recent speaker
  called Will Kim.

**The other clues are rough too.**
- `#4471` and `LT-4471` are different asset numbers, and a product such as `Office-365` passes for one.
- A word of under three bytes is never an uncommon word. So "my PC is broken" reopens its author's
  resolved conversation, where "my mouse is broken" starts a new one.
- A late "thanks" reopens it too, and someone has to resolve it again.
- With no other clue, an employee's line stays in their unresolved conversation until that has been
  silent for half an hour. A second problem that's raised sooner has to be split off, and only an agent
  can do that if it was sent as a reply.
- The common words and the question words are English. Only a line's first 32 names, 32 asset numbers
  and 32 uncommon words count.

**Lists change while you read them.** Regrouping can change a line that you've fetched, and a line or a
conversation can move to a page that you've passed. Fetch the list afresh to see it.

**Sizes are limited.**
- A line has up to 4,000 bytes. A conversation of 10,000 lines takes no more explicit replies.
- A member may post 5,000 lines in any 24 hours, and then gets 429. Accounts and lines can't be
  deleted, so each account can add about 50 MB of memory a day.
- Other writes wait while a conversation is resolved, which takes about 2 s for 100,000 lines.

## What's proved, and what's only tested

The proofs take the store's library on trust, and don't rule out a request that panics and gets 500.

**These are proved for every route and background job,** starting from an empty channel.
- Every line is in exactly one conversation, and is never edited, renumbered or removed. A new
  conversation never gets an id that has been used.
- A reply is with the line that it answers, unless an agent moved the reply.
- A line that an agent placed stays there until an agent moves or splits that very line. So does a
  line that its author split off into a new conversation. No employee can split off someone else's.
- A move or a split leaves the lines before it in their conversations.
- Every guess is what the scoring gives with the earlier lines where they are now, or else is marked to
  be made again. A release that changes the scoring doesn't redo old guesses.
- Resolving and reopening don't change how a guess about an existing line sees the earlier ones.
- A line that you've read stays read, and nobody else can mark one for you.
- A line is closed only by someone who has read it, and opens just when that very line is moved or
  split into another conversation.
- A line that its author has just split off into a new conversation is waiting, whichever lines
  went along.
- Only an agent can become a conversation's owner, by their own request, and while it has none.

**These are proved of the functions that the routes call.**
- A line is stored as it was sent, and marking lines as read marks just those.
- A moved line goes where it was sent. After an agent's split, the old conversation lives on without
  the line, unless only replies were with it.
- Resolving closes just that conversation's lines, and moves none.
- A guess chooses a resolved conversation only for one of the three reasons above.
- Each page has just what was asked for, in order, with nothing skipped or repeated. Its counts,
  statuses and owners are exact, and every waiting conversation has one place in the queue.
- Within the daily quota, a valid line is refused only if it replies to a missing line or a full
  conversation. An agent's move or split is refused only if its line or its conversation is missing.
- Resolving is refused just if the conversation is missing, the caller is neither an agent nor its only
  employee, or they have an unread line there.

**These are only tested.**
- Finding the clues, scoring them and showing their `signals`. In src/busy_morning.txt, 45 of 46 lines
  about ten problems are placed rightly. That sample is made up, and helped to set the points, so
  expect a real channel to do worse.
- That the guesses which are marked to be made again do get made, even after a crash.
- That each route passes its request on to those functions, and sends the right answer and status code.
- Who may call each route, that someone who is shut out stays out, and that an agent who is dismissed
  or shut out stops owning conversations.
- Retries, the daily quota, requests that overlap, crashes, disk faults and the largest requests.

To check all of this, run `stet prove --thorough` and `stet test --thorough --scripts`. Those leave out
one slow script, which resolves 100,000 lines and times the queue:

    PROGRAM=tmp/main DATA=$(mktemp -d) URL=http://127.0.0.1:8080 stet run slow/resolved.stet
