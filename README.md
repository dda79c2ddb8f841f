# Untangling the Help Channel

An HTTP chat service that separates one busy help channel into conversations, even when nobody
presses reply. Employees see their own exchange, and agents get an unread count for each. When an
agent moves a misplaced line, the guesses after it are made again.

## Running it

    stet build
    ADMIN_NAME=dana ADMIN_PASSWORD='a long password' tmp/main

It listens on `HOST` and `PORT` (127.0.0.1:8080), and keeps its data in the folder `DATA` (data/).
The admin is an agent too, and appoints the others. In another shell:

    URL=127.0.0.1:8080
    token() { curl -s $URL/$1 -d "name=$2&password=a+long+password" | sed 's/.*"token":"\([^"]*\)".*/\1/'; }
    ANN=$(token join ann) BO=$(token join bo) DANA=$(token login dana)

    curl --oauth2-bearer $ANN $URL/lines --json '{"text": "my laptop LT-4471 is dead"}'
    curl --oauth2-bearer $BO $URL/lines --json '{"text": "the printer is jammed"}'
    curl --oauth2-bearer $DANA $URL/lines --json '{"text": "is lt4471 plugged in?"}'
    curl --oauth2-bearer $ANN $URL/me/conversation    # lines 1 and 3
    curl --oauth2-bearer $DANA $URL/read --json '{"lines": [1]}'
    curl --oauth2-bearer $DANA $URL/conversations     # Bo's has 1 unread, and Ann's has 0
    curl --oauth2-bearer $DANA $URL/lines/3/move --json '{"conversation": 2}'

## The API

| Route | Who | What it does |
|-|-|-|
| `POST /join`, `POST /login` | anyone | Takes `name` and `password`, and returns a bearer `token` |
| `POST /logout` | member | Ends the session |
| `POST /lines` | member | Posts `text`, with an optional `reply_to`, which is a line's number |
| `GET /lines` | member | The whole channel's lines |
| `GET /me/conversation` | member | The lines of the conversation that you last wrote in |
| `GET /me/conversations` | member | The conversations that you've written in, with your unread counts |
| `GET /conversations/:id` | member | One conversation's lines |
| `POST /read` | member | Marks `lines`, a list of up to 1,000 numbers, as read |
| `GET /conversations` | agent | Every conversation, with your unread counts |
| `POST /lines/:number/move` | agent | Moves the line to `conversation` |
| `POST /lines/:number/split` | agent | Moves the line to a new conversation |
| `PUT` or `DELETE /agents/:name` | admin | Appoints or dismisses an agent |
| `GET /healthz` | anyone | Says whether the service is ready |

Lines are listed oldest first, and conversations newest first. A page has `?limit=` items (50, or up
to 200). If it has a `next`, pass that as `?after=` for more lines, or `?before=` for more
conversations. To make a write safe to retry, send an `idempotency-key` header.

A move answers 200 once the channel is regrouped, or 202 if some guesses are still being reconsidered
in the background. The moved line and its replies are in place either way.

## How it guesses

A line is scored against the conversations in the 200 lines before it, going back a day at most. The
points come from names mentioned, uncommon words, asset numbers, timing, who owes an answer and who
took part. The highest score wins, and if none is high enough, the line starts a conversation. The
points are in one table, at the top of src/guess.stet. Each line says whether it was `placed_by` a
`guess`, a `reply` or an `agent`, and a guess lists its `signals`.

## What's proved, and what's tested

These are proved of the stored data, for every route and job, taking the store's library on trust.
They're also checked at each change.
- Every line is in exactly one conversation.
- A line is added at the end of the channel, and is never edited, renumbered or removed.
- A reply is in the same conversation as the line that it answers, unless an agent moved the reply.
- A line that an agent has placed is moved only by an agent, and never by a guess.
- The record that you've read a line is never removed, and only you can add one.

These are only tested:
- The clues and the scores. In src/busy_morning.txt, 45 of 46 lines about ten problems are placed
  rightly. That sample is made up, and helped to set the points, so expect a real channel to do worse.
- After a correction, the guesses end up as if the whole channel had been regrouped from its start.
- The views show the right lines in order, with the right unread counts.
- Who may call each route, requests that overlap, crashes and disk faults, and the largest requests.
