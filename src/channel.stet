// The routes for the channel's lines.

import error
import json { Json }
import server/http { Created, Reply, Request, Response, SignedIn }
import server/rate
import server/verbs { Verbs }
import ./line { Author, Line, LineNumber, LineText }
import ./state { database }

pub fn add_routes(edit router: http.Router<Text>) { router.write("POST /lines", post) }

const daily_lines = rate.Rate { name: "lines", n: 5_000, per: 24h, burst: 5_000 }

data NewLine is Json { text: LineText }
data LineView is Json { number: LineNumber, author: Text, at: Moment, text: Text }

fn post(caller: SignedIn<Text>, request: Request, new: NewLine) -> Response {
  rate.enforce(daily_lines, caller.id)
  database.write(request, caller, (state, tx) => {
    member = error.found(tx.members.get(tx.user_id))
    author = Author { id: tx.user_id, name: member.name }
    number = LineNumber(state.lines.size() + 1)
    state.lines.insert(number, Line { author, at: tx.now, text: new.text })
    Created(LineView { number, author: member.name, at: tx.now, text: new.text }).respond()
  })
}
