// The routes for the channel's lines.

import error
import json { Json }
import server/http { Created, Reply, Request, Response, SignedIn }
import server/rate
import server/verbs { Verbs }
import ./grouping { Draft }
import ./line { Author, Line, LineNumber, LineText }
import ./roles
import ./state { database }
import ./views { LinePage, PageSize }

pub fn add_routes(edit router: http.Router<Text>) {
  router.read("GET /lines", list)
  router.write("POST /lines", post)
}

data LinesWanted is http.Query { after: LineNumber? = none, limit: PageSize = 50 }

fn list(_: SignedIn<Text>, request: Request, wanted: LinesWanted) -> LinePage {
  database.read(request, state => {
    numbers = state.lines.all().after(wanted.after).limit(wanted.limit + 1).keys()
    views.line_page(state, numbers, wanted.limit)
  })
}

const daily_lines = rate.Rate { name: "lines", n: 5_000, per: 24h, burst: 5_000 }

data NewLine is Json { text: LineText, reply_to: LineNumber? = none }

fn post(caller: SignedIn<Text>, request: Request, new: NewLine) -> Response {
  rate.enforce(daily_lines, caller.id)
  database.write(request, caller, (state, tx) => {
    member = error.found(tx.members.get(tx.user_id))
    author = Author { id: tx.user_id, name: member.name, is_agent: roles.is_agent(tx.role) }
    number = grouping.add_line(edit state, Draft {
      author,
      at: tx.now,
      text: new.text,
      reply_to: new.reply_to,
    })

    Created(views.line_view(state, number)).respond()
  })
}
