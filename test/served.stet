// Helpers for the scripts that run the built server. PROGRAM is its path, and URL its address.

import exec
import json { Json }
import settings
import web

data Login is Json { name: Text, password: Text }
data Joined is Json { token: Text }
data Seen is Json { lines: List<Int> }
data Listed is Json { id: Int }
data Page is Json { conversations: List<Listed> }
pub data Draft is Json { text: Text, reply_to: Int? = none }
pub data Line is Json { number: Int, text: Text }

const password = "a long password"

// Starts the server, and waits until it says that it's ready.
pub fn start() -> exec.Child {
  program = settings.program("PROGRAM") else panic("PROGRAM isn't set")
  options = exec.Start {
    output: :pipe,
    error: :inherit,
    settings: [
      exec.EnvVar { name: "ADMIN_NAME", value: "boss" },
      exec.EnvVar { name: "ADMIN_PASSWORD", value: "a long password" },
    ],
    overrides: exec.any_environment(),
  }

  :started(server) = exec.start(program, options) else panic("the server didn't start")
  if Exec.stream(server, :output)?.next() is none { panic("the server didn't start") }
  server
}

pub fn signed_in(path: Url, name: Str) -> web.Client {
  url = settings.url("URL") else panic("URL isn't set")
  var api = web.Client { site: web.site(url) }
  token = api.post_json<Joined>(path, json.encode(Login { name, password })).token
  api.auth = web.bearer_from_secret(copy token, url)
  api
}

pub fn post(api: web.Client, draft: Draft) { _ = api.post_json<Line>("/lines", json.encode(draft)) }

// Marks the channel's first lines as read, in the largest batches that are allowed.
pub fn read_through(api: web.Client, last: Int) {
  for done in 0..last by 1_000 {
    seen = Seen { lines: List.filled_by(min(last - done, 1_000), at => done + at + 1) }
    _ = api.post("/read", :json(json.encode(seen)))
  }
}

pub fn ids_in(api: web.Client, path: Url) -> List<Int> {
  api.get_json<Page>(path).conversations.map(listed => listed.id)
}
