// Lines for the tests that need no server.

import ./clues
import ./line { Author, Line, LineText }

const agents: List<Text> = ["dana", "raj"]
const employees: List<Text> = ["ann", "bo", "cy"]

pub fn author_named(name: Str) -> Author { Author { id: name, name, is_agent: agents.has(name) } }

pub fn line_by(name: Str, second: Int, text: LineText) -> Line {
  found = clues.find(text, name, Set.of(agents + employees))
  Line { author: author_named(name), at: Moment.from_seconds(second), text, clues: found }
}
