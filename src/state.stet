// The stored data, and the rules that every change to it has to pass.

import server/saved_state { Tx }
import server/store
import ./line { Line, LineNumber }

pub type State { pub lines: store.Table<LineNumber, Line> = store.Table() }
pub State is store.Tables

pub const database = saved_state.Database<State>.new()

// Returns a line that's known to exist. Check a client's number first.
pub fn State.line(self, number: LineNumber) -> Line {
  @lines.get(number) else panic("a line is never removed")
}

pub State is saved_state.Stored {
  keeps_members = true

  fn rules(before: State, after: State, edit tx: Tx) {
    // A new table won't compile until it's listed here. Give it a rule, or write `name: _`.
    State { lines } = after

    lines_are_fixed = lines.all_old_rows(before.lines, _ => false)
    tx.guard_rule("a line is never edited or removed", lines_are_fixed)

    added_at_the_end = lines.all_changes(before.lines, (number, _, _) => {
      before.lines.size() < Int(number) <= lines.size()
    })

    tx.guard_rule("a new line goes at the end of the channel", added_at_the_end)

    true_author = lines.all_new_values(before.lines, line => line.author.id, id => id == tx.user_id)
    tx.guard_rule("a line's author is the member who posted it", true_author)
  }
}
