// A line that was read stays read, and only its reader says so.

import server/saved_state { Tx }
import ../line { LineNumber }
import ../reading { is_read }
import ../state { State }

pub fn enforce(before: State, after: State, edit tx: Tx) {
  stays_read = after.read_at.all_old_rows(before.read_at, _ => false)
  kept_stays_read =
    tx.keeps_rule("the record that a line was read is never edited or removed", stays_read)
  proved require kept_stays_read

  own_reading =
    after.read_at.all_changes(before.read_at, ((reader, _), _, _) => reader == tx.user_id)
  kept_own_reading = tx.keeps_rule("a member marks lines as read only for themselves", own_reading)
  proved require kept_own_reading
}

// What those rules mean for the `is_read` that a member is shown.
pub spec fn only_caller_reads_more(before: State, after: State, caller_id: Str) -> Bool {
  every member_id: Text {
    every number: LineNumber {
      if is_read(before, member_id, number) {
        is_read(after, member_id, number)
      } else {
        member_id == caller_id or not is_read(after, member_id, number)
      }
    }
  }
}
