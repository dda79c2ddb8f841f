// How much one member may post. It's counted from the stored lines, so only a line that was
// accepted counts, and a restart forgets nothing.

import error
import ./state { State }

// Tests pass a smaller limit.
pub fn check_room(state: State, member_id: Str, now: Moment, daily_lines: Int = 5_000) {
  // Lines can be ahead of `now` if the clock was set back. Those that are far ahead don't count, or
  // they could keep their author out for years.
  start = (Text(member_id), now - 24h)
  end = (Text(member_id), now + 24h)
  if state.lines.all_by(it => it.posted).after(start).before(end).count() < daily_lines { return }

  oldest = state.lines.all_by(it => it.posted).after(start).limit(1).values()[0]
  refusal = error.new(429, "you've posted too many lines in the last day", code: "too_many")
  fail error.with_retry_after(refusal, oldest.at + 24h - now)
}
