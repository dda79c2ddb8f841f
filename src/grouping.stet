// Puts each line in a conversation, and regroups the channel after a correction or a split.
//
// A guess looks at a fixed number of lines before it. So when a line changes conversation, just
// that many lines after it need a review. Any of those that change extend the review in turn.
part grouping/posting
part grouping/guessing
part grouping/corrections
part grouping/own_splits
part grouping/relocating
part grouping/reviewing
part grouping/changes
part grouping/settled

import error
import unicode
import ./clues { WholeName }
import ./guess { Earlier }
import ./line { Author, ConversationId, Line, LineNumber, LineText }
import ./placement { Place, Placement, counts_as_closed, is_reopening }
import ./rules/ids { is_well_grouped }
import ./rules/replies { replies_follow, replies_follow_except_to }
import ./state { Review, State }

// Tests pass smaller limits than these.
pub data Limits {
  // How many lines a guess looks back at.
  recent_lines: u16 = 200,
  // A conversation this long takes no more replies, since they all have to move in one change.
  conversation_lines: Int = 10_000,
  // About how many lines one change reviews or moves, since other writers wait for it.
  batch_lines: Int = 100,
}
