// Every list is in the order of some lines, so a page starts and stops at a line's number.

import server/http
import ./line { LineNumber }

pub type PageSize = Int where 1 <= it <= 200

// Asks for a page of a list that has the oldest first: the lines or the queue.
pub data PageAfter is http.Query { after: LineNumber? = none, limit: PageSize = 50 }

// The same for one that has the newest first: the other lists of conversations.
pub data PageBefore is http.Query { before: LineNumber? = none, limit: PageSize = 50 }

// Returns a page's numbers, and the one that it stopped at if another page follows. Pass one more
// number than `limit` if there is one.
pub fn cut(numbers: [LineNumber], limit: PageSize) -> ([LineNumber], LineNumber?) {
  if numbers.size > limit { (numbers[..limit], numbers[limit - 1]) } else { (numbers, none) }
}
