// The roles, as server/members stores them. Each may do all that the lower ones may.

import server/verbs

pub const employee = 0
pub const agent = 1
pub const admin = 2

// The caller of a route that's only for agents.
pub type Agent = verbs.HasRole<Text, agent>

pub fn is_agent(role: Int) -> Bool { role >= agent }
