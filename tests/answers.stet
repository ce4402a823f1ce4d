// Gives the answer to a call in a form that a test can compare.

import ordering { Entry, Problem }

// The order with its positions and then each drop, or else the reason that the call failed.
pub fn outcome(entries: [Entry]) -> List<Text> {
  arrangement = ordering.arrange(entries) catch problem { return ["failed: {problem}"] }
  ["{arrangement.order.join(", ")} at {arrangement.indexes}"]
    + arrangement.dropped.map(conflict => "{conflict}")
}

pub fn problem_with(entries: [Entry]) -> Problem {
  _ = ordering.arrange(entries) catch problem { return problem }
  panic("the entries were accepted")
}
