// Proves what a printed decision can hold.

import ../portability { Decision, is_printable }

// Nothing that a neighbor sends can start a new line in a call record, or hide a part of one.
pub proof fn prints_as_one_line(decision: Decision) {
  claim is_printable("{decision.action}")
  claim is_printable("{decision}")
}
