// Proves that any call setup can be passed in.

import ../portability { Call }

// Whatever arrives makes a call, and any answer can be recorded on it. The other claims are about
// every Call, so they wouldn't notice if some setups could no longer be one.
pub fn make_answered_call(
  dialed: Str,
  routing_number: Text?,
  is_translated: Bool,
  answer: Text?,
) -> Call {
  claim never panics

  var call = Call { dialed, routing_number, is_translated }
  call.record_answer(answer)
  call
}
