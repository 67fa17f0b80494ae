// Proves which lengths make a plan.

import ../portability { Plan }

// No plan takes an empty number for a national one, or has no valid length at all, which would
// leave every ported number without its calls.
pub proof fn every_plan_is_usable(plan: Plan) {
  claim 1 <= plan.shortest <= plan.longest
  claim not plan.is_national("")
}

// Any other lengths make a plan.
pub fn make_plan(shortest: Int, longest: Int) -> Plan {
  require 1 <= shortest <= longest

  claim never panics

  Plan { shortest, longest }
}
