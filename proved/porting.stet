// Proves which line rings while a number is being ported. It's one of two models of a path. Here
// the switches share one network and do as README.md says, and every lookup and query is answered.
// So extend this one when README.md's advice to switches changes, and path.stet for a rule that has
// to hold even if switches disagree or fail.

import ../portability { Call, Decision, Listing, OwnNumbers, Place, north_america }

// A switch is known by its routing number.
pub type SwitchId = Text where not it.is_empty() and not it.has(' ')

// The new switch adds the line, then the registry changes, and then the old switch drops the line.
pub type Stage = not_begun | line_added | registry_changed | line_dropped

// One number's port from one switch to another. Either of them may hold the block, which is open.
pub data Network {
  holder: SwitchId,
  from: SwitchId,
  to: SwitchId,
  stage: Stage,
  // The switches that have marked the number as moving.
  marked: List<SwitchId>,
  // The switches that tell `decide` their own routing number.
  named: List<SwitchId>,
}

// Where the registry says that the number lives.
spec fn Network.live_switch(self) -> SwitchId {
  if @stage is :registry_changed | :line_dropped { @to } else { @from }
}

fn Network.registry_answer(self) -> Text? {
  owner = if @stage is :not_begun | :line_added { @from } else { @to }
  if owner == @holder { none } else { owner }
}

fn Network.has_line(self, switch: SwitchId) -> Bool {
  (switch == @from and @stage != :line_dropped) or (switch == @to and @stage != :not_begun)
}

// Whether README.md has this switch mark the number at this stage.
fn Network.must_mark(self, switch: SwitchId) -> Bool {
  match @stage {
    :not_begun | :line_dropped => false
    :line_added => switch == @from or switch == @to
    :registry_changed => switch == @from
  }
}

// README.md has a switch that marks numbers name its own routing number, after the port too.
fn Network.must_name(self, switch: SwitchId) -> Bool { switch == @from or switch == @to }

// Nothing more is assumed, so a switch may mark as early and clear as late as it likes.
spec fn Network.follows_readme(self) -> Bool {
  every switch in [@from, @to] {
    (@marked.has(switch) or not @must_mark(switch))
      and (@named.has(switch) or not @must_name(switch))
  }
}

fn Network.decide_at(self, switch: SwitchId, place: Place, call: Call) -> Decision {
  // A call that carries the registry's answer goes to the switch that it names, and no further.
  claim if north_america.is_national(call.dialed)
      and @follows_readme()
      and @registry_answer() is not none
      and call.routing_number == @registry_answer() {
    result.action
      == if switch == @live_switch() { :deliver(call.dialed) } else { :route_to(@live_switch()) }
  }

  proof has_no_padding(switch)
  proof has_no_padding(@live_switch())
  listing = Listing {
    is_block_open: true,
    is_served_here: @has_line(switch),
    is_moving: @marked.has(switch),
  }

  own_numbers = if @named.has(switch) { OwnNumbers.of([switch]) } else { OwnNumbers.of([]) }
  portability.decide(call, place, north_america, _ => listing, own_numbers)
}

// Whether the call ends at this switch, and isn't passed on.
fn Network.ends_at(self, switch: SwitchId, decision: Decision) -> Bool {
  match decision.action {
    :deliver(_) | :release => true
    :route_as_dialed => decision.reason is :served_here
      or (switch == @holder and decision.reason is :found_not_ported)
    :query(_) | :route_to(_) => false
  }
}

// All that happened to one call.
pub data Trace {
  // Each decision about the call, and who made it.
  steps: List<(SwitchId, Decision)> = [],
  // It's none if the call was released, found no line, or was still being passed around.
  rang_at: SwitchId? = none,
}

fn Trace.queries(self) -> Int { @steps.count(step => step.1.action is :query(_)) }

// The call starts at the first switch of the path, and crosses the others unless it ends sooner.
// Then it goes to the owner of its routing number, or to the block's holder if it has none. That
// switch may send it on once more.
pub fn Network.connect(self, dialed: Str, path: [(SwitchId, Place)]) -> Trace {
  // Wherever it starts and whatever the stage, the call rings the customer, for at most one query.
  claim if north_america.is_national(dialed) and @follows_readme() {
    result.rang_at == @live_switch()
  }

  claim result.queries() <= 1

  var call = Call { dialed }, trace = Trace {}
  for (switch, place) in path {
    if @handle(switch, place, edit call, edit trace) { return trace }
  }

  for hop in 0..2 {
    invariant if north_america.is_national(dialed) and @follows_readme() {
      hop == 0 or (hop == 1 and call.is_translated)
    }

    switch = SwitchId.of(call.routing_number else @holder) else return trace
    if @handle(switch, :terminating, edit call, edit trace) { return trace }
  }

  trace
}

// Whether the call carries the registry's answer from one query, or nothing from none.
spec fn Network.is_on_course(self, call: Call, trace: Trace) -> Bool {
  if call.is_translated {
    call.routing_number == @registry_answer() and trace.queries() == 1
  } else {
    call.routing_number is none and trace.queries() == 0
  }
}

// Returns true if the call ends here.
fn Network.handle(
  self,
  switch: SwitchId,
  place: Place,
  edit call: Call,
  edit trace: Trace,
) -> Bool {
  proved require @is_on_course(call, trace)

  claim call.dialed == old call.dialed and @is_on_course(call, trace)
  claim if north_america.is_national(call.dialed) and @follows_readme() {
    if result {
      trace.rang_at == @live_switch()
    } else if place == :terminating {
      call.is_translated and switch != @live_switch()
    }
  }

  var decision = @decide_at(switch, place, call)
  trace.steps.push((switch, decision))
  if decision.action is :query(_) {
    call.record_answer(@registry_answer())
    decision = @decide_at(switch, place, call)
    trace.steps.push((switch, decision))
  }

  if not @ends_at(switch, decision) { return false }
  if decision.action != :release and @has_line(switch) { trace.rang_at = switch }
  true
}

proof fn has_no_padding(switch: SwitchId) {
  claim switch.trim_chars(" ") == switch and not portability.leads_nowhere(switch)
}
