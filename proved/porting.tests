const number = "2125550123"

// H holds the number's block.
const h: SwitchId = "2125550000"
const a: SwitchId = "6465550000"
const b: SwitchId = "3125550000"

const queried = Decision { action: :query(number), reason: :moving }
const not_ported = Decision { action: :route_as_dialed, reason: :found_not_ported }
const to_a = Decision { action: :route_to(a), reason: :already_translated }
const delivered = Decision { action: :deliver(number), reason: :arrived }

fn porting(from: SwitchId, to: SwitchId, stage: Stage) -> Network {
  Network { holder: h, from, to, stage, marked: [from, to], named: [h, a, b] }
}

fn Network.call_from(self, switch: SwitchId) -> Trace {
  @connect(number, [(switch, :next_to_last)])
}

test "after a port back, a call from the old switch rings at the block's holder" {
  trace = porting(a, h, :registry_changed).call_from(a)
  expect trace.rang_at == h
  expect trace.steps == [(a, queried), (a, not_ported), (h, not_ported)]
}

test "until the registry has a port back, calls are delivered at the old switch" {
  network = porting(a, h, :line_added)
  expect network.call_from(a) == Trace { steps: [(a, queried), (a, delivered)], rang_at: a }
  expect network.call_from(h)
    == Trace { steps: [(h, queried), (h, to_a), (a, delivered)], rang_at: a }
}

test "with just the marks that README.md asks for, the new line doesn't ring before the port" {
  var network = porting(h, a, :line_added)
  network.marked = [h, a, b].filter(switch => network.must_mark(switch))
  expect network.call_from(a).rang_at == h
}

test "a number that's leaving its block's holder rings where the registry says, after one query" {
  (stage, switch, decision) = each<(Stage, SwitchId, Decision)>(
    (:line_added, h, not_ported),
    (:registry_changed, a, delivered),
  )

  trace = porting(h, a, stage).call_from(each(a, b, h))
  expect trace.rang_at == switch
  expect trace.steps.last() == (switch, decision)
  expect trace.queries() == 1
}

test "a number that moves between two other switches rings its live line at every stage" {
  (network, live_switch) = each<(Network, SwitchId)>(
    (porting(a, b, :not_begun), a),
    (porting(a, b, :line_added), a),
    (porting(a, b, :registry_changed), b),
    (porting(a, b, :line_dropped), b),
    (Network { ..porting(a, b, :line_dropped), marked: [] }, b),
  )

  trace = network.call_from(each(h, a, b))
  expect trace.rang_at == live_switch
  expect trace.steps.all(step => step.1.action != :release)
  expect trace.queries() <= 1
}

test "the old switch can't clear its mark while it has the line, though the new one can" {
  network = porting(a, b, :registry_changed)
  expect Network { ..network, marked: [a] }.call_from(each(h, a, b)).rang_at == b
  expect Network { ..network, marked: [b] }.call_from(a).rang_at == a
}

test "with just the names that README.md asks for, a switch that marks early delivers the call" {
  var network = porting(a, b, :not_begun)
  network.named = [h, a, b].filter(switch => network.must_name(switch))
  expect network.call_from(a) == Trace { steps: [(a, queried), (a, delivered)], rang_at: a }
}

test "a switch that marks a number and names no routing numbers is sent to itself" {
  trace = Network { ..porting(a, b, :not_begun), named: [h, b] }.call_from(a)
  expect trace.steps.first_items(2) == [(a, queried), (a, to_a)]
  expect trace.rang_at is none
}

// The registry never changes, so calling a port off takes it back from line_added to not_begun.
test "while a port is called off, calls ring at the old switch" {
  network = each(porting(h, a, :line_added), porting(h, a, :not_begun), Network {
    ..porting(h, a, :not_begun),
    marked: [],
  })

  expect network.registry_answer() is none
  expect network.call_from(each(h, a, b)).rang_at == h
}

test "when a port is called off, the new switch can't clear its mark while it has the line" {
  expect Network { ..porting(h, a, :line_added), marked: [h] }.call_from(a).rang_at == a
}
