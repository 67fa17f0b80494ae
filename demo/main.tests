import system { FakeLog, FakeStdout }

test "only the carrier queries, only for the open block, and ported calls end at the far end" {
  var stdout = FakeStdout.new()
  with Console = edit stdout, Log = FakeLog.new() { main() }
  expect stdout.out.utf8_lossy() == """
    A call to 2125550123
      local: route as dialed, because a later switch is responsible for the query
      carrier: query 2125550123, because this switch is responsible for the query
      carrier: route to 6465550000, because the call is already translated
      far end: deliver 2125550123, because the call has reached the switch that serves the number
    A call to 2125550188
      local: route as dialed, because a later switch is responsible for the query
      carrier: query 2125550188, because this switch is responsible for the query
      carrier: route as dialed, because a query found that the number isn't ported
      far end: route as dialed, because a query found that the number isn't ported
    A call to 9075550100
      local: route as dialed, because the block is closed to porting
      carrier: route as dialed, because the block is closed to porting
      far end: route as dialed, because the block is closed to porting
    A call to 2125550177
      local: route as dialed, because a later switch is responsible for the query
      carrier: query 2125550177, because this switch is responsible for the query
      carrier: route to 6465550000, because the call is already translated
      far end: release, because the number belongs to this switch but isn't in service
    A call to 2125550199
      local: route as dialed, because a later switch is responsible for the query
      carrier: query 2125550199, because this switch is responsible for the query
      carrier: route to 6465550000, because the call is already translated
      far end: release, because the call was routed to this switch, which doesn't serve the number

    """
}
