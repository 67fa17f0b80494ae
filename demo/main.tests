import system { FakeLog, FakeStdout }

test "only the carrier queries, and only for the open block" {
  var stdout = FakeStdout.new()
  with Console = edit stdout, Log = FakeLog.new() { main() }
  expect stdout.out.utf8_lossy() == """
    A call to 2125550123
      local: route as dialed, because a later switch is responsible for the query
      carrier: query 2125550123, because this switch is responsible for the query
      carrier: route to 6465550000, because the call is already translated
      far end: route to 6465550000, because the call is already translated
    A call to 2125550188
      local: route as dialed, because a later switch is responsible for the query
      carrier: query 2125550188, because this switch is responsible for the query
      carrier: route as dialed, because a query found that the number isn't ported
      far end: route as dialed, because a query found that the number isn't ported
    A call to 9075550100
      local: route as dialed, because the block is closed to porting
      carrier: route as dialed, because the block is closed to porting
      far end: route as dialed, because the block is closed to porting

    """
}
