import system { FakeLog, FakeStdout }

test "only the carrier queries, and only for the open block" {
  var stdout = FakeStdout.new()
  with Console = edit stdout, Log = FakeLog.new() { main() }
  expect stdout.out.utf8_lossy() == """
    A call to 2125550123
      local: route_as_dialed, because left_to_later_switch
      carrier: query("2125550123"), because responsible_for_query
      carrier: route_to("6465550000"), because already_translated
      far end: route_to("6465550000"), because already_translated
    A call to 2125550188
      local: route_as_dialed, because left_to_later_switch
      carrier: query("2125550188"), because responsible_for_query
      carrier: route_as_dialed, because found_not_ported
      far end: route_as_dialed, because found_not_ported
    A call to 9075550100
      local: route_as_dialed, because block_closed
      carrier: route_as_dialed, because block_closed
      far end: route_as_dialed, because block_closed

    """
}
