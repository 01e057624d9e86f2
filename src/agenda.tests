test "a file that's closed or moved in is due at once, and only once" {
  now = Clock.monotonic()
  var agenda = Agenda.new()
  agenda.note("BA", :written, now)
  expect agenda.seems_open("BA") and agenda.take_due(now).is_empty()

  agenda.note("BA", each(:closed_after_write, :moved_here), now)
  expect not agenda.seems_open("BA") and agenda.take_due(now) == ["BA"]
  expect agenda.next_due() is none
}

test "any other change is given time to settle, which more changes don't extend" {
  now = Clock.monotonic()
  var agenda = Agenda.new()
  kind: ChangeKind = each(:created, :written, :removed, :moved_away)
  agenda.note("BA", kind, now)
  agenda.note("BA", kind, now + 100ms)
  expect agenda.next_due() == now + settle_time
  expect agenda.take_due(now + 249ms).is_empty() and agenda.take_due(now + 250ms) == ["BA"]
}

test "a file that's written again right after its close seems open" {
  now = Clock.monotonic()
  var agenda = Agenda.new()
  agenda.note("BA", :closed_after_write, now)
  agenda.note("BA", :written, now)
  expect agenda.seems_open("BA")
}

test "after changes were lost, no file waits for a close that may never be reported" {
  now = Clock.monotonic()
  var agenda = Agenda.new()
  agenda.note("BA", :written, now)
  agenda.start_over(["BA", "LH"], now)
  expect not agenda.seems_open("BA") and agenda.take_due(now) == ["BA", "LH"]
}

test "a missing file has settled once its name has been free for the whole time" {
  now = Clock.monotonic()
  var agenda = Agenda.new()
  expect not agenda.has_settled("BA", true, now)

  agenda.note("BA", :created, now + 100ms)
  agenda.note("BA", each(:removed, :moved_away), now + 200ms)
  expect agenda.take_due(now + 250ms) == ["BA"] and not agenda.has_settled("BA", true, now + 250ms)
  expect agenda.next_due() == now + 450ms and agenda.has_settled("BA", true, now + 450ms)
}
