test "a file that's closed or moved in is due at once, and only once" {
  now = Clock.monotonic()
  var agenda = Agenda.new()
  agenda.note_change("BA", :written, now)
  expect agenda.seems_open("BA", now) and agenda.take_due(now).is_empty()

  agenda.note_change("BA", each(:closed_after_write, :moved_here), now)
  expect not agenda.seems_open("BA", now) and agenda.take_due(now) == ["BA"]
  expect agenda.next_due() is none
}

test "a file that's created gets an early look, at which only a complete one counts" {
  now = Clock.monotonic()
  var agenda = Agenda.new()
  agenda.note_change("BA", :created, now)
  expect agenda.take_due(now + 2ms) == ["BA"] and agenda.seems_open("BA", now + 2ms)

  finding: Finding = :held_up(each(:being_written, :no_end, :unreadable(:denied)))
  expect agenda.note_look("BA", finding, now + 2ms) is :too_soon
  expect agenda.next_due()
    == now + if finding is :held_up(:being_written) { 4ms } else { settle_time }

  agenda.note_change("BA", :created, now + 100ms)
  expect not agenda.seems_open("BA", now + settle_time)
  expect agenda.note_look("BA", finding, now + settle_time) is :stands
}

test "a file that stays open is tried less and less often, until it's next closed" {
  now = Clock.monotonic()
  var agenda = Agenda.new()
  for (open_for, gap) in [(0s, 2ms), (1s, 100ms), (1h, settle_time)] {
    expect agenda.note_look("BA", :held_up(:being_written), now + open_for) is :stands
    expect agenda.next_due() == now + open_for + gap
    _ = agenda.take_due(now + open_for + gap)
  }

  agenda.note_change("BA", :closed_after_write, now + 2h)
  _ = agenda.take_due(now + 2h)
  expect agenda.note_look("BA", :held_up(:being_written), now + 2h) is :too_soon
  expect agenda.next_due() == now + 2h + 2ms
}

test "any other change is given time to settle, which more changes don't extend" {
  now = Clock.monotonic()
  var agenda = Agenda.new()
  kind: ChangeKind = each(:written, :removed, :moved_away)
  agenda.note_change("BA", kind, now)
  agenda.note_change("BA", kind, now + 100ms)
  expect agenda.next_due() == now + settle_time
  expect agenda.take_due(now + 249ms).is_empty() and agenda.take_due(now + 250ms) == ["BA"]
}

test "a file that's written again right after its close seems open" {
  now = Clock.monotonic()
  var agenda = Agenda.new()
  agenda.note_change("BA", :closed_after_write, now)
  agenda.note_change("BA", :written, now)
  expect agenda.seems_open("BA", now)
}

test "after changes were lost, no file waits for a close that may never be reported" {
  now = Clock.monotonic()
  var agenda = Agenda.new()
  agenda.note_change("BA", :written, now)
  agenda.start_over(["BA", "LH"], now)
  expect not agenda.seems_open("BA", now) and agenda.take_due(now) == ["BA", "LH"]
}

test "a missing file has settled once its name has been free for the whole time" {
  now = Clock.monotonic()
  var agenda = Agenda.new()
  expect agenda.note_look("BA", :missing, now) is :too_soon

  agenda.note_change("BA", :created, now + 100ms)
  agenda.note_change("BA", each(:removed, :moved_away), now + 200ms)
  expect agenda.take_due(now + 250ms) == ["BA"]
  expect agenda.note_look("BA", :missing, now + 250ms) is :too_soon
  expect agenda.next_due() == now + 450ms
  expect agenda.note_look("BA", :missing, now + 450ms) is :stands
}
