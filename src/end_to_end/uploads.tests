// A new version counts as soon as it's whole, and never before.
import file_details
import io
import sim
import server/scenarios { main_host, remove_file, start_command, wait, write_file }
import ../main {
  all_reports, arguments, expect_once, last_report, no_breaches, on_host, settled_report,
  with_files, with_watcher,
}
import ./actions { Action, Choice, Stay, Target, carry_out, pick, write_lines }

const lacks_end = "BA.txt doesn't end with END, so its last complete version counts"

test "a file is picked up as it lands, replaced, and withdrawn when it's removed" with scenarios {
  with_watcher(process => {
    write_file("drop/LH.txt", "07:59 ARR LH1\nEND\n")
    wait(20ms)
    expect last_report(process.stdout()).contains("beyond it: 07:59 ARR LH1")

    on_host(() => io.save("drop/LH.txt", "08:00 ARR LH1\nEND\n"))
    expect settled_report(process) == no_breaches("BA 1, LH 1")

    remove_file("drop/BA.txt")
    expect settled_report(process) == no_breaches("LH 1")
    expect process.stdout().count("Recheck at") == 4
  })
}

test "a half-written file is reported, and its flights don't count" with scenarios {
  expect_once(
    [("drop/BA.txt", "07:00 ARR BA1\n07:05 ARR B"), ("drop/LH.txt", "07:05 ARR LH1\nEND\n")],
    1,
    [
      "Movements counted: LH 1",
      "BA.txt doesn't end with END, so it isn't counted",
      "Windows over a limit: 0",
    ],
  )
}

test "an upload that dies leaves the last version in force until a whole one lands" with scenarios {
  with_watcher(process => {
    write_file("drop/BA.txt", "09:00 ARR BA1\n11:00 ARR BA2\n13:00 ARR B")
    expect settled_report(process)
      == no_breaches("BA 1\nBA.txt doesn't end with END, so its last complete version counts")
    write_file("drop/BA.txt", "09:00 ARR BA1\n11:00 ARR BA2\n13:00 ARR BA3\nEND\n")
    expect settled_report(process) == no_breaches("BA 3")
  })
}

test "an upload that a second one truncated and then abandoned isn't counted" with scenarios {
  with_watcher(process => {
    on_host(() => {
      first = io.open_to_write("drop/BA.txt")
      first.resize(0)
      start = "# Morning\n07:00 ARR BA1\n07:01 ARR BA2\n# Eve"
      first.write_at(0, start)

      second = io.open_to_write("drop/BA.txt")
      second.resize(0)
      second.write_at(0, "# Mor")
      second.close()

      first.write_at(start.size, "ning\n19:00 DEP BA3\n21:00 DEP BA4\nEND\n")
      first.close()
    })

    expect settled_report(process)
      == no_breaches("BA 1\nBA.txt has a NUL byte in line 1, so its last complete version counts")
  })
}

test "a finished upload counts, though the next one dies 200 ms later" with scenarios {
  with_watcher(close_lag: 5ms, process => {
    write_file("drop/BA.txt", "07:00 ARR BA1\n07:05 ARR BA2\nEND\n")
    wait(200ms)
    write_file("drop/BA.txt", "07:00 ARR BA1\n")
    report = settled_report(process)
    expect report.starts_with("Movements counted: BA 2\n{lacks_end}\n")
    expect report.ends_with("Windows over a limit: 65")
    expect not process.stdout().contains("still being written")
  })
}

const deliveries: List<Action> = [
  :uploads(:overwriting),
  :uploads(:installing),
  :uploads(:renaming),
  :uploads(:linking),
  :dies(:overwriting),
]

type Deliveries = List<(Choice, Stay)> where it.size <= 6
type Lag = Int where 0 <= it <= 200

test "each upload is reported at once and with no false alarm, however it's put in place" (
  steps: Deliveries,
  lag_ms: Lag,
) with scenarios {
  lag = Duration.from_ms(lag_ms)
  with_watcher(close_lag: lag, process => {
    var counted = 1
    for index, (choice, stay_ms) in steps {
      action = pick(deliveries, choice)
      lines = List.filled_by(index + 2, at => "{(at * 2).zero_pad(2)}:00 ARR BA{at}")
      on_host(() => carry_out(action, Target {
        path: "drop/BA.txt",
        lines,
        line_time: 0s,
        pause: lag,
      }))

      if action is :uploads(_) { counted = lines.size }

      wait(lag + 30ms)
      expect last_report(process.stdout()) == no_breaches(
        if action is :dies(_) { "BA {counted}\n{lacks_end}" } else { "BA {counted}" }
      )
      wait(Duration.from_ms(stay_ms))
    }

    expect not process.stdout().contains("still being written")
  })
}

test "an upload that closes just as the watcher starts counts at once" with scenarios {
  with_files([], close_lag: 20ms, () => {
    write_file("drop/BA.txt", "07:00 ARR BA1\nEND\n")
    process = start_command(arguments)
    wait(50ms)
    expect last_report(process.stdout()) == no_breaches("BA 1")
    process.signal(:term)
  })
}

test "a file that's rewritten at any point of the first check ends up counted" with scenarios {
  with_files([("drop/BA.txt", "07:00 ARR BA1\nEND\n")], () => {
    operation = each(1..=40)
    (process, rewrite) = sim.pause_at_file_operation(
      operation,
      1m,
      () => {
        started = start_command(arguments)
        wait(1s)
        started
      },
      _ => write_file("drop/BA.txt", "09:00 ARR BA1\n11:00 ARR BA2\nEND\n"),
    )

    if operation == 40 { expect rewrite is none }  // So no operation was left out.
    expect settled_report(process) == no_breaches(if rewrite is none { "BA 1" } else { "BA 2" })
    process.signal(:term)
  })
}

test "a file that's open when the watcher starts counts once it's closed" with scenarios {
  with_files([("drop/.upload", "07:00 ARR BA1\nEND\n")], () => {
    on_host(() => {
      // Its close is reported under the other name, so only a retry can find that it's ready.
      writer = io.open_to_write("drop/.upload")
      file_details.make_hard_link("drop/.upload", "drop/BA.txt")
      process = start_command(arguments)
      expect settled_report(process)
        == no_breaches("none\nBA.txt is still being written, so it isn't counted")
      writer.close()
      expect settled_report(process) == no_breaches("BA 1")
      process.signal(:term)
    })
  })
}

test "a file that stays open is reported so, however often another writer closes it"
    with scenarios {
  with_watcher(process => on_host(() => {
    writer = io.open_to_write("drop/BA.txt")
    for _ in 0..6 {
      io.open_to_write("drop/BA.txt").close()
      wait(50ms)
    }

    expect last_report(process.stdout())
      == no_breaches("BA 1\nBA.txt is still being written, so its last complete version counts")
    writer.close()
  }))
}

test "a file that's overwritten in place isn't read until it's closed" with scenarios {
  is_another_users = each(false, true)
  with_watcher(process => {
    // Linux won't say whether another user's file is open.
    if is_another_users {
      main_host().edit_disk(disk => { disk.user = 1000 })
    }

    on_host(() => {
      writer = io.open_to_write("drop/BA.txt")
      writer.write_at(0, "#")  // It still ends with END.
      if is_another_users { expect io.is_open_for_writing("drop/BA.txt") is none }
      wait(6s)
      writer.write_at(0, "09:00 ARR BA1\n11:00 ARR BA2\nEND\n")
      writer.close()
    })

    // A retry may read the file just before its close is reported, which repeats a report.
    wait(1s)
    var reports = all_reports(process.stdout())
    reports.dedup()
    expect reports == [
      no_breaches("BA 1"),
      no_breaches("BA 1\nBA.txt is still being written, so its last complete version counts"),
      no_breaches("BA 2"),
    ]
  })
}

test "another user's new file doesn't count in mid-upload, though a part of it ends with END"
    with scenarios {
  with_watcher(process => {
    on_host(() => {
      // It's written under another name, as if its first write hadn't been reported yet.
      writer = io.open_to_write("drop/.upload")
      main_host().edit_disk(disk => { disk.user = 1000 })
      writer.add("09:00 ARR LH1\nEND\n")
      file_details.make_hard_link("drop/.upload", "drop/LH.txt")
      wait(200ms)
      expect all_reports(process.stdout()) == [no_breaches("BA 1")]
      writer.add("11:00 ARR LH2\nEND\n")
      writer.close()
    })

    expect settled_report(process)
      == no_breaches("BA 1, LH 2\nLH.txt line 2 isn't counted: END has to be the last line")
  })
}

test "a file that's linked into place is read again when its original is rewritten" with scenarios {
  with_watcher(process => {
    write_file("outbox/LH.txt", "END\n")
    on_host(() => file_details.make_hard_link("outbox/LH.txt", "drop/LH.txt"))
    expect settled_report(process) == no_breaches("BA 1, LH 0")

    on_host(() => write_lines("outbox/LH.txt", ["09:00 ARR LH1", "END"]))
    wait(1s)
    expect settled_report(process) == no_breaches("BA 1, LH 1")
  })
}
