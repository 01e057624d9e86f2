// What the log says.
import io
import server/scenarios { remove_file, run_command, start_command, wait, write_file }
import ../main { arguments, on_host, quarter_limits, with_files, with_watcher }

// Returns the log's lines, from just after their times.
fn log_entries(stderr: Str) -> List<Text> {
  stderr.lines().map(line => line.cut(',').1 else panic("a line of the log has several fields"))
}

test "the log has each file, each bad line, each recheck and each breach" with scenarios {
  with_watcher(process => {
    write_file("drop/lh.txt", "END\n")
    write_file("drop/.hidden", "END\n")
    for contents in ["07:59 ARR LH1\n", "07:59 ARR LH1\n08:00 LH2\nEND\n"] {
      write_file("drop/LH.txt", contents)
      wait(1s)
    }

    remove_file("drop/LH.txt")
    wait(1s)
    expect log_entries(process.stderr()) == [
      `"level":"info","msg":"schedule read","file":"BA.txt","movements":1}`,
      `"level":"info","msg":"recheck","movements":1,"windows_over":0}`,
      `"level":"warn","msg":"file ignored, since it isn't named like BA.txt","file":"lh.txt"}`,
      `"level":"warn","msg":"file not used","file":"LH.txt","problem":"doesn't end with END"}`,
      `"level":"info","msg":"recheck","movements":1,"windows_over":0}`,
      `"level":"info","msg":"schedule read","file":"LH.txt","movements":1}`,
      `"level":"warn","msg":"bad line","file":"LH.txt","problem":"expected a time, ARR or DEP, and a flight","line":2}`,
      `"level":"info","msg":"recheck","movements":2,"windows_over":1}`,
      `"level":"warn","msg":"limit breach","window":"07:00-07:59","measure":"arrivals","flights":"07:59 ARR LH1","minutes":60,"count":2,"limit":1}`,
      `"level":"info","msg":"file removed","file":"LH.txt"}`,
      `"level":"info","msg":"recheck","movements":1,"windows_over":0}`,
    ]
  })
}

test "a file's bad lines and a window's breaches are all in the log" with scenarios {
  with_files([("drop/BA.txt", "noon\n00:00 ARR BA1\n00:00 DEP BA2\nEND\nEND")], () => {
    log = run_command("drop --hour 0/9/1 --quarter 0/1/1 --once").stderr
    expect log_entries(log) == [
      `"level":"info","msg":"schedule read","file":"BA.txt","movements":2}`,
      `"level":"warn","msg":"bad line","file":"BA.txt","problem":"expected a time, ARR or DEP, and a flight","line":1}`,
      `"level":"warn","msg":"bad line","file":"BA.txt","problem":"END has to be the last line","line":4}`,
      `"level":"info","msg":"recheck","movements":2,"windows_over":2}`,
      `"level":"warn","msg":"limit breach","window":"00:00-00:59","measure":"arrivals","flights":"00:00 ARR BA1","minutes":60,"count":1,"limit":0}`,
      `"level":"warn","msg":"limit breach","window":"00:00-00:59","measure":"total","flights":"00:00 DEP BA2","minutes":60,"count":2,"limit":1}`,
      `"level":"warn","msg":"limit breach","window":"00:00-00:14","measure":"arrivals","flights":"00:00 ARR BA1","minutes":15,"count":1,"limit":0}`,
      `"level":"warn","msg":"limit breach","window":"00:00-00:14","measure":"total","flights":"00:00 DEP BA2","minutes":15,"count":2,"limit":1}`,
    ]
  })
}

test "a breach's flights are all in the log, however many there are" with scenarios {
  lines = List.filled_by(500, index => "00:00 ARR BA{index}")
  with_files([("drop/BA.txt", "{lines.join("\n")}\nEND\n")], () => {
    expect run_command("{arguments} --once").stderr.contains("\"{lines[1..].join(", ")}\"")
  })
}

test "a misnamed file is warned of, whether it was there or is renamed in" with scenarios {
  with_files(
    [("drop/ba.txt", "END\n"), ("drop/.upload", "END\n"), ("drop/old/BA.txt", "END\n")],
    () => {
      process = start_command(arguments)
      wait(1s)
      on_host(() => io.rename("drop/.upload", "drop/lh.txt"))
      wait(1s)
      expect log_entries(process.stderr()).filter(entry => entry.contains("warn")) == [
        `"level":"warn","msg":"file ignored, since it isn't named like BA.txt","file":"ba.txt"}`,
        `"level":"warn","msg":"file ignored, since it isn't named like BA.txt","file":"lh.txt"}`,
      ]
      process.signal(:term)
    },
  )
}

test "the log has each movement that has to move, after the breaches" with scenarios {
  with_files([("drop/BA.txt", "00:00 ARR BA1\n00:01 ARR BA2\n00:02 ARR BA3\nEND\n")], () => {
    plain = log_entries(run_command("drop {quarter_limits} --once").stderr)
    expect log_entries(run_command("drop {quarter_limits} --once --offers 20").stderr)
      == plain + [
        `"level":"info","msg":"move offered","movement":"00:01 ARR BA2","to":"00:15"}`,
        `"level":"warn","msg":"no free time","movement":"00:02 ARR BA3","within_minutes":20}`,
      ]
  })
}
