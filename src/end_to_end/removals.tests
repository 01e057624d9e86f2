// A file's flights are withdrawn if it stays away, and not while it's being replaced.
import io
import server/scenarios { remove_file, wait, write_file }
import ../main { all_reports, no_breaches, on_host, settled_report, with_watcher }
import ./actions { Action, Choice, Stay, Target, carry_out, pick }

test "a file that's removed and put back at once is never reported as gone" with scenarios {
  with_watcher(process => {
    remove_file("drop/BA.txt")
    wait(100ms)
    write_file("drop/BA.txt", "09:00 ARR BA1\n11:00 ARR BA2\nEND\n")
    expect settled_report(process) == no_breaches("BA 2") and not process.stdout().contains("none")
  })
}

test "a stalled upload that's removed and put back at once is never reported as gone"
    with scenarios {
  with_watcher(process => {
    on_host(() => {
      writer = io.open_to_write("drop/BA.txt")
      writer.resize(0)
      wait(450ms)  // Its second look is due at 500 ms.
      io.remove("drop/BA.txt")
      writer.close()
    })

    wait(100ms)
    write_file("drop/BA.txt", "09:00 ARR BA1\n")
    expect settled_report(process)
      == no_breaches("BA 1\nBA.txt doesn't end with END, so its last complete version counts")
  })
}

const goings: List<Action> = [:removes, :renames_aside]

const comings: List<Action> = [
  :uploads(:overwriting),
  :dies(:overwriting),
  :uploads_and_holds_open,
  :uploads_unreadable,
]

// BA's file goes, its name is free for a gap, and another file comes and stays for a while.
type Replacements = List<(Choice, Gap, Choice, Stay)> where it.size <= 6
type Gap = Int where 0 <= it <= 220

test "flights are withdrawn just if their file stays away, whatever came before" (
  steps: Replacements,
) with scenarios {
  with_watcher(process => {
    on_host(() => {
      for (going, gap_ms, coming, stay_ms) in steps {
        pause = Duration.from_ms(stay_ms)
        target = Target { path: "drop/BA.txt", lines: ["07:00 ARR BA1"], line_time: 0s, pause }
        carry_out(pick(goings, going), target)
        wait(Duration.from_ms(gap_ms))

        action = pick(comings, coming)
        carry_out(action, target)
        if action is not :uploads_and_holds_open { wait(pause) }
      }

      io.remove("drop/BA.txt")
    })

    wait(220ms)
    expect all_reports(process.stdout()).all(each => each.starts_with("Movements counted: BA 1\n"))
    expect settled_report(process) == no_breaches("none")
  })
}
