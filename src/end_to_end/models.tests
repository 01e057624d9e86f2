// Compares a running watcher's whole report with a model, and with --once, after drawn changes.
import tasks
import server/scenarios { run_command, write_file }
import ../main { arguments, on_host, settled_report, with_watcher }
import ./actions { Action, Choice, Stay, Target, carry_out, pick }

type Flights = Int where 0 <= it <= 3

const airline_actions: List<Action> = [
  :waits,
  :uploads(:overwriting),
  :uploads(:renaming),
  :uploads(:linking),
  :uploads(:through_link),
  :dies(:overwriting),
  :dies(:through_link),
  :removes,
  :renames_aside,
]

// The airlines act at the same time in each round.
type Rounds = List<[(Choice, Flights); 3]> where it.size <= 6

const airlines = ["AF", "BA", "LH"]

// All are at 00:00, so they're in just one hour and one quarter. Their numbers show the round.
fn flights_of(airline: Str, round: Int, count: Flights) -> List<Text> {
  List.filled_by(count, index => "00:00 ARR {airline}{round}{index}")
}

fn file_of(airline: Str, round: Int, count: Flights) -> Target {
  lines = flights_of(airline, round, count)
  Target { path: "drop/{airline}.txt", aside: "drop/.{airline}{round}", lines }
}

// An airline's last complete file, and whether an unfinished one has been left in its place.
data Known { flights: List<Text>? = none, has_died: Bool = false }

fn expected_report(model: [Known; 3]) -> Text {
  var shares = List<Text>(), lines = List<Text>(), all = List<Text>()
  for at, known in model {
    if known.flights is some(flights) {
      shares.push("{airlines[at]} {flights.size}")
      all.extend(flights)
    }

    if known.has_died {
      effect = if known.flights is none {
        "it isn't counted"
      } else {
        "its last complete version counts"
      }

      lines.push("{airlines[at]}.txt doesn't end with END, so {effect}")
    }
  }

  for window in ["60 min 00:00-00:59", "15 min 00:00-00:14"] {
    for (measure, limit) in [("arrivals", 1), ("total", 2)] {
      if all.size > limit {
        lines.push(
          "{window} {measure} {all.size}, limit {limit}, beyond it: {all[limit..].join(", ")}"
        )
      }
    }
  }

  lines.insert(0, "Movements counted: {if shares.is_empty() { "none" } else { shares.join(", ") }}")
  lines.push("Windows over a limit: {if all.size > 1 { 2 } else { 0 }}")
  lines.join("\n")
}

test "the report agrees with a model, as three airlines act at once" (rounds: Rounds)
    with scenarios {
  with_watcher(process => {
    var model = [Known {}, Known { flights: flights_of("BA", 1, 1) }, Known {}]
    write_file("drop/BA.txt", "00:00 ARR BA10\nEND\n")
    expect settled_report(process) == expected_report(model)

    for index, draws in rounds {
      chosen = draws.map(draw => pick(airline_actions, draw.0))
      targets = List.filled_by(3, at => file_of(airlines[at], index + 2, draws[at].1))
      _ = tasks.map([0, 1, 2], at => on_host(() => carry_out(chosen[at], targets[at])))
      for at, action in chosen {
        match action {
          :waits => {}
          :uploads(_) => model[at] = Known { flights: targets[at].lines }
          :dies(_) => model[at].has_died = true
          :removes | :renames_aside => model[at] = Known {}
          else => panic("the model has no rule for that action")
        }
      }

      expect settled_report(process) == expected_report(model)
    }
  })
}

table Place | path: Path {
  airline   | "drop/LH.txt"
  misnamed  | "drop/lh.txt"
  other     | "drop/LH.txt.part"
  outside   | "LH.txt"
}

// Some come twice, to be drawn more often.
const edits: List<Action> = [
  :uploads(:installing),
  :dies(:installing),
  :makes_folder(false),
  :makes_folder(true),
  :makes_symlink,
  :renames_aside,
  :renames_aside,
  :removes,
  :removes,
  :fills_folder,
  :fills_folder,
  :sets_mode(0),
  :sets_mode(0o644),
  :waits,
  :waits,
]

// Each step has a place, another for a rename, and a time for a wait.
type Edits = List<List<(Choice, Place, Place, Stay)>>
  where it.size <= 4 and it.all(burst => burst.size <= 5)

// Rewords a report as if LH had never had a complete version.
fn without_older_version(report: Str) -> Text {
  counts = "its last complete version counts"
  if not report.contains(counts) { return report }
  report.replace(counts, "it isn't counted").replace(", LH 1", "")
}

test "once the changes stop, the last report says what --once does" (bursts: Edits) with scenarios {
  with_watcher(process => on_host(() => {
    for burst in bursts {
      for (choice, place, other, stay_ms) in burst {
        pause = Duration.from_ms(stay_ms)
        carry_out(pick(edits, choice), Target { path: place.path, aside: other.path, pause })
      }

      expect without_older_version(settled_report(process))
        == run_command("{arguments} --once").stdout.trim()
    }

    expect not process.stderr().lower_ascii().contains("af.txt")
  }))
}
