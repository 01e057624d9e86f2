// Decides when to look at each airline's file, from what the system says has happened to it.
import unix { ChangeKind }
import ./flight { Airline }

// A file that's removed or created is often being replaced, so it's given this long to settle. A
// file that's open or unreadable is tried again this often.
pub const settle_time = 250ms

pub type Agenda {
  due_at: Map<Airline, MonotonicTime> = Map(),
  // The files that have been written to, and not closed since.
  unclosed: Set<Airline> = Set(),
}

pub fn Agenda.new() -> Agenda { Agenda {} }

pub fn Agenda.note(edit self, airline: Airline, kind: ChangeKind, now: MonotonicTime) {
  match kind {
    :closed_after_write | :moved_here => {
      @unclosed.swap_remove(airline)
      @due_at[airline] = now
    }
    // Some SFTP servers put a finished file in place by a hard link, which is only :created.
    :created | :removed | :moved_away => {
      @unclosed.swap_remove(airline)
      @look_later(airline, now)
    }
    :written => {
      @unclosed.add(airline)
      @look_later(airline, now)
    }
    :metadata_changed | :watch_ended | :events_lost | :unreadable => {}
  }
}

// An earlier time stands, so that a stream of changes can't put the look off for ever.
pub fn Agenda.look_later(edit self, airline: Airline, now: MonotonicTime) {
  if not @due_at.has(airline) { @due_at[airline] = now + settle_time }
}

// Makes these files due now. It forgets which were open, since their closes may have been missed.
pub fn Agenda.start_over(edit self, airlines: [Airline], now: MonotonicTime) {
  @unclosed.clear()
  for airline in airlines { @due_at[airline] = now }
}

pub fn Agenda.seems_open(self, airline: Airline) -> Bool { @unclosed.has(airline) }

pub fn Agenda.next_due(self) -> MonotonicTime? { @due_at.values().min() }

pub fn Agenda.take_due(edit self, now: MonotonicTime) -> List<Airline> {
  due = @due_at.keys().filter(airline => @due_at[airline] <= now)
  @due_at.retain((_, time) => time > now)
  due
}
