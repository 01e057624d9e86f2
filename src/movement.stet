// One flight's arrival or departure, and the minutes of the day.
import ./flight { Flight }

pub const minutes_per_day = 24 * 60

// Minutes since midnight.
pub type Minute = Int where 0 <= it < minutes_per_day

pub table Direction | code: Str {
  arrival           | "ARR"
  departure         | "DEP"
}

pub data Movement { minute: Minute, flight: Flight, direction: Direction }

// Shows a movement as a schedule file has it, such as 07:05 ARR BA123.
pub Movement is Shown {
  fn text(self) -> Text { "{clock_time(@minute)} {@direction.code} {@flight}" }
}

pub fn clock_time(minute: Minute) -> Text {
  claim spells_time(result, minute)

  "{(minute / 60).zero_pad(2)}:{(minute % 60).zero_pad(2)}"
}

pub spec fn spells_time(word: [u8], minute: Int) -> Bool {
  word.size == 5
    and word[0] == '0' + minute / 600
    and word[1] == '0' + minute / 60 % 10
    and word[2] == ':'
    and word[3] == '0' + minute % 60 / 10
    and word[4] == '0' + minute % 10
}

expect clock_time(0) == "00:00" and clock_time(425) == "07:05" and clock_time(1439) == "23:59"
