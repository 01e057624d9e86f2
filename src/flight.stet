// Airline codes and flight numbers.

// An IATA code such as BA or U2, or an ICAO code such as BAW.
pub type Airline = Text where is_airline_code(it)

fn is_airline_code(text: Str) -> Bool {
  claim result == match text.bytes {
    [a, b] => (is_letter(a) or is_letter(b))
      and (is_letter(a) or '0' <= a <= '9')
      and (is_letter(b) or '0' <= b <= '9')
    [a, b, c] => is_letter(a) and is_letter(b) and is_letter(c)
    else => false
  }

  capitals = text.bytes.count(is_capital)
  digits = text.bytes.count(byte => byte.is_digit())
  (text.size == 2 and capitals >= 1 and capitals + digits == 2)
    or (text.size == 3 and capitals == 3)
}

spec fn is_letter(byte: u8) -> Bool { 'A' <= byte <= 'Z' }

fn is_capital(byte: u8) -> Bool { byte is 'A'..='Z' }

// The number is kept as a number, so that BA012 and BA12 are one flight. The suffix is a letter or
// is empty.
pub data Flight { airline: Airline, number: Size, suffix: Text = "" }
pub Flight is Ordered

pub Flight is Shown {
  fn text(self) -> Text { "{@airline}{@number}{@suffix}" }
}

// Reads a flight such as BA123, U21234 or BAW12A.
pub fn Flight.parse(text: Str) -> Flight? {
  claim if result is some(flight) { spells_flight(text, flight) }
  claim every flight: Flight {
    if spells_flight(text, flight) { result == flight }
  }

  code_size = if is_capital(try text.get(2)) { 3 } else { 2 }
  suffix_start = if is_capital(text[text.size - 1]) { text.size - 1 } else { text.size }
  digits = try text.slice(code_size, suffix_start)
  Flight {
    airline: try Airline.of(try text.slice(0, code_size)),
    number: try Size.of(try digits.parse_digits(10)),
    suffix: try text.slice(suffix_start, text.size),
  }
}

// Whether a word is the flight's airline, its number in digits, and then a capital or nothing.
pub spec fn spells_flight(word: [u8], flight: Flight) -> Bool {
  start = flight.airline.size
  end = word.size - flight.suffix.size
  start < end
    and word[..start] == flight.airline.bytes
    and word[start..end].parse_digits(10) == flight.number
    and word[end..] == flight.suffix.bytes
    and (flight.suffix.size == 0 or (flight.suffix.size == 1 and is_letter(flight.suffix[0])))
}
