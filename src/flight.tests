test "a flight is an airline's code, a number and perhaps a letter" {
  expect Flight.parse("BA123") == Flight { airline: "BA", number: 123 }
  expect Flight.parse("U21234") == Flight { airline: "U2", number: 1234 }
  expect Flight.parse("9W7") == Flight { airline: "9W", number: 7 }
  expect Flight.parse("BAW12A") == Flight { airline: "BAW", number: 12, suffix: "A" }
}

test "leading zeros don't make another flight" {
  expect Flight.parse("BA0012") == Flight { airline: "BA", number: 12 }
}

test "anything else is refused" {
  text = each(
    "",
    "BA",
    "BAW",
    "BAWX",
    "ba12",
    "1234",
    "BA12AB",
    "BA-1",
    "B2A1",
    "Bé1",
    "BA1é",
    "BA99999999999999999999",
  )
  expect Flight.parse(text) is none
}

type Pick = Int where 0 <= it < 6

test "any text is refused, or is a flight that reads back the same" (picks: [Pick; 5], size: Pick) {
  text = picks[..size].map(pick => ["B", "A", "0", "7", "é", "-"][pick]).join("")
  if Flight.parse(text) is some(parsed) { expect Flight.parse("{parsed}") == parsed }
}
