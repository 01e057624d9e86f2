test "each limit is found under its own span and measure" {
  limits = Limits {
    hour: Capacity.read("44/46/88") else panic("that's a capacity"),
    quarter: Capacity.read("12/0/24") else panic("that's a capacity"),
  }

  expect Measure.all.map(measure => limits.get(:hour, measure)) == [44, 46, 88]
  expect Measure.all.map(measure => limits.get(:quarter, measure)) == [12, 0, 24]
}

test "a capacity is three whole numbers" {
  text = each("", "1/2", "1/2/3/4", "1//3", "-1/2/3", "1/2.5/3", "1/2/99999999999999999999")
  expect Capacity.read(text) is none
}
