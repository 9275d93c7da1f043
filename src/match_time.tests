test "reads the ways that reporters write a time" {
  expect parse(each("12", "12'", "12’")) == :play(12, 0)
  expect parse(each("45+2", "45+2'", "45'+2'")) == :play(45, 2)
  expect parse("0") == :play(0, 0)
  expect parse("90+11") == :play(90, 11)
  expect parse("105+1") == :play(105, 1)
  expect parse("120+3") == :play(120, 3)
  expect parse(each("HT", "ht")) == :half_time
  expect parse(each("ET", "et")) == :before_extra_time
  expect parse(each("ETHT", "etht")) == :extra_half_time
  expect parse("FT") == :full_time
}

test "refuses a time that no match has" {
  expect parse(each("", "'", "-1", "+2", "121", "44+1", "45+", "45+0", "45+1+1", "12x")) is none
  expect parse(each("99999999999999999999", "45+99999999999999999999")) is none
}

test "times are in match order, and print as they're written" {
  texts: List<Text> = [
    "0'", "9'", "45'", "45+2'", "45+10'", "HT", "46'", "90+7'", "ET", "91'", "105+3'", "ETHT",
    "106'", "120+1'", "FT",
  ]
  times = texts.filter_map(text => parse(text))
  expect times.map(time => "{time}") == texts
  for at in 1..times.size { expect times[at - 1].is_before(times[at]) }
}
