fn is_name_of(typed: Str, full_name: Str) -> Bool { fits(words(typed), words(full_name)) }

test "any of a name's words fit, in their order" {
  typed = each("Silva", "Marco", "Marco Silva", "Marco da Silva", "M. Silva", "M.Silva", "Marco S.")
  expect is_name_of(typed, "Marco da Silva")
  expect is_name_of(each("Arnold", "Alexander Arnold"), "Theo Alexander-Arnold")
}

test "part of a word, a wrong word or a wrong order doesn't fit" {
  typed = each("", "?", "Silv", "Silvas", "Rui Silva", "R. Silva", "Silva Marco", "M.", "M. S.")
  expect not is_name_of(typed, "Marco da Silva")
  expect not is_name_of("O'Neil", "Oscar Neil")
}

test "case, accents and the kind of apostrophe don't matter" {
  expect is_name_of(each("MÜLLER", "muller", "Mu\u{308}ller"), "Jan Müller")
  expect is_name_of("Lukasz Odegaard", "Łukasz Ødegaard")
  expect is_name_of("Ilkay Isik", "İlkay Işık")
  expect is_name_of("Gross", "Peter Groß")
  expect is_name_of(each("O’Neil", "ONeil", "O'Neil's", "'O'Neil's'"), "Sean O'Neil")
  expect is_name_of("민수", "김 민수")
}

test "no invisible character changes the words, wherever it stands" {
  text = "J.-P. O'Neil's"
  for code in 0..=0x10ffff {
    c = Char.of(u32(code)) else continue
    if not unicode.is_default_ignorable(c) { continue }
    for at in 0..=text.size { expect words("{text[..at]}{c}{text[at..]}") == words(text) }
  }
}

test "no kind of apostrophe changes the words, wherever it stands" {
  apostrophe = each("‘", "’", "‛", "`", "´", "ʻ", "ʼ", "′", "＇")
  text = "J. ONeils run"
  for at in 0..=text.size {
    expect words("{text[..at]}{apostrophe}{text[at..]}") == words("{text[..at]}'{text[at..]}")
  }
}
