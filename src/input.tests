import ./helpers { mistakes_in, mistakes_in_file }

test "a line that isn't UTF-8 is a mistake" {
  expect mistakes_in_file(concat(["home: Town\naway: M", [u8(0xfc)], "nster"]))
    == ["2: the line isn't UTF-8"]
}

const two_sheets = "home: Town\nstarting: 7 Ben Okafor\naway: Rovers"

test "added time with a space before it is a mistake" {
  expect mistakes_in([`90+1 Still {score}.`, `90 +3 {goal: Okafor} scores.`], two_sheets)
    == [`5: added time has no space before its "+", so write it like 90+3`]
}

test "no space inside added time gets an entry or a correction accepted at another time" {
  minute = each(45, 90, 105, 120)
  for apostrophe in ["", "'", "’"] {
    for space in [" ", "  ", "\t", "\u{a0}", " \u{200e}", " \u{200b} "] {
      for form in ["_+3", "_+3'", "_+_3", "+_3", "_+10"] {
        time = "{minute}{apostrophe}{form.replace("_", space)}"
        for entry in [`_ {goal: Okafor}`, "_", `FT {add _ goal: Okafor}`, `FT {cancel _}`] {
          // This only reads the file, since the cancellation would be refused later in any case.
          expect read("{two_sheets}\n{entry.replace("_", time)}") fails Refusal { mistakes: [_] }
        }
      }
    }
  }
}

test "words may start with a plus sign wherever it couldn't be added time" {
  others: List<Text> = ["45+1", "90+3'", "HT", "ET", "ETHT", "FT"]
  for time in List.filled_by(121, minute => "{minute}") + others {
    is_accepted = mistakes_in(["{time} +1 for effort."], two_sheets).is_empty()
    expect (time, is_accepted) == (time, time is not "45" | "90" | "105" | "120")
    expect mistakes_in(["{time} \{text: +4} is shown.", "{time} It's +4."], two_sheets).is_empty()
  }
}
