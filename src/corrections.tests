import ./helpers { mistakes_in, printed }

test "a canceled goal counts on no line, not even before its cancellation" {
  expect printed([
    `10 {goal: Okafor}! {score}.`,
    `11 {goal: Novak}! {score}.`,
    `13 The referee rules out {cancel 10}. {score}.`,
  ])
    == [
      "10'  0-0  Ben Okafor! 0-0.",
      "* Ben Okafor's goal was canceled at 13'.",
      "11'  0-1  Ed Novak! 0-1.",
      "13'  0-1  The referee rules out Ben Okafor's goal. 0-1.",
    ]
}

test "a goal can be canceled in its own entry" {
  expect printed([`10 {goal: Okafor}! No, {cancel 10} is offside.`]) == [
    "10'  0-0  Ben Okafor! No, Ben Okafor's goal is offside.",
    "* Ben Okafor's goal was canceled at 10'.",
  ]
}

test "a goal may be named as one, and other events don't count in its number" {
  mark = each(`{cancel 10}`, `{cancel goal 10}`, `{Cancel Goal 10'#1}`)
  expect printed([`10 {yellow: Novak}, {sub: Park for Ashby}, {goal: Okafor}`, "11 {mark}"]) == [
    "10'  0-0  Ed Novak, Jin Park for Tom Ashby, Ben Okafor",
    "* Ben Okafor's goal was canceled at 11'.",
    "11'  0-0  Ben Okafor's goal",
  ]
}

test "a goal follows its new scorer, and the change that's typed last wins" {
  expect printed([
    `45+1 {goal: Okafor}`,
    `50 {change 45+1 to own goal: Novak}`,
    `HT {change 45+1' to goal: Muller}`,
  ])
    == [
      "45+1'  0-1  Jan Müller",
      "* Changed at 50' from Ben Okafor's goal to Ed Novak's own goal.",
      "* Changed at HT from Ed Novak's own goal to Jan Müller's goal.",
      "HT  0-1  Jan Müller",
      "50'  0-1  Ed Novak",
    ]
}

test "a number picks one of a minute's goals, and canceling doesn't renumber them" {
  expect printed([
    `10 {goal: Okafor}`,
    `10 {goal: Novak}`,
    `11 {cancel 10#1}`,
    `12 {change 10#2 to goal: Muller}`,
  ])
    == [
      "10'  0-0  Ben Okafor",
      "* Ben Okafor's goal was canceled at 11'.",
      "10'  0-1  Jan Müller",
      "* Changed at 12' from Ed Novak's goal to Jan Müller's goal.",
      "11'  0-1  Ben Okafor's goal",
      "12'  0-1  Jan Müller",
    ]
}

test "a correction that can't be applied is a mistake" {
  expect mistakes_in([
    `20 {cancel 10}`,
    `10 {goal: Okafor} {goal: Novak}`,
    `20 {cancel 10}`,
    `20 {cancel 10#3}`,
    `20 {change 10#1 to goal: Okafor}`,
    `21 {cancel 10#1}`,
    `22 {cancel 10#1}`,
    `22 {change 10#1 to goal: Ashby}`,
    `22 {cancel 10}`,
    `45+1 {goal: Okafor}`,
    `50 {cancel 45} {cancel 46}`,
  ])
    == [
      "7: no goal at 10' has been reported so far",
      "9: 2 goals were reported at 10', so say which, as in 10'#2: "
        + "#1 is Ben Okafor's goal, #2 is Ed Novak's goal",
      "10: no goal at 10'#3 has been reported so far",
      "11: that's already Ben Okafor's goal",
      "13: the goal at 10' was already canceled at 21'",
      "14: the goal at 10' was already canceled at 21'",
      "15: 2 goals were reported at 10', so say which, as in 10'#2: "
        + "#1 is Ben Okafor's goal (canceled), #2 is Ed Novak's goal",
      "17: no goal at 45' has been reported so far",
      "17: no goal at 46' has been reported so far",
    ]
}

test "a correction that can't be read is a mistake" {
  expect mistakes_in([
    `9 {cancel 10}`,
    `20 {cancel Okafor}`,
    `20 {cancel 10#0}`,
    `20 {change 10 to card: Okafor}`,
    `20 {cancel 10: Okafor}`,
  ])
    == [
      "7: an entry at 9' can't correct 10', which is later",
      `8: expected a time such as 12', 45+2', HT or FT, but found "okafor"`,
      `9: expected a goal such as 12 or 12#2, but found "10#0"`,
      `10: {change 10 to card: Okafor} isn't a mark`,
      `11: {cancel 10: Okafor} isn't a mark`,
    ]
}

test "a missed event gets a line at its own time, and counts from there" {
  expect printed([
    `30 {score}`,
    `HT {score}`,
    `50 We missed {add 45+2 goal: Novak}, and {add 30 yellow: Ashby}.`,
    `51 Also {add HT sub: Park for Okafor}.`,
  ])
    == [
      "30'  0-0  0-0",
      "30'  0-0  Yellow card: Tom Ashby.",
      "* Added at 50'.",
      "45+2'  0-1  Goal: Ed Novak.",
      "* Added at 50'.",
      "HT  0-1  0-1",
      "HT  0-1  Substitution: Jin Park for Ben Okafor.",
      "* Added at 51'.",
      "50'  0-1  We missed Ed Novak, and Tom Ashby.",
      "51'  0-1  Also Jin Park for Ben Okafor.",
    ]
}

test "an added goal can be corrected in its turn" {
  expect printed([`20 {add 10 goal: Novak}`, `30 {change 10 to own goal: Novak}`]) == [
    "10'  1-0  Own goal: Ed Novak.",
    "* Added at 20'.",
    "* Changed at 30' from Ed Novak's goal to Ed Novak's own goal.",
    "20'  1-0  Ed Novak",
    "30'  1-0  Ed Novak",
  ]
}

test "a goal that's added at the entry's own time counts in its score, and can't be any later" {
  expect printed([`20 {add 20 goal: Novak}, {score}`]) == ["20'  0-1  Ed Novak, 0-1"]
  expect mistakes_in([`45+3 {add 46 goal: Novak}`])
    == ["7: an entry at 45+3' can't correct 46', which is later"]
}
