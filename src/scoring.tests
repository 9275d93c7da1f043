import ./helpers { mistakes_in, printed }

test "an own goal counts for the other side" {
  expect printed([
    `1 It's {score}.`,
    `2 {goal: Okafor}, {score}.`,
    `3 {own goal: Ashby}, {score}.`,
    `4 {goal: Novak}, {score}.`,
    `5 {own goal: Novak}, {score}.`,
  ])
    == [
      "1'  0-0  It's 0-0.",
      "2'  1-0  Ben Okafor, 1-0.",
      "3'  1-1  Tom Ashby, 1-1.",
      "4'  1-2  Ed Novak, 1-2.",
      "5'  2-2  Ed Novak, 2-2.",
    ]
}

test "a line's score includes its goal, even if the score is given first" {
  expect printed([`2 Goal! {score}! It's {goal: Okafor}.`])
    == ["2'  1-0  Goal! 1-0! It's Ben Okafor."]
}

test "a score between two goals of one entry is a mistake" {
  expect mistakes_in([`2 {goal: Okafor} makes it {score}, but {goal: Novak} replies.`])
    == [`7: {score} is between two goals, so give each goal an entry of its own`]
  expect printed([`2 {goal: Okafor} and {goal: Novak} make it {score}.`])
    == ["2'  1-1  Ben Okafor and Ed Novak make it 1-1."]
}

test "a goal in first-half added time counts before the second half, whenever it's typed" {
  expect printed([`46 {goal: Novak}`, `HT {score}`, `45+4 {goal: Okafor}`, `45 {score}`])
    == ["45'  0-0  0-0", "45+4'  1-0  Ben Okafor", "HT  1-0  1-0", "46'  1-1  Ed Novak"]
}
