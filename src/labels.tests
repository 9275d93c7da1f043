test "a lone letter or a number is found after any opening parenthesis, closed or not" {
  expect lone_letters("J (B) Silva (Benny) ( ) ((c) x) (96") == ["B", "c", "96"]
}

test "a label without its lone letters has all its other words" {
  expect read_without_lone_letters(each("J. (B) Silva", "(c)J. Silva (9")) == read("J. Silva")
  expect read_without_lone_letters("Jo (Benny) Silva") == read("Jo Benny Silva")
}
