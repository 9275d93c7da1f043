test "parentheses pair up if each is opened and then closed" {
  expect pair_up(each("", "Al", "(a) (b)", "(a (b))"))
  expect not pair_up(each("(", ")", ")(", "(a))(", "((a)"))
}

test "only an = outside parentheses is cut at" {
  expect cut_at_equals("Al (a = (b = c)) = Ace = B") == ("Al (a = (b = c))", " Ace = B")
  expect cut_at_equals("Al (=)").1 is none
}

test "the last parentheses are cut off whole, even if they have one that was never opened" {
  team = each("Town", "Town (W)", "Rovers W)", "")
  expect cut_last("Jo (B) Silva ({team})") == ("Jo (B) Silva", team)
  expect cut_last(each("Silva", "Jo (B) Silva", "Silva)")).1 is none
}
