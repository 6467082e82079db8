// Examples of loading the pans and weighing them, and of weighings that are refused.
import ./player { Player, keys_to_load, right_arrow, screen_after, solving_three }

test "letters load one pan, and after Space or an arrow the other" {
  switch = each(" ", right_arrow)
  expect screen_after("ab{switch}d").contains("no. 1 L L · R · · · · · · · · 2 against 1")
}

test "a coin's letter takes it off again, or moves it across" {
  expect screen_after("abca b").contains("no. 1 · R L · · · · · · · · · 1 against 1")
}

test "a letter beyond the last coin does nothing" { expect screen_after("mzA") == screen_after("") }

test "the largest puzzle goes on into capital letters" {
  var player = Player(:mint)
  screen = player.press("a AM")
  expect screen.contains("a-z A-M coin")
  expect screen.contains("no. 1 L·· ··· ··· ··· ··· ··· ··· ··· ··R ··· ··· ··· ··R 1 against 2")
}

test "a weighing joins the record and empties the pans" {
  screen = screen_after("ab cd\r")
  expect screen.contains("no. 1 L= L= R= R= · · · · · · · · level")
  expect screen.contains("0 against 0") and screen.contains("2 weighings left")
}

test "uneven or empty pans are refused, and cost nothing" {
  (keys, reason) = each(("ab c\r", "same number"), ("\r", "empty"))
  expect screen_after(keys).contains(reason) and screen_after(keys).contains("3 weighings left")
}

test "a refused weighing ends the marking, and keeps the marks" {
  var player = Player()
  screen = player.press("+ab\ra")
  expect screen.contains("no. 1 L · ·") and screen.contains("marks + + ±")
  expect screen.contains("3 weighings left")
}

test "a refusal of uneven pans says what letters now do, and keeps the pans" {
  var player = Player()
  said = player.says("ab c+d\r")
  expect said.contains("uneven") and said.contains("letters to load the LEFT pan")
  screen = player.sees(" e\r")
  expect keys_to_load(screen.balance().load) == "ab ce"
  expect screen.row("marks").cells[3] == "+"
}

test "a refusal leaves the right pan chosen" {
  var player = Player()
  expect player.says("ab c\r").contains("letters to load the RIGHT pan")
  expect player.press("d").contains("2 against 2")
}

test "a weighing beyond the allowance is refused, and the game asks for the accusation" {
  var player = Player(:pocket)
  expect player.says("{solving_three}=\r")
    == "You have no weighings left. Which coin do you ACCUSE? Press its letter."
  expect player.says("b") == "Is coin b heavy (+) or light (-)?"
}
