// Examples of hints. honesty.tests checks that they're true in any game.
import ./game { Puzzle }
import ./player { Player, backspace, screen_after }

test "a hint first puts the marks right, and then loads the pans" {
  var player = Player(:purse)
  expect player.press("a b\r+a?").contains("marks = = ± ± ±")
  expect player.press("").contains("0 against 0")
  expect player.press("?").contains("no. 2 · · L R · 1 against 1")
}

test "a hint admits it when the win is gone" {
  screen = screen_after("a b\r??")
  expect screen.contains("Too many suspects") and screen.contains("0 against 0")
}

test "a hint that sets my marks, or says that the win is gone, leaves me on my pan" {
  (keys, news, coin) =
    each(("abcd efgh\rab c", "you can still win", "d"), ("a b\rcd e", "Too many suspects", "f"))
  var player = Player()
  said = player.says("{keys}?")
  expect player.press(coin).contains("2 against 2")
  expect said.contains(news) and said.contains("letters to load the RIGHT pan")
}

test "a hint ends the marking, and one that loads the pans goes to the left one, and both say so" {
  var player = Player(:dozen, (60, 22))
  letters = "Type letters to load the LEFT pan, then Space for the right."
  expect player.says("abcd efgh\r{each("", " ")}+i?")
    == "Your marks now match the record, and you can still win. Press ? again to see how. {letters}"
  expect player.says("{each("", " ")}?")
    == "This weighing keeps your sure win. Press Enter to try it. {letters}"
}

test "a hint's promise goes as soon as the pans change" {
  var player = Player()
  expect player.says("?").contains("keeps your sure win")
  expect player.says(each("a", "l", backspace)).starts_with("Type letters to load")
}

test "following the hints wins every puzzle" {
  var player = Player(each(Puzzle.all))
  for _ in 0..player.state.bench.game.puzzle.weighings { _ = player.press("??\r") }
  expect player.press("?").contains("only explanation")
  expect player.press(player.deduction()).contains("You win!")
}
