// Examples of the accusation, its verdict, and the keys that go on to another game.
import ./player { Player, any_guess, backspace, screen_after, solving_three }

test "an accusation isn't made until it's complete and confirmed" {
  var player = Player()
  expect player.press("!\rc\r").contains("Is coin c heavy")
  expect player.press("+-").contains("You say that coin c is light")
  expect player.press(backspace.repeat(3)).contains("LEFT pan")
  expect player.state.bench.game.verdict is none and player.state.bench.game.record.is_empty()
}

test "the last weighing leads to the accusation, and the only explanation wins" {
  var player = Player(:pocket)
  expect player.press(solving_three).contains("ACCUSE")
  expect player.press(" ").contains("ACCUSE")
  expect player.press(player.deduction()).contains("You win!")
}

test "a lucky guess is answered with another coin" {
  screen = screen_after("ab cd\r!e+\r")
  expect screen.contains("You lose. It could have been true") and screen.contains("f is heavy")
}

test "a coin that the record has cleared is answered too" {
  expect screen_after("ab cd\r!a-\r").contains("The record rules out that coin a is light")
}

test "r starts the same puzzle again" {
  expect screen_after("a b\r{any_guess}r") == screen_after("")
}

test "n goes on to the next puzzle" { expect screen_after("{any_guess}n").contains("18 coins") }

test "after a game, n wraps around to the first puzzle and q quits" {
  var player = Player(:mint)
  ending = "{any_guess}{each("", "\r")}"
  expect player.press("{ending}n").contains("3 coins")
  _ = player.press("{ending}q")
  expect player.session.has_quit()
}
