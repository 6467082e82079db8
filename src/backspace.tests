// Examples of what Backspace undoes.
import ./player { Player, backspace, left_arrow, right_arrow, screen_after, solving_three }
import ./screen { letter }

test "Backspace takes back the latest coin, and returns to its pan" {
  expect screen_after("ba c{backspace}{backspace}d")
    .contains("no. 1 · L · L · · · · · · · · 2 against 0")
}

test "Backspace undoes a mark, or a coin's leaving its pan, and moves no other coin" {
  (before, slip) = each(("abcd efgh+", "a"), ("ab", "a"), ("a ", "a"))
  expect screen_after("{before}{slip}{backspace}") == screen_after(before)
}

test "Backspace works on a terminal that sends it as Ctrl-H" {
  expect screen_after("ab\x08") == screen_after("a")
}

test "Backspace brings back the pans that a hint replaced" {
  var player = Player.at_menu()
  expect player.press("2e?").contains("no. 1 L L R R · 2 against 2")
  expect player.press(backspace).contains("no. 1 · · · · L 1 against 0")
}

test "Backspace undoes a hint after the last weighing, when the game is asking for a name" {
  var player = Player(:pocket)
  before = player.press("{solving_three}=abc ")
  expect player.press("?") != before
  expect player.press(backspace) == before
}

test "Backspace brings back the accusation that a hint dropped, and says what letters now do" {
  var player = Player(:dozen, (60, 22))
  before = player.says(each("!a", "!a+"))
  expect player.says("?{backspace}") == "{before} To ACCUSE another coin, press its letter."
  expect player.says("b") == "Is coin b heavy (+) or light (-)?"
}

table Mode | key: Str {
  left     | left_arrow
  right    | right_arrow
  heavy    | "+"
  light    | "-"
  genuine  | "="
}

// A coin's letter, or else a hint. There are few coins, so that the same one often comes up again.
data Move { mode: Mode, coin: Coin? }
type Coin = Int where 0 <= it < 5

test "Backspace retraces any letters and hints, as far back as the last weighing" (
  weighed: Bool,
  moves: List<Move>,
) {
  var player = Player(:purse), screens = List<Text>()
  if weighed { _ = player.press("+a ??\r") }
  for move in moves.first_items(12) {
    screens.push(player.press(move.mode.key))
    _ = player.press(if move.coin is some(coin) { letter(coin) } else { "?" })
  }

  for screen in reverse screens { expect player.press(backspace) == screen }
  earliest = player.press("")
  expect player.press(backspace) == earliest
}
