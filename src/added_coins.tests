// Examples of games with added coins, played by their keys.
import ./player {
  Player, any_guess, backspace, escape, keys_to_add_coins, left_arrow, right_arrow, smallest_window,
}

// The six-coin purse. All three weighings are level, and the second is the slip.
fn lost_six(size: (Int, Int) = (80, 24)) -> Player {
  var player = Player.at_menu(size)
  _ = player.sees("2{any_guess}+a b\rcd ab\re a\rf+\r")
  player
}

test "+ at the verdict starts a fresh game with one more coin, in which + marks as usual" {
  var player = Player.at_menu()
  _ = player.sees("2{each("", "a b\r??-e")}{any_guess}")
  expect player.offer("+") == "one more coin"
  expect player.sees("+").title() == "The purse: 6 coins 3 weighings left ●●●"
  shown = player.press("")
  expect shown.contains(
    "a b c d e f\nno. 1 · · · · · · 0 against 0\nno. 2\nno. 3\nmarks ± ± ± ± ± ±"
  )
  expect player.press("g") == shown and player.press(backspace) == shown
  expect not player.state.bench.used_hint
  expect player.sees("abc def\r").balance().tilt is not :level
  marked = player.press("+f")
  expect marked.starts_with("The purse: 6 coins") and marked.contains("marks ± ± ± ± ± +\n")
}

test "the verdict and the replay count the added coin" {
  var player = lost_six()
  expect player.press("").count("level") == 3 and player.says("").starts_with("You lose.")
  expect player.sees("").row("false").note == "f is light"
  screen = player.sees("\r")
  notes = ["start", "no. 1", "no. 2", "no. 3"].map(label => screen.row(label).note)
  expect notes == ["12 left", "8 left", "4 left, slipped", "2 left"]
}

test "practice keeps the added coin, and + does nothing until I'm back in the real game" {
  var player = lost_six()
  verdict = player.press("")
  expect player.sees("p").title() == "The purse: 6 coins practice 2 weighings left ●●○"
  shown = player.press("{any_guess}{each("", "\r")}")
  expect player.offer("+") is none and player.press("+") == shown
  expect player.press("o") == verdict
  expect player.sees("+").title() == "The purse: 7 coins 3 weighings left ●●●"
}

test "r keeps the added coin, and n starts the next listed puzzle, even after practice" {
  (key, title) = each(("r", "The purse: 6 coins"), ("n", "The till: 9 coins"))
  var player = lost_six()
  _ = player.press(each("", "p{any_guess}") + each("", "\r"))
  expect player.sees(key).title() == "{title} 3 weighings left ●●●"
}

test "the menu lists and starts a puzzle without its added coins, even when it has to ask" {
  (before, keys) = each(("", "\r"), ("", "2"), ("ra b\r", "\ry"))
  var player = lost_six()
  expect player.sees(before + escape).style_of("The purse").reverse
  expect player.press("").contains("2 The purse 5 coins, 3 weighings")
  expect player.sees(keys).title() == "The purse: 5 coins 3 weighings left ●●●"
}

// Follows the hints to a win, and returns the verdict's words.
fn win_by_hints(edit player: Player) -> Text {
  while not player.says("??").contains("only explanation") { _ = player.press("\r") }
  player.win()
}

test "+ works in the replay, and a win with the added coin earns no star" {
  var player = Player.at_menu(each((60, 22), (80, 24)))
  expect player.sees("3{any_guess}\r+").title() == "The till: 10 coins 3 weighings left ●●●"
  expect win_by_hints(edit player).ends_with("But a game with added coins earns no star.")
  expect not player.press(escape).contains("won")
}

test "+ works after a win, and an unaided win with the added coin doesn't better that star" {
  var player = Player(:purse)
  expect not win_by_hints(edit player).contains("no star")

  // These solve six coins whatever the results.
  _ = player.press("+ad cf\rbe af\rce bf\r")
  expect player.win().ends_with("earns no star.")
  expect player.press(escape).contains("5 coins, 3 weighings ☆ won with hints")
}

test "+ isn't offered, and only says why, when one more coin couldn't be won" {
  (digit, added, coins, weighings) = each(
    (1, 0, 3, 2),
    (2, 7, 12, 3),
    (3, 3, 12, 3),
    (4, 0, 12, 3),
    (5, 21, 39, 4),
    (6, 13, 39, 4),
    (7, 0, 39, 4),
  )
  var player = Player.at_menu(each(smallest_window(coins), (80, 24)))
  before = player.sees("{digit}{keys_to_add_coins(added)}{any_guess}{each("", "\r")}")
  (bench, screen) = (copy player.state.bench, player.state.screen)
  expect before.title().contains(": {coins} coins") and player.offer("+") is none
  after = player.sees("+")
  expect after.message()
    == "No method is sure to win with {coins + 1} coins in {weighings} weighings."
  expect after.title() == before.title() and after.offers() == before.offers()
  expect player.state.bench == bench
  expect (screen, player.state.screen) is (:game(_), :game(_)) | (:replay(0, _), :replay(0, _))
}

test "the reason stays until a key does something, and that key does its usual job" {
  var player = Player(:dozen, (60, 22)), usual = Player(:dozen, (60, 22))
  played = each(any_guess, "a b\r{any_guess}") + each("", "\r", "\r ")
  _ = usual.sees(played)
  _ = player.sees("{played}+")
  (before, refused) = (usual.press(""), player.press(""))
  expect refused != before and player.press("+") == refused

  key = each("\r", " ", left_arrow, right_arrow, backspace, escape, "p", "o", "r", "n", "x")
  after = usual.press(key)
  expect player.press(key) == if after == before { refused } else { after }
  expect player.press(escape) == usual.press(escape) and player.press(escape) == usual.press(escape)
}

test "the reason outlasts the swing of the beam, and q still quits" {
  var player = Player()
  _ = player.press("a b\r{any_guess}+")
  player.session.advance(1s)
  expect player.state.is_swinging() and player.says("").starts_with("No method")
  _ = player.press("q")
  expect player.session.has_quit()
}

test "the reason outlasts a window that's too small, in which r and q do nothing" {
  var player = Player.at_menu()
  _ = player.press("4{any_guess}+")
  player.session.resize((40, 10))
  expect player.press("") == player.press("rq") and not player.session.has_quit()
  player.session.resize((80, 24))
  expect player.says("") == "No method is sure to win with 13 coins in 3 weighings."
  expect player.sees("r").title() == "The classic dozen: 12 coins 3 weighings left ●●●"
  expect player.says("").contains("load the LEFT pan")
}

test "+ says nothing after practice, even at the limit" {
  var player = Player()
  shown = player.press("{any_guess}p{any_guess}{each("", "\r")}")
  expect player.press("+") == shown
}

test "the coin after z is A" {
  var player = Player.at_menu()
  screen = player.sees("6{any_guess}+")
  expect screen.title() == "The treasury: 27 coins 4 weighings left ●●●●"
  expect screen.offers().has(("a-z A", "coin"))
  expect player.sees("A a\r").row("no. 1").note == "level"
  replay = player.sees("!b+\r\r")
  expect replay.row("start").note == "54 left" and replay.row("no. 1").note == "50 left, slipped"
}

test "a game whose added coin needs a wider window says so, and waits" {
  var player = Player(:treasury, (60, 22))
  expect player.press("{any_guess}+").contains("at least 61 by 22")
  _ = player.press("a b\r+")
  player.session.resize((61, 22))
  expect player.sees("").title() == "The treasury: 27 coins 4 weighings left ●●●●"
}

test "the smallest window shows every key at the verdict and all through the replay" {
  var player = lost_six((60, 22))
  for (keys, first_row) in [
    ("", "Enter watch the replay p practice from no. 2"),
    ("\r", "→ forward Enter verdict p practice from no. 1"),
    (right_arrow, "← back → forward Enter verdict p practice from no. 2"),
    (right_arrow, "← back → forward Enter verdict p practice from no. 2"),
    (right_arrow, "← back Enter verdict p practice from no. 2"),
  ] {
    expect player.press(keys)
      .trim()
      .ends_with("\n{first_row}\nr retry + one more coin n next puzzle Esc menu q quit")
  }
}
