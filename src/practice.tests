// Examples of practice, played by their keys.
import ./balance { Tilt, Weighing }
import ./player { Player, any_guess, backspace, escape, right_arrow, solving_three }
import ./screen { load_of }

// All three weighings are level, the second is the slip, and the answer is that e is light.
fn lost_purse() -> Player {
  var player = Player.at_menu()
  _ = player.sees("2a b\r=ab c a\r=c d a\re+\r")
  player
}

fn check_practice_of_lost_purse(edit player: Player) {
  expect player.offer("p") == "practice from no. 2"
  screen = player.sees("p")
  expect screen.title() == "The purse: 5 coins practice 2 weighings left ●●○"
  expect screen.balance() == Weighing { load: load_of(5, "a", "b"), tilt: :level }
  shown = player.press("")
  expect shown.contains(
    "no. 1 L= R= · · · level\nno. 2 · · · · · 0 against 0\nno. 3\nmarks = = ± ± ±"
  )
  expect player.offer("Backspace") is none and player.offer("/") is none
  expect player.press(backspace) == shown and player.press("/") == shown
  expect player.press("c").contains("no. 2 · · L · · 1 against 0")
}

test "p at the verdict plays on from before the slip, with the marks that I had" {
  var player = lost_purse()
  check_practice_of_lost_purse(edit player)
}

test "p at any later step of the replay gives that same game" {
  var player = lost_purse()
  _ = player.press("\r" + right_arrow.repeat(each(1..=3)))
  check_practice_of_lost_purse(edit player)
}

test "p at the start of the replay carries nothing over, but the menu still asks" {
  var player = lost_purse()
  expect player.press("\r").contains("p practice from no. 1")
  expect player.sees("p").title() == "The purse: 5 coins practice 3 weighings left ●●●"
  expect player.press("").contains("no. 1 · · · · · 0 against 0\nno. 2\nno. 3\nmarks ± ± ± ± ±")
  expect player.press("{escape}4").contains("Abandon your practice of The purse?")
  expect player.sees("y").title() == "The classic dozen: 12 coins 3 weighings left ●●●"
}

test "after a guess, p brings back the marks that I accused with, but not the pans" {
  var player = Player(:purse)
  shown = player.press("a b\rc d+ae{any_guess}p")
  expect shown.contains("no. 2 · · · · · 0 against 0\nno. 3\nmarks + ± ± ± +")
  expect player.press(backspace) == shown
}

test "a practice game starts with the beam at rest" {
  var player = lost_purse()
  _ = player.press("\r{right_arrow}p")
  expect not player.state.is_swinging()
}

test "a practice win earns no star, and says so" {
  var player = Player(:pocket, (60, 22))
  _ = player.press("{any_guess}p{solving_three}")
  expect player.win().ends_with("practice earns no star.")
  expect not player.press(escape).contains("won")
}

test "a practice win doesn't better a star, but a retry after it does" {
  var player = Player(:pocket)
  for (keys, award) in [("?{backspace}", "☆"), ("{escape}\rp", "☆"), ("{escape}r", "★")] {
    _ = player.press(keys + solving_three)
    expect player.win().contains("no star") == keys.ends_with("p")
    expect player.press(escape).contains("2 weighings {award} won")
  }
}

test "o brings back the real game at its verdict, however many practice games lie between" {
  var player = lost_purse()
  (verdict, bench) = (player.press(""), copy player.state.bench)
  _ = player.press(
    "p+a c d\r{any_guess}".repeat(each(1..=3)) + each("", "\r", "\r{right_arrow}", "\rp{any_guess}")
  )
  expect player.offer("o") == "original game"
  expect player.press("o") == verdict and player.state.bench == bench
  check_practice_of_lost_purse(edit player)
}

test "o does nothing after a real game, even one that followed practice" {
  var player = lost_purse()
  _ = player.press(each("", "p{any_guess}o", "p{any_guess}r{any_guess}", "p{escape}1y{any_guess}"))
  shown = player.press(each("", "\r"))
  expect player.offer("o") is none and player.press("o") == shown
}

test "after a practice game's verdict, the menu starts a puzzle at once and forgets the real game" {
  var player = Player.at_menu()
  expect player.press("2{any_guess}p!b+\r{escape}3").starts_with("The till: 9 coins")
  verdict = player.press(any_guess)
  expect player.offer("o") is none and player.press("o") == verdict
}

test "r and n start real games after practice" {
  (key, title) = each(("r", "The purse: 5 coins"), ("n", "The till: 9 coins"))
  var player = lost_purse()
  expect player.sees("p{any_guess}{each("", "\r")}{key}").title() == "{title} 3 weighings left ●●●"
}

test "before a verdict, p and o are only coins" {
  var player = Player(:strongbox)
  expect player.sees("{each("", "{any_guess}p")}p o").balance().load == load_of(18, "p", "o")
}

test "the menu asks before it abandons practice, even if all its weighings were carried over" {
  var player = lost_purse()
  shown = player.press("p")
  expect player.press("{escape}4").contains("Abandon your practice of The purse?")
  expect player.press("n{escape}") == shown
  expect player.sees("{escape}4y").title() == "The classic dozen: 12 coins 3 weighings left ●●●"
}

// Presses / until the balance shows this result.
fn stop_at(edit player: Player, tilt: Tilt) {
  for keys in ["", "/", "/"] {
    if player.sees(keys).balance().tilt == tilt { return }
  }

  panic("/ never gave {tilt}")
}

fn check_round(edit player: Player, tilts: [Tilt], allowance: Str) {
  stop_at(edit player, tilts[tilts.size - 1])
  for tilt in tilts {
    expect player.offer("/") == "other result"
    screen = player.sees("/")
    expect screen.balance().tilt == tilt and screen.title().contains(allowance)
  }
}

// Practices the lost purse, goes round the results of both new weighings, and wins.
fn won_practice() -> Player {
  var player = lost_purse()
  _ = player.press("pc d\r")
  check_round(edit player, [:right_down, :left_down, :level], "1 weighing left")
  _ = player.press("e a\r")
  check_round(edit player, [:right_down, :left_down], "0 weighings left")
  expect player.says("e+\r")
    == "You win! I admit it: coin e is heavy. Nothing else fits the record. But practice earns no star."
  player
}

test "/ goes round the tied results, and the verdict and the replay follow it" {
  var player = won_practice()
  screen = player.sees("\r")
  notes = ["start", "no. 1", "no. 2", "no. 3"].map(label => screen.row(label).note)
  expect notes == ["10 left", "6 left", "2 left", "1 left"] and screen.title().contains("practice")
  expect player.press(right_arrow.repeat(3)).contains("p practice from no. 3")
  expect not player.press(escape).contains("won")
}

test "the real game is as it was after practice has changed its results" {
  var player = won_practice(), untouched = lost_purse()
  shown = player.press("p{any_guess}o")
  expect shown.count("level") == 3 and shown.contains("e is light") and shown == untouched.press("")
  expect player.sees("").title() == "The purse: 5 coins 0 weighings left ○○○"
  expect player.sees("\r").row("no. 2").note == "4 left, slipped"
  _ = player.press("\r")
  check_practice_of_lost_purse(edit player)
}

test "/ changes a carried result, and drops what I've done since that weighing" {
  var player = Player.at_menu(seed: each(1..=6))
  first = player.sees("4abcd efgh\r").balance()
  real = player.press("")
  expect player.offer("/") is none and player.press("/") == real

  carried = player.sees("+i{any_guess}p")
  expect carried.balance() == first and carried.title().contains("2 weighings left")
  expect carried.row("marks").cells[8] == "+"

  changed = player.sees("b/")
  expect (first.tilt, changed.balance().tilt) is (:left_down, :level)
    | (:level, :right_down)
    | (:right_down, :left_down)
  expect changed.row("no. 2").note == "0 against 0" and changed.row("marks").cells[8] == "±"
  expect player.sees("//").balance() == first
  stop_at(edit player, :level)
  expect player.press("?").contains("marks = = = = = = = = ± ± ± ±")
}

test "going all the way round leaves me just as the weighing did, with the beam swinging" {
  var player = Player()
  weighed = player.press("{any_guess}p-k abcd efgh\r")
  _ = player.sees(each("", "a b", "+ak", "!a+", "??", "a\r"))
  expect player.press("///") == weighed and player.state.is_swinging()
  expect player.press(backspace) == weighed
}

test "/ drops nothing when there's no other result, and does nothing after the verdict" {
  var player = Player()
  _ = player.sees(
    "{any_guess}p"
      + each("+a b", "a b\r+a b!c", "abcd efgh\r{any_guess}", "abcd efgh\r{any_guess}\r ")
  )
  shown = player.press("")
  expect player.offer("/") is none
  expect player.press("/") == shown and not player.state.is_swinging()
}

test "the smallest window shows the whole title bar and every key" {
  var player = Player.at_menu((60, 22))
  shown = player.press("4abcd efgh\r{any_guess}pa b").trim()
  expect shown.starts_with("The classic dozen: 12 coins practice 2 weighings left ●●○\n")
  expect shown.ends_with(
    "\na-l coin Space switch pan Backspace undo Enter weigh\n+ - = mark ! accuse ? hint / other result Esc menu"
  )
  expect player.press("!a+").contains("\n+ heavy - light = mark ? hint / other result Esc menu")
  expect player.press(" \r{any_guess}\r{right_arrow}")
    .trim()
    .ends_with(
      "\n← back → forward Enter verdict p practice from no. 2\no original game r retry n next puzzle Esc menu q quit"
    )
}
