// Examples of the menu: choosing a puzzle, the stars, its two questions and its layout.
import ./player {
  Player, any_guess, backspace, down_arrow, escape, left_arrow, right_arrow, solving_three,
  up_arrow,
}

test "the first screen has the confession, and a digit or Enter starts a puzzle" {
  var player = Player.at_menu(each((60, 22), (80, 24)))
  screen = player.press("").replace("\n", " ")
  expect screen.contains("I admit that I haven't decided") and screen.contains("show you another.")
  expect player.press(each("6", "{up_arrow}{up_arrow}\r")).contains("The treasury: 26 coins")
}

test "the first menu ignores other digits, has Pocket change behind it, and wraps around" {
  var player = Player.at_menu()
  listing = player.press("")
  for key in ["0", "8", "9"] { expect player.press(key) == listing }
  expect player.press(escape).starts_with("Pocket change: 3 coins")
  expect player.press("{escape}{up_arrow}\r").starts_with("The royal mint: 39 coins")
  expect player.press("{escape}{down_arrow}\r").starts_with("Pocket change: 3 coins")
}

test "the menu opens on the current puzzle, and Enter starts the one that's picked out" {
  (keys, title) =
    each(("", "The classic dozen"), (down_arrow, "The strongbox"), (up_arrow, "The till"))
  var player = Player()
  screen = player.sees(escape + keys)
  for puzzle in Puzzle.all {
    expect screen.style_of(puzzle.title).reverse == (puzzle.title == title)
  }

  expect player.sees("\r").title().starts_with(title)
}

test "a visit to the menu leaves the game as it was" {
  var player = Player()
  before = player.press("a b\rcd")
  expect player.press(escape).contains("THE SLIPPERY FALSE COIN")
  expect player.press(escape) == before
}

test "the menu lists each puzzle as it's played, with its own award" {
  var player = Player(:pocket)
  _ = player.press(solving_three)
  menu_text = player.press("{player.deduction()}{escape}{down_arrow}")
  expect menu_text.contains(
    [
      "1 Pocket change 3 coins, 2 weighings ★ won",
      "2 The purse 5 coins, 3 weighings",
      "3 The till 9 coins, 3 weighings",
      "4 The classic dozen 12 coins, 3 weighings",
      "5 The strongbox 18 coins, 4 weighings",
      "6 The treasury 26 coins, 4 weighings",
      "7 The royal mint 39 coins, 4 weighings\n",
    ].join("\n")
  )
}

test "the menu shows the best win at each puzzle" {
  var player = Player(:pocket)
  expect not player.press("{any_guess}{escape}").contains("won")
  for (keys, award) in [
    ("?{backspace}{backspace}", "☆"),
    ("", "★"),
    ("?{backspace}{backspace}", "★"),
  ] {
    _ = player.press("1{keys}{solving_three}")
    expect player.press(player.deduction() + escape).contains("2 weighings {award} won")
  }
}

test "neither an earlier game's hint nor a later loss spoils an unaided win" {
  var player = Player.at_menu()
  expect player.press("1?{backspace}{escape}\r").starts_with("Pocket change: 3 coins")
  _ = player.press(solving_three)
  expect player.says(player.deduction()).starts_with("You win!")
  expect player.says("r{any_guess}").starts_with("You lose.")
  expect player.press(escape).contains("Pocket change 3 coins, 2 weighings ★ won")
}

const question = "Abandon your game of The classic dozen?"

test "the menu asks before it abandons a game, and n brings the game back" {
  var player = Player.at_menu(each((60, 22), (80, 24)))
  _ = player.sees("4abcd efgh\r+ab")
  before = player.press("")
  asking = player.press("{escape}\r")
  expect asking.contains(question)
  for key in ["\r", "q", "2"] { expect player.press(key) == asking }
  expect not player.session.has_quit()
  expect player.press("n{escape}") == before
  expect before.contains("marks + + ±") and before.contains("2 weighings left")
}

test "y starts the puzzle that was chosen" {
  var player = Player.at_menu()
  asking = player.press("4abcd efgh\r{escape}{each("2", "{up_arrow}{up_arrow}\r")}")
  expect asking.contains("{question}\ny start The purse n Esc keep my game")
  expect player.sees("").style_of("The purse").reverse
  expect player.sees("y").title() == "The purse: 5 coins 3 weighings left ●●●"
  expect not player.press(escape).contains("Abandon")
}

test "n or Esc leaves the menu as it was" {
  var player = Player()
  before = player.press("abcd efgh\r{escape}{down_arrow}")
  expect player.press(each("2", "\r")).contains(question)
  expect player.press(each("n", escape)) == before
  expect player.sees("").style_of("The strongbox").reverse
}

test "no other key does anything while the question is asked" {
  var player = Player()
  asking = player.press("abcd efgh\r{escape}2")
  var keys: List<Text> = ["\r", "\t", backspace, up_arrow, down_arrow, left_arrow, right_arrow]
  for byte in u8(' ')..=u8('~') {
    if byte is not 'y' | 'n' { keys.push("{Char(byte)}") }
  }

  for key in keys {
    expect player.press(key) == asking and not player.session.has_quit()
  }

  _ = player.press("n")
  expect player.sees("").style_of("The classic dozen").reverse
}

test "the menu asks before it drops marks or pans, even with no weighing" {
  (played, key, kept) = each(
    ("+abc abcd efgh", "\r", "4 against 4\nno. 2\nno. 3\nmarks + + + ±"),
    ("a", "2", "1 against 0"),
    ("=a", "2", "marks = ±"),
    ("ab cd", "2", "2 against 2"),
    ("ab c\r", "2", "2 against 1"),
  )
  var player = Player.at_menu()
  before = player.press("4{played}")
  expect player.press(escape + key).contains(question)
  expect player.press("nq").contains("Quit, and lose your game of The classic dozen?")
  expect player.press("n{escape}") == before and before.contains(kept)
}

test "the menu asks before it drops practice or added coins, even with no weighing" {
  var player = Player.at_menu()
  verdict = player.press("2{any_guess}")
  expect player.press("p{escape}\r").contains("Abandon your practice of The purse?")
  expect player.press("nq").contains("Quit, and lose your practice of The purse?")
  expect player.press("n{escape}!b+\ro") == verdict
  expect player.press("+{escape}\r").contains("Abandon your game of The purse?")
  expect player.sees("y").title() == "The purse: 5 coins 3 weighings left ●●●"
}

test "nothing is asked if there's nothing to lose, or after the verdict" {
  var player = Player.at_menu()
  played = each("", "aa", "=aa", "!a+", "abcd efgh\r{any_guess}", "ab+c{any_guess}")
  expect player.press("4{played}{escape}2").starts_with("The purse: 5 coins")
}

test "a game that has used all its weighings is still under way" {
  var player = Player(:pocket)
  expect player.press("a b\ra c\r{escape}1").contains("Abandon your game of Pocket change?")
}

const quit_question = "Quit, and lose your game of The royal mint?"

test "q in the menu asks before it quits a game that's under way, and y quits" {
  var player = Player.at_menu()
  _ = player.sees("7abc def\r")
  before = player.press("")
  asking = player.press("{escape}q")
  expect not player.session.has_quit()
  expect asking.contains("{quit_question}\ny quit n Esc keep my game")
  expect player.press("2\r") == asking
  expect player.press("n{escape}") == before and before.contains("3 weighings left")
  expect player.press("{escape}q") == asking and not player.session.has_quit()
  _ = player.press("y")
  expect player.session.has_quit()
}

test "a run of coins after a stray Esc can't quit" {
  var player = Player.at_menu()
  _ = player.sees("7abc def\r")
  (before, listing) = (player.press(""), player.press(escape))
  expect player.press("nopqrstuvwxyz") == listing and not player.session.has_quit()
  expect player.press(escape) == before
}

test "any other letter, or Esc, puts the question of quitting away, and other keys do nothing" {
  var player = Player(:mint)
  (listing, asking) = (player.press("abc def\r{escape}{up_arrow}"), player.press("q"))
  var declining: List<Text> = [escape, "é"]
  var ignored: List<Text> = [
    "\r",
    "\t",
    "\x19",
    backspace,
    up_arrow,
    down_arrow,
    left_arrow,
    right_arrow,
  ]
  for byte in u8(' ')..=u8('~') {
    if not byte.is_letter() {
      ignored.push("{Char(byte)}")
    } else if byte != 'y' {
      declining.push("{Char(byte)}")
    }
  }

  for key in ignored { expect player.press(key) == asking }
  for key in declining {
    expect player.press(key) == listing and player.press("q") == asking
  }

  expect player.sees("n").style_of("The treasury").reverse and not player.session.has_quit()
}

test "the question of quitting says if it's practice, and shows whole in the smallest window" {
  var player = Player(:dozen, (60, 22))
  expect player.press("abcd efgh\r{any_guess}p{escape}q")
    .contains("Quit, and lose your practice of The classic dozen?")
}

test "q in the menu quits at once if no game is under way" {
  var player = Player.at_menu()
  _ = player.press(
    each("", "4{escape}", "4ab cd\r{any_guess}{escape}", "4{any_guess}p{any_guess}{escape}") + "q"
  )
  expect player.session.has_quit()
}

test "a question that a small window hides can't be answered y, and Esc drops it" {
  var player = Player()
  before = player.press("abcd efgh\r{escape}")
  _ = player.press(each("2", "q"))
  player.session.resize((40, 10))
  _ = player.press("y{escape}")
  player.session.resize((80, 24))
  expect player.press("") == before and player.state.bench.is_under_way()
  expect not player.session.has_quit()
}

table Key | sent: Str {
  enter   | "\r"
  digit   | "2"
  same    | "4"
  down    | down_arrow
  esc     | escape
  yes     | "y"
  no      | "n"
}

test "only y, in answer to the question, loses a game that's under way" (keys: List<Key>) {
  var player = Player()
  var shown = player.press("abcd efgh\r+ab{escape}")
  bench = copy player.state.bench
  for key in keys.first_items(30) {
    is_agreed = key is :yes and shown.contains(question)
    shown = player.press(key.sent)
    expect (player.state.bench != bench) == is_agreed
    if is_agreed { return }
    if player.state.screen is :game(_) { shown = player.press(escape) }
  }
}

test "in any window the menu is whole and has no hole, and a balance fills any room for one" {
  size = (each(60, 64, 70, 75, 76, 80, 200), each(22, 23, 24, 25, 26, 50))
  var player = Player.at_menu(size)
  shown = player.press(each("", "4a b\r{escape}", "4a b\r{escape}2")).trim()
  body = shown.strip_prefix("THE SLIPPERY FALSE COIN\n") else panic("there's no title")

  // A tall balance keeps a little room above it, for its beam to rise into.
  expect body.bytes.skip(0, "\n") <= size.1 / 16 and not body.trim().contains("\n\n\n")
  expect shown.replace("\n", " ").contains(confession) and shown.contains("7 The royal mint")
  expect shown.ends_with("q quit") or shown.ends_with("keep my game")

  unused = size.1 - shown.lines().size
  has_balance = ["left", "right", "▄▄▄█████▄▄▄"].all(part => shown.contains(part))
  expect if has_balance { unused == 0 } else { unused < drawing.min_rows - 1 }
}
