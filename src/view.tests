import ./game { Puzzle }
import ./player {
  Player, any_guess, backspace, down_arrow, escape, keys_to_load, left_arrow, right_arrow,
  screen_after, solving_three, up_arrow,
}
import ./screen

test "a key does the same on every screen, whichever way the terminal sends it" {
  (usual, other) = each(
    (backspace, "\x08"),
    ("\r", "\x1bOM"),
    (up_arrow, "\x1bOA"),
    (down_arrow, "\x1bOB"),
    (right_arrow, "\x1bOC"),
    (left_arrow, "\x1bOD"),
  )
  before = each(
    "a",
    "a b",
    "+a",
    "!a+",
    "a b\r{any_guess}",
    "a b\r{any_guess}\r",
    "a b\r{any_guess}\r ",
    escape,
  )
  expect screen_after(before + other) == screen_after(before + usual)
}

test "the last weighing leads to the accusation, and the only explanation wins" {
  var player = Player(:pocket)
  expect player.press(solving_three).contains("ACCUSE")
  expect player.press(" ").contains("ACCUSE")
  expect player.press(player.deduction()).contains("You win!")
}

test "a lucky guess is answered with another coin" {
  screen = screen_after("ab cd\r!e+\r")
  expect screen.contains("You lose. It could have been true") and screen.contains("f is heavy")
}

test "a coin that the record has cleared is answered too" {
  expect screen_after("ab cd\r!a-\r").contains("The record rules out that coin a is light")
}

test "an accusation isn't made until it's complete and confirmed" {
  var player = Player()
  expect player.press("!\rc\r").contains("Is coin c heavy")
  expect player.press("+-").contains("You say that coin c is light")
  expect player.press(backspace.repeat(3)).contains("LEFT pan")
  expect player.state.bench.game.verdict is none and player.state.bench.game.record.is_empty()
}

test "r starts the same puzzle again" {
  expect screen_after("a b\r{any_guess}r") == screen_after("")
}

test "the beam swings after a weighing, and then the screen is still" {
  var player = Player()
  start = player.press("abcdef ghijkl\r")
  for _ in 0..drawing.swing_frames {
    player.session.advance(frame_time)
    _ = player.frame()
  }

  expect player.press("") != start and player.session.next_timeout() is none
}

test "a game that's started during a swing opens level and still, and its first weighing swings" {
  var player = Player.at_menu()
  _ = player.sees("3ab cd\r!e+\r\r")
  opening = player.press(" " + each("r", "n", "+", "{escape}2"))
  for _ in 0..drawing.swing_frames {
    player.session.advance(frame_time)
    expect player.press("") == opening
  }

  expect player.sees("").balance().tilt is :level
  released = player.press("a b\r")
  for _ in 0..4 {
    player.session.advance(frame_time)
    _ = player.frame()
  }

  expect player.press("") != released
}

test "a window that's too small says so, and the game is there when it grows" {
  var player = Player(:mint)
  before = player.press("ab M")
  player.session.resize(each((76, 24), (80, 21)))
  expect player.press("").contains("at least 77 by 22")
  player.session.resize((80, 24))
  expect player.press("") == before
}

test "a sign and then letters mark coins, and the same again unmarks one" {
  screen = screen_after("+abc-de=fg+b h")
  expect screen.contains("marks + ± + - - = = ± ± ± ± ±") and screen.contains("1 against 0")
}

test "an arrow ends the marking or the accusation, and my pans and marks outlast both" {
  var player = Player.at_menu()
  expect player.press("4ab cd+e{right_arrow}f").contains("2 against 3")
  expect player.press("!a+{left_arrow}g").contains("3 against 3")
  expect player.press("!a+=b").contains("marks ± = ± ± + ±")
  weighed = player.press("\r")
  expect weighed.contains("no. 1 L= L= R= R= · R= L= · · · · · level")
  expect weighed.contains("2 weighings left") and weighed.contains("marks ± = ± ± + ±")
}

test "marks have no say in the verdict" {
  expect screen_after("=bcdefghijkl+a!a+\r").contains("You lose")
}

test "a hint first puts the marks right, and then loads the pans" {
  var player = Player(:purse)
  expect player.press("a b\r+a?").contains("marks = = ± ± ±")
  expect player.press("").contains("0 against 0")
  expect player.press("?").contains("no. 2 · · L R · 1 against 1")
}

test "a hint admits it when the win is gone" {
  screen = screen_after("a b\r??")
  expect screen.contains("Too many suspects") and screen.contains("0 against 0")
}

test "a hint that sets my marks, or says that the win is gone, leaves me on my pan" {
  (keys, news, coin) =
    each(("abcd efgh\rab c", "you can still win", "d"), ("a b\rcd e", "Too many suspects", "f"))
  var player = Player()
  said = player.says("{keys}?")
  expect player.press(coin).contains("2 against 2")
  expect said.contains(news) and said.contains("letters to load the RIGHT pan")
}

test "a hint ends the marking, and one that loads the pans goes to the left one, and both say so" {
  var player = Player(:dozen, (60, 22))
  letters = "Type letters to load the LEFT pan, then Space for the right."
  expect player.says("abcd efgh\r{each("", " ")}+i?")
    == "Your marks now match the record, and you can still win. Press ? again to see how. {letters}"
  expect player.says("{each("", " ")}?")
    == "This weighing keeps your sure win. Press Enter to try it. {letters}"
}

test "following the hints wins every puzzle" {
  var player = Player(each(Puzzle.all))
  for _ in 0..player.state.bench.game.puzzle.weighings { _ = player.press("??\r") }
  expect player.press("?").contains("only explanation")
  expect player.press(player.deduction()).contains("You win!")
}

test "the replay lists the survivors of each step, and points to the slip" {
  var player = Player()
  screen = player.press("ab cd\refg abc\r!h+\r\r")
  expect screen.contains("start ± ± ± ± ± ± ± ± ± ± ± ± 24 left\n")
  expect screen.contains("no. 1 · · · · ± ± ± ± ± ± ± ± 16 left, slipped\n")
  expect screen.contains("no. 2 · · · · · · · ± ± ± ± ± 10 left\n")
  expect player.says(right_arrow)
    == "Your sure win slipped away here: 16 suspects survived, and 2 weighings can tell only 9 apart. Weighing abcd against efgh would have kept it."
  expect player.says(right_arrow.repeat(5))
    == "Weighing 2 left 10 suspects. The win was already gone."
  expect player.says(left_arrow.repeat(5)).contains("You start with a sure win")
  expect player.says("\r").starts_with("You lose")
}

test "the menu goes back from the replay to the verdict, and the replay then starts afresh" {
  var player = Player.at_menu()
  expect player.says("4a b\r!c+\r\r{right_arrow}").starts_with("Your sure win slipped away here")
  expect player.says(escape + escape).contains("I say coin d is heavy")
  replay = player.sees("\r")
  expect replay.is_current("start") and replay.message().contains("24 suspects")
}

test "the replay of a win finds no slip" {
  var player = Player(:pocket)
  _ = player.press(solving_three)
  expect not player.press("{player.deduction()}\r").contains("slip")
  expect player.says(" ") == "Weighing 1 left 2 suspects. Your win was still sure."
  expect player.says(" ").contains("left 1 suspect. You named it")
}

test "the replay blames the accusation when the weighings were sound" {
  var hasty = Player(:pocket), careless = Player(:pocket)
  expect hasty.says("{any_guess}\r")
    .ends_with("6 suspects remained. Weighing a against b would have kept it.")

  _ = careless.press(solving_three)
  wrong = if careless.deduction().starts_with("a") { "b" } else { "a" }
  expect careless.says("{wrong}+\r\r  ").ends_with("you named another.")
}

test "a puzzle that's too wide for the window can be left again" {
  var player = Player(:pocket, (60, 22))
  expect player.press("{escape}7").contains("at least 77 by 22")
  expect player.press("{escape}1").contains("Pocket change: 3 coins")
}

test "n goes on to the next puzzle" { expect screen_after("{any_guess}n").contains("18 coins") }

test "no keys can break the screen or cut off its words" (puzzle: Puzzle, choices: List<u8>) {
  var player = Player(
    puzzle,
    (max(min_columns, ledger.min_columns(Game.new(puzzle, puzzle.listed_coins))), min_rows),
  )
  _ = player.frame()
  for choice in choices.first_items(60) {
    events = player.session.active_events()
    if events.is_empty() { return }
    player.session.send_event(events[choice % events.size])
    expect not player.frame().text().contains("…")
  }
}

test "the prompt says what a letter will do, and the letter does it" {
  (keys, prompt, effect) = each(
    (" {left_arrow}", "load the LEFT pan", "no. 1 · L ·"),
    (right_arrow, "load the RIGHT pan", "no. 1 · R ·"),
    ("a c{backspace}", "load the RIGHT pan", "no. 1 L R ·"),
    ("+", "mark coins as MAYBE HEAVY", "marks ± + ±"),
    ("-", "mark coins as MAYBE LIGHT", "marks ± - ±"),
    ("=", "mark coins as GENUINE", "marks ± = ±"),
    ("!", "Which coin do you ACCUSE?", "Is coin b heavy (+) or light (-)?"),
    ("!c+{backspace}", "Is coin c heavy (+) or light (-)?", "Is coin b heavy (+) or light (-)?"),
  )
  var player = Player()
  expect player.says(keys).contains(prompt)
  expect player.press("b").contains(effect)
}

test "a hint's promise goes as soon as the pans change" {
  var player = Player()
  expect player.says("?").contains("keeps your sure win")
  expect player.says(each("a", "l", backspace)).starts_with("Type letters to load")
}

test "during play, a coin has the color of its mark, and not of what the record shows" {
  var player = Player(:purse)
  marked = [Status.maybe_heavy, :maybe_light, :genuine, :heavy_or_light, :heavy_or_light].map(
    look.coin_style
  )
  weighed = player.sees("+a-b=c ab cd\r")
  expect weighed.coin_styles() == marked and weighed.piled_styles().size == 4
  loading = player.sees("a ec")
  for screen in [weighed, loading] {
    for coin, style in screen.piled_styles() { expect style == marked[coin] }
  }

  // In the record, a coin that's waiting on a pan takes the pan's color.
  (left, right) = (loading.style_of("left"), loading.style_of("right"))
  expect left != right and loading.coin_styles() == [left, marked[1], right, marked[3], right]
  expect player.sees("!d").coin_styles()[3] == look.accused_coin
}

test "no two marks share a color, and a heavy coin's is the warm one" {
  colors = Status.all.map(status => look.coin_style(status).background)
  expect colors == [:numbered(220), :numbered(209), :numbered(117), :numbered(239)]
}

test "after a game, n wraps around to the first puzzle and q quits" {
  var player = Player(:mint)
  ending = "{any_guess}{each("", "\r")}"
  expect player.press("{ending}n").contains("3 coins")
  _ = player.press("{ending}q")
  expect player.session.has_quit()
}

test "up and down step through the replay too, and the beam swings again" {
  var player = Player()
  first = player.says("a b\r{any_guess}\r")
  _ = player.press(down_arrow)
  expect player.state.is_swinging() and player.says("") != first
  expect player.says(up_arrow) == first
}

test "each screen names its keys" {
  tools = "+ - = mark ! accuse ? hint Esc menu"
  naming = "+ - = mark ? hint Esc menu"
  faults = "+ heavy - light = mark ? hint Esc menu"
  practice = "p practice from no. 1"
  after_game = "r retry n next puzzle Esc menu q quit"
  spent = "a b\r".repeat(3)
  (keys, help) = each(
    ("", "a-l coin Space switch pan\n{tools}"),
    ("a", "a-l coin Space switch pan Backspace undo\n{tools}"),
    ("a b", "a-l coin Space switch pan Backspace undo Enter weigh\n{tools}"),
    ("a b+", "a-l coin Space end marking Backspace undo Enter weigh\n{tools}"),
    ("!", "a-l coin Space cancel Backspace cancel\n{naming}"),
    ("!a", "a-l coin Space cancel Backspace undo\n{faults}"),
    ("!a+", "a-l coin Space cancel Backspace undo Enter confirm\n{faults}"),
    (spent, "a-l coin\n{naming}"),
    ("{spent}+a", "a-l coin Space end marking Backspace undo\n{tools}"),
    ("{spent}+a ", "a-l coin Backspace undo\n{naming}"),
    (any_guess, "Enter watch the replay {practice}\n{after_game}"),
    ("{any_guess}\r", "Enter verdict {practice}\n{after_game}"),
    ("{spent}a+\r\r", "→ forward Enter verdict {practice}\n{after_game}"),
    ("{spent}a+\r\r ", "← back → forward Enter verdict {practice}\n{after_game}"),
    ("{spent}a+\r\r   ", "← back Enter verdict {practice}\n{after_game}"),
    (escape, "↑ ↓ choose Enter play Esc back to the scale q quit"),
  )
  expect screen_after(keys).trim().ends_with("\n{help}")
}

test "after the last weighing, the rows offer neither a pan nor a weighing" {
  var player = Player.at_menu()
  expect not player.press("1a b\ra c\r").contains("switch pan")
  marking = player.press("+")
  expect not marking.contains("switch pan") and not marking.contains("Enter weigh")
  expect player.says("\r").contains("Which coin do you ACCUSE?")
}

test "while marking or accusing, the rows say what Space does" {
  (keys, offer) = each(("+", "Space end marking"), ("!", "Space cancel"), ("!a+", "Space cancel"))
  expect screen_after(keys).contains(offer)
}

test "the chains are clear of the coins, before and after Enter" {
  var player = Player.at_menu(each((77, 22), (80, 24)))
  loaded = each("abcdefghijklmnopqrs tuvwxyzABCDEFGHIJKL", "abcdefghijklm nopqrstuvwxyz")
  for keys in ["7{loaded}", "\r"] {
    expect keys_to_load(player.sees(keys).balance().load) == loaded
    expect screen.tangles(player.frame()) == []
  }
}
