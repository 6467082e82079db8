import ./balance { Tilt }
import ./game { Puzzle }
import ./player {
  Player, any_guess, backspace, down_arrow, escape, keys_to_load, left_arrow, right_arrow,
  screen_after, solving_three, up_arrow,
}
import ./screen { letter }

test "letters load one pan, and after Space or an arrow the other" {
  switch = each(" ", right_arrow)
  expect screen_after("ab{switch}d").contains("no. 1 L L · R · · · · · · · · 2 against 1")
}

test "a coin's letter takes it off again, or moves it across" {
  expect screen_after("abca b").contains("no. 1 · R L · · · · · · · · · 1 against 1")
}

test "Backspace takes back the latest coin, and returns to its pan" {
  expect screen_after("ba c{backspace}{backspace}d")
    .contains("no. 1 · L · L · · · · · · · · 2 against 0")
}

test "Backspace undoes a mark, or a coin's leaving its pan, and moves no other coin" {
  (before, slip) = each(("abcd efgh+", "a"), ("ab", "a"), ("a ", "a"))
  expect screen_after("{before}{slip}{backspace}") == screen_after(before)
}

test "Backspace brings back the pans that a hint replaced" {
  var player = Player.at_menu()
  expect player.press("2e?").contains("no. 1 L L R R · 2 against 2")
  expect player.press(backspace).contains("no. 1 · · · · L 1 against 0")
}

test "Backspace undoes a hint after the last weighing, when the game is asking for a name" {
  var player = Player(:pocket)
  before = player.press("{solving_three}=abc ")
  expect player.press("?") != before
  expect player.press(backspace) == before
}

test "Backspace brings back the accusation that a hint dropped, and says what letters now do" {
  var player = Player(:dozen, (60, 22))
  before = player.says(each("!a", "!a+"))
  expect player.says("?{backspace}") == "{before} To ACCUSE another coin, press its letter."
  expect player.says("b") == "Is coin b heavy (+) or light (-)?"
}

table Mode | key: Str {
  left     | left_arrow
  right    | right_arrow
  heavy    | "+"
  light    | "-"
  genuine  | "="
}

// A coin's letter, or else a hint. There are few coins, so that the same one often comes up again.
data Move { mode: Mode, coin: Coin? }
type Coin = Int where 0 <= it < 5

test "Backspace retraces any letters and hints, as far back as the last weighing" (
  weighed: Bool,
  moves: List<Move>,
) {
  var player = Player(:purse), screens = List<Text>()
  if weighed { _ = player.press("+a ??\r") }
  for move in moves.first_items(12) {
    screens.push(player.press(move.mode.key))
    _ = player.press(if move.coin is some(coin) { letter(coin) } else { "?" })
  }

  for screen in reverse screens { expect player.press(backspace) == screen }
  earliest = player.press("")
  expect player.press(backspace) == earliest
}

test "Backspace works on a terminal that sends it as Ctrl-H" {
  expect screen_after("ab\x08") == screen_after("a")
}

test "a key does the same on every screen, whichever way the terminal sends it" {
  (usual, other) = each(
    (backspace, "\x08"),
    ("\r", "\x1bOM"),
    (up_arrow, "\x1bOA"),
    (down_arrow, "\x1bOB"),
    (right_arrow, "\x1bOC"),
    (left_arrow, "\x1bOD"),
  )
  before = each(
    "a",
    "a b",
    "+a",
    "!a+",
    "a b\r{any_guess}",
    "a b\r{any_guess}\r",
    "a b\r{any_guess}\r ",
    escape,
  )
  expect screen_after(before + other) == screen_after(before + usual)
}

test "a weighing joins the record and empties the pans" {
  screen = screen_after("ab cd\r")
  expect screen.contains("no. 1 L= L= R= R= · · · · · · · · level")
  expect screen.contains("0 against 0") and screen.contains("2 weighings left")
}

test "uneven or empty pans are refused, and cost nothing" {
  (keys, reason) = each(("ab c\r", "same number"), ("\r", "empty"))
  expect screen_after(keys).contains(reason) and screen_after(keys).contains("3 weighings left")
}

test "a refused weighing ends the marking, and keeps the marks" {
  var player = Player()
  screen = player.press("+ab\ra")
  expect screen.contains("no. 1 L · ·") and screen.contains("marks + + ±")
  expect screen.contains("3 weighings left")
}

test "a refusal of uneven pans says what letters now do, and keeps the pans" {
  var player = Player()
  said = player.says("ab c+d\r")
  expect said.contains("uneven") and said.contains("letters to load the LEFT pan")
  screen = player.sees(" e\r")
  expect keys_to_load(screen.balance().load) == "ab ce"
  expect screen.row("marks").cells[3] == "+"
}

test "a refusal leaves the right pan chosen" {
  var player = Player()
  expect player.says("ab c\r").contains("letters to load the RIGHT pan")
  expect player.press("d").contains("2 against 2")
}

test "a letter beyond the last coin does nothing" { expect screen_after("mzA") == screen_after("") }

test "the last weighing leads to the accusation, and the only explanation wins" {
  var player = Player(:pocket)
  expect player.press(solving_three).contains("ACCUSE")
  expect player.press(" ").contains("ACCUSE")
  expect player.press(player.deduction()).contains("You win!")
}

test "a lucky guess is answered with another coin" {
  screen = screen_after("ab cd\r!e+\r")
  expect screen.contains("You lose. It could have been true") and screen.contains("f is heavy")
}

test "a coin that the record has cleared is answered too" {
  expect screen_after("ab cd\r!a-\r").contains("The record rules out that coin a is light")
}

test "an accusation isn't made until it's complete and confirmed" {
  var player = Player()
  expect player.press("!\rc\r").contains("Is coin c heavy")
  expect player.press("+-").contains("You say that coin c is light")
  expect player.press(backspace.repeat(3)).contains("LEFT pan")
  expect player.state.bench.game.verdict is none and player.state.bench.game.record.is_empty()
}

test "r starts the same puzzle again" {
  expect screen_after("a b\r{any_guess}r") == screen_after("")
}

test "the beam swings after a weighing, and then the screen is still" {
  var player = Player()
  start = player.press("abcdef ghijkl\r")
  for _ in 0..drawing.swing_frames {
    player.session.advance(frame_time)
    _ = player.frame()
  }

  expect player.press("") != start and player.session.next_timeout() is none
}

test "a game that's started during a swing opens level and still, and its first weighing swings" {
  var player = Player.at_menu()
  _ = player.sees("3ab cd\r!e+\r\r")
  opening = player.press(" " + each("r", "n", "+", "{escape}2"))
  for _ in 0..drawing.swing_frames {
    player.session.advance(frame_time)
    expect player.press("") == opening
  }

  expect player.sees("").balance().tilt is :level
  released = player.press("a b\r")
  for _ in 0..4 {
    player.session.advance(frame_time)
    _ = player.frame()
  }

  expect player.press("") != released
}

test "a window that's too small says so, and the game is there when it grows" {
  var player = Player(:mint)
  before = player.press("ab M")
  player.session.resize(each((76, 24), (80, 21)))
  expect player.press("").contains("at least 77 by 22")
  player.session.resize((80, 24))
  expect player.press("") == before
}

test "a sign and then letters mark coins, and the same again unmarks one" {
  screen = screen_after("+abc-de=fg+b h")
  expect screen.contains("marks + ± + - - = = ± ± ± ± ±") and screen.contains("1 against 0")
}

test "an arrow ends the marking or the accusation, and my pans and marks outlast both" {
  var player = Player.at_menu()
  expect player.press("4ab cd+e{right_arrow}f").contains("2 against 3")
  expect player.press("!a+{left_arrow}g").contains("3 against 3")
  expect player.press("!a+=b").contains("marks ± = ± ± + ±")
  weighed = player.press("\r")
  expect weighed.contains("no. 1 L= L= R= R= · R= L= · · · · · level")
  expect weighed.contains("2 weighings left") and weighed.contains("marks ± = ± ± + ±")
}

test "marks have no say in the verdict" {
  expect screen_after("=bcdefghijkl+a!a+\r").contains("You lose")
}

test "a hint first puts the marks right, and then loads the pans" {
  var player = Player(:purse)
  expect player.press("a b\r+a?").contains("marks = = ± ± ±")
  expect player.press("").contains("0 against 0")
  expect player.press("?").contains("no. 2 · · L R · 1 against 1")
}

test "a hint admits it when the win is gone" {
  screen = screen_after("a b\r??")
  expect screen.contains("Too many suspects") and screen.contains("0 against 0")
}

test "a hint that sets my marks, or says that the win is gone, leaves me on my pan" {
  (keys, news, coin) =
    each(("abcd efgh\rab c", "you can still win", "d"), ("a b\rcd e", "Too many suspects", "f"))
  var player = Player()
  said = player.says("{keys}?")
  expect player.press(coin).contains("2 against 2")
  expect said.contains(news) and said.contains("letters to load the RIGHT pan")
}

test "a hint ends the marking, and one that loads the pans goes to the left one, and both say so" {
  var player = Player(:dozen, (60, 22))
  letters = "Type letters to load the LEFT pan, then Space for the right."
  expect player.says("abcd efgh\r{each("", " ")}+i?")
    == "Your marks now match the record, and you can still win. Press ? again to see how. {letters}"
  expect player.says("{each("", " ")}?")
    == "This weighing keeps your sure win. Press Enter to try it. {letters}"
}

test "following the hints wins every puzzle" {
  var player = Player(each(Puzzle.all))
  for _ in 0..player.state.bench.game.puzzle.weighings { _ = player.press("??\r") }
  expect player.press("?").contains("only explanation")
  expect player.press(player.deduction()).contains("You win!")
}

test "the replay lists the survivors of each step, and points to the slip" {
  var player = Player()
  screen = player.press("ab cd\refg abc\r!h+\r\r")
  expect screen.contains("start ± ± ± ± ± ± ± ± ± ± ± ± 24 left\n")
  expect screen.contains("no. 1 · · · · ± ± ± ± ± ± ± ± 16 left, slipped\n")
  expect screen.contains("no. 2 · · · · · · · ± ± ± ± ± 10 left\n")
  expect player.says(right_arrow)
    == "Your sure win slipped away here: 16 suspects survived, and 2 weighings can tell only 9 apart. Weighing abcd against efgh would have kept it."
  expect player.says(right_arrow.repeat(5))
    == "Weighing 2 left 10 suspects. The win was already gone."
  expect player.says(left_arrow.repeat(5)).contains("You start with a sure win")
  expect player.says("\r").starts_with("You lose")
}

test "the menu goes back from the replay to the verdict, and the replay then starts afresh" {
  var player = Player.at_menu()
  expect player.says("4a b\r!c+\r\r{right_arrow}").starts_with("Your sure win slipped away here")
  expect player.says(escape + escape).contains("I say coin d is heavy")
  replay = player.sees("\r")
  expect replay.is_current("start") and replay.message().contains("24 suspects")
}

test "the replay of a win finds no slip" {
  var player = Player(:pocket)
  _ = player.press(solving_three)
  expect not player.press("{player.deduction()}\r").contains("slip")
  expect player.says(" ") == "Weighing 1 left 2 suspects. Your win was still sure."
  expect player.says(" ").contains("left 1 suspect. You named it")
}

test "the replay blames the accusation when the weighings were sound" {
  var hasty = Player(:pocket), careless = Player(:pocket)
  expect hasty.says("{any_guess}\r")
    .ends_with("6 suspects remained. Weighing a against b would have kept it.")

  _ = careless.press(solving_three)
  wrong = if careless.deduction().starts_with("a") { "b" } else { "a" }
  expect careless.says("{wrong}+\r\r  ").ends_with("you named another.")
}

test "a puzzle that's too wide for the window can be left again" {
  var player = Player(:pocket, (60, 22))
  expect player.press("{escape}7").contains("at least 77 by 22")
  expect player.press("{escape}1").contains("Pocket change: 3 coins")
}

test "n goes on to the next puzzle" { expect screen_after("{any_guess}n").contains("18 coins") }

test "no keys can break the screen or cut off its words" (puzzle: Puzzle, choices: List<u8>) {
  var player = Player(
    puzzle,
    (max(min_columns, ledger.min_columns(Game.new(puzzle, puzzle.listed_coins))), min_rows),
  )
  _ = player.frame()
  for choice in choices.first_items(60) {
    events = player.session.active_events()
    if events.is_empty() { return }
    player.session.send_event(events[choice % events.size])
    expect not player.frame().text().contains("…")
  }
}

test "the largest puzzle goes on into capital letters" {
  var player = Player(:mint)
  screen = player.press("a AM")
  expect screen.contains("a-z A-M coin")
  expect screen.contains("no. 1 L·· ··· ··· ··· ··· ··· ··· ··· ··R ··· ··· ··· ··R 1 against 2")
}

test "a three-way tie goes each way about as often, game after game" {
  set_time_limit(120s)
  var player = Player(seed: each(1..=3))
  tilts = List.filled_by(300, _ => player.sees("{escape}4yabcd efgh\r").balance().tilt)

  // A fair count is 100, give or take 8. A die of four faces would make one 150.
  for tilt in Tilt.all { expect 75 <= tilts.count(other => other == tilt) <= 125 }
}

test "a two-way tie goes each way about as often, game after game" {
  var player = Player(:purse)
  tilts = List.filled_by(240, _ => player.sees("{escape}2yab cd\r").balance().tilt)
  for tilt in [Tilt.left_down, :right_down] { expect tilts.count(other => other == tilt) >= 100 }
}

test "each tie in a game is broken afresh" {
  // The first weighing is a three-way tie, and after any result the second is a two-way one.
  var outcomes = Set<List<Tilt>>()
  for seed in 0..60 {
    var player = Player(:pocket, seed: seed)
    first = player.sees("a b\r").balance().tilt
    outcomes.add([first, player.sees("a c\r").balance().tilt])
  }

  expect outcomes.size == 6
}

test "the prompt says what a letter will do, and the letter does it" {
  (keys, prompt, effect) = each(
    (" {left_arrow}", "load the LEFT pan", "no. 1 · L ·"),
    (right_arrow, "load the RIGHT pan", "no. 1 · R ·"),
    ("a c{backspace}", "load the RIGHT pan", "no. 1 L R ·"),
    ("+", "mark coins as MAYBE HEAVY", "marks ± + ±"),
    ("-", "mark coins as MAYBE LIGHT", "marks ± - ±"),
    ("=", "mark coins as GENUINE", "marks ± = ±"),
    ("!", "Which coin do you ACCUSE?", "Is coin b heavy (+) or light (-)?"),
    ("!c+{backspace}", "Is coin c heavy (+) or light (-)?", "Is coin b heavy (+) or light (-)?"),
  )
  var player = Player()
  expect player.says(keys).contains(prompt)
  expect player.press("b").contains(effect)
}

test "a hint's promise goes as soon as the pans change" {
  var player = Player()
  expect player.says("?").contains("keeps your sure win")
  expect player.says(each("a", "l", backspace)).starts_with("Type letters to load")
}

test "a weighing beyond the allowance is refused, and the game asks for the accusation" {
  var player = Player(:pocket)
  expect player.says("{solving_three}=\r")
    == "You have no weighings left. Which coin do you ACCUSE? Press its letter."
  expect player.says("b") == "Is coin b heavy (+) or light (-)?"
}

test "during play, a coin has the color of its mark, and not of what the record shows" {
  var player = Player(:purse)
  marked = [Status.maybe_heavy, :maybe_light, :genuine, :heavy_or_light, :heavy_or_light].map(
    look.coin_style
  )
  weighed = player.sees("+a-b=c ab cd\r")
  expect weighed.coin_styles() == marked and weighed.piled_styles().size == 4
  loading = player.sees("a ec")
  for screen in [weighed, loading] {
    for coin, style in screen.piled_styles() { expect style == marked[coin] }
  }

  // In the record, a coin that's waiting on a pan takes the pan's color.
  (left, right) = (loading.style_of("left"), loading.style_of("right"))
  expect left != right and loading.coin_styles() == [left, marked[1], right, marked[3], right]
  expect player.sees("!d").coin_styles()[3] == look.accused_coin
}

test "no two marks share a color, and a heavy coin's is the warm one" {
  colors = Status.all.map(status => look.coin_style(status).background)
  expect colors == [:numbered(220), :numbered(209), :numbered(117), :numbered(239)]
}

test "after a game, n wraps around to the first puzzle and q quits" {
  var player = Player(:mint)
  ending = "{any_guess}{each("", "\r")}"
  expect player.press("{ending}n").contains("3 coins")
  _ = player.press("{ending}q")
  expect player.session.has_quit()
}

test "up and down step through the replay too, and the beam swings again" {
  var player = Player()
  first = player.says("a b\r{any_guess}\r")
  _ = player.press(down_arrow)
  expect player.state.is_swinging() and player.says("") != first
  expect player.says(up_arrow) == first
}

test "each screen names its keys" {
  tools = "+ - = mark ! accuse ? hint Esc menu"
  naming = "+ - = mark ? hint Esc menu"
  faults = "+ heavy - light = mark ? hint Esc menu"
  practice = "p practice from no. 1"
  after_game = "r retry n next puzzle Esc menu q quit"
  spent = "a b\r".repeat(3)
  (keys, help) = each(
    ("", "a-l coin Space switch pan\n{tools}"),
    ("a", "a-l coin Space switch pan Backspace undo\n{tools}"),
    ("a b", "a-l coin Space switch pan Backspace undo Enter weigh\n{tools}"),
    ("a b+", "a-l coin Space end marking Backspace undo Enter weigh\n{tools}"),
    ("!", "a-l coin Space cancel Backspace cancel\n{naming}"),
    ("!a", "a-l coin Space cancel Backspace undo\n{faults}"),
    ("!a+", "a-l coin Space cancel Backspace undo Enter confirm\n{faults}"),
    (spent, "a-l coin\n{naming}"),
    ("{spent}+a", "a-l coin Space end marking Backspace undo\n{tools}"),
    ("{spent}+a ", "a-l coin Backspace undo\n{naming}"),
    (any_guess, "Enter watch the replay {practice}\n{after_game}"),
    ("{any_guess}\r", "Enter verdict {practice}\n{after_game}"),
    ("{spent}a+\r\r", "→ forward Enter verdict {practice}\n{after_game}"),
    ("{spent}a+\r\r ", "← back → forward Enter verdict {practice}\n{after_game}"),
    ("{spent}a+\r\r   ", "← back Enter verdict {practice}\n{after_game}"),
    (escape, "↑ ↓ choose Enter play Esc back to the scale q quit"),
  )
  expect screen_after(keys).trim().ends_with("\n{help}")
}

test "after the last weighing, the rows offer neither a pan nor a weighing" {
  var player = Player.at_menu()
  expect not player.press("1a b\ra c\r").contains("switch pan")
  marking = player.press("+")
  expect not marking.contains("switch pan") and not marking.contains("Enter weigh")
  expect player.says("\r").contains("Which coin do you ACCUSE?")
}

test "while marking or accusing, the rows say what Space does" {
  (keys, offer) = each(("+", "Space end marking"), ("!", "Space cancel"), ("!a+", "Space cancel"))
  expect screen_after(keys).contains(offer)
}

test "the chains are clear of the coins, before and after Enter" {
  var player = Player.at_menu(each((77, 22), (80, 24)))
  loaded = each("abcdefghijklmnopqrs tuvwxyzABCDEFGHIJKL", "abcdefghijklm nopqrstuvwxyz")
  for keys in ["7{loaded}", "\r"] {
    expect keys_to_load(player.sees(keys).balance().load) == loaded
    expect screen.tangles(player.frame()) == []
  }
}
