import ./game { Puzzle }
import ./player {
  Player, any_guess, backspace, down_arrow, escape, keys_to_load, left_arrow, right_arrow,
  screen_after, up_arrow,
}
import ./screen

test "a key does the same on every screen, whichever way the terminal sends it" {
  (usual, other) = each(
    (backspace, "\x08"),
    ("\r", "\x1bOM"),
    (up_arrow, "\x1bOA"),
    (down_arrow, "\x1bOB"),
    (right_arrow, "\x1bOC"),
    (left_arrow, "\x1bOD"),
  )
  before = each(
    "a",
    "a b",
    "+a",
    "!a+",
    "a b\r{any_guess}",
    "a b\r{any_guess}\r",
    "a b\r{any_guess}\r ",
    escape,
  )
  expect screen_after(before + other) == screen_after(before + usual)
}

test "the beam swings after a weighing, and then the screen is still" {
  var player = Player()
  start = player.press("abcdef ghijkl\r")
  for _ in 0..drawing.swing_frames {
    player.session.advance(frame_time)
    _ = player.frame()
  }

  expect player.press("") != start and player.session.next_timeout() is none
}

test "a game that's started during a swing opens level and still, and its first weighing swings" {
  var player = Player.at_menu()
  _ = player.sees("3ab cd\r!e+\r\r")
  opening = player.press(" " + each("r", "n", "+", "{escape}2"))
  for _ in 0..drawing.swing_frames {
    player.session.advance(frame_time)
    expect player.press("") == opening
  }

  expect player.sees("").balance().tilt is :level
  released = player.press("a b\r")
  for _ in 0..4 {
    player.session.advance(frame_time)
    _ = player.frame()
  }

  expect player.press("") != released
}

test "a window that's too small says so, and the game is there when it grows" {
  var player = Player(:mint)
  before = player.press("ab M")
  player.session.resize(each((76, 24), (80, 21)))
  expect player.press("").contains("at least 77 by 22")
  player.session.resize((80, 24))
  expect player.press("") == before
}

test "a puzzle that's too wide for the window can be left again" {
  var player = Player(:pocket, (60, 22))
  expect player.press("{escape}7").contains("at least 77 by 22")
  expect player.press("{escape}1").contains("Pocket change: 3 coins")
}

test "no keys can break the screen or cut off its words" (puzzle: Puzzle, choices: List<u8>) {
  var player = Player(
    puzzle,
    (max(min_columns, ledger.min_columns(Game.new(puzzle, puzzle.listed_coins))), min_rows),
  )
  _ = player.frame()
  for choice in choices.first_items(60) {
    events = player.session.active_events()
    if events.is_empty() { return }
    player.session.send_event(events[choice % events.size])
    expect not player.frame().text().contains("…")
  }
}

test "the prompt says what a letter will do, and the letter does it" {
  (keys, prompt, effect) = each(
    (" {left_arrow}", "load the LEFT pan", "no. 1 · L ·"),
    (right_arrow, "load the RIGHT pan", "no. 1 · R ·"),
    ("a c{backspace}", "load the RIGHT pan", "no. 1 L R ·"),
    ("+", "mark coins as MAYBE HEAVY", "marks ± + ±"),
    ("-", "mark coins as MAYBE LIGHT", "marks ± - ±"),
    ("=", "mark coins as GENUINE", "marks ± = ±"),
    ("!", "Which coin do you ACCUSE?", "Is coin b heavy (+) or light (-)?"),
    ("!c+{backspace}", "Is coin c heavy (+) or light (-)?", "Is coin b heavy (+) or light (-)?"),
  )
  var player = Player()
  expect player.says(keys).contains(prompt)
  expect player.press("b").contains(effect)
}

test "each screen names its keys" {
  tools = "+ - = mark ! accuse ? hint Esc menu"
  naming = "+ - = mark ? hint Esc menu"
  faults = "+ heavy - light = mark ? hint Esc menu"
  practice = "p practice from no. 1"
  after_game = "r retry n next puzzle Esc menu q quit"
  spent = "a b\r".repeat(3)
  (keys, help) = each(
    ("", "a-l coin Space switch pan\n{tools}"),
    ("a", "a-l coin Space switch pan Backspace undo\n{tools}"),
    ("a b", "a-l coin Space switch pan Backspace undo Enter weigh\n{tools}"),
    ("a b+", "a-l coin Space end marking Backspace undo Enter weigh\n{tools}"),
    ("!", "a-l coin Space cancel Backspace cancel\n{naming}"),
    ("!a", "a-l coin Space cancel Backspace undo\n{faults}"),
    ("!a+", "a-l coin Space cancel Backspace undo Enter confirm\n{faults}"),
    (spent, "a-l coin\n{naming}"),
    ("{spent}+a", "a-l coin Space end marking Backspace undo\n{tools}"),
    ("{spent}+a ", "a-l coin Backspace undo\n{naming}"),
    (any_guess, "Enter watch the replay {practice}\n{after_game}"),
    ("{any_guess}\r", "Enter verdict {practice}\n{after_game}"),
    ("{spent}a+\r\r", "→ forward Enter verdict {practice}\n{after_game}"),
    ("{spent}a+\r\r ", "← back → forward Enter verdict {practice}\n{after_game}"),
    ("{spent}a+\r\r   ", "← back Enter verdict {practice}\n{after_game}"),
    (escape, "↑ ↓ choose Enter play Esc back to the scale q quit"),
  )
  expect screen_after(keys).trim().ends_with("\n{help}")
}

test "after the last weighing, the rows offer neither a pan nor a weighing" {
  var player = Player.at_menu()
  expect not player.press("1a b\ra c\r").contains("switch pan")
  marking = player.press("+")
  expect not marking.contains("switch pan") and not marking.contains("Enter weigh")
  expect player.says("\r").contains("Which coin do you ACCUSE?")
}

test "while marking or accusing, the rows say what Space does" {
  (keys, offer) = each(("+", "Space end marking"), ("!", "Space cancel"), ("!a+", "Space cancel"))
  expect screen_after(keys).contains(offer)
}

test "the chains are clear of the coins, before and after Enter" {
  var player = Player.at_menu(each((77, 22), (80, 24)))
  loaded = each("abcdefghijklmnopqrs tuvwxyzABCDEFGHIJKL", "abcdefghijklm nopqrstuvwxyz")
  for keys in ["7{loaded}", "\r"] {
    expect keys_to_load(player.sees(keys).balance().load) == loaded
    expect screen.tangles(player.frame()) == []
  }
}
