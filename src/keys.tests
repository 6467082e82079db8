// Examples of what the screen says of the keys, and of how a terminal sends them. promises.tests
// tries each key that's offered.
import ./player {
  Player, any_guess, backspace, down_arrow, escape, left_arrow, right_arrow, screen_after, up_arrow,
}

test "each screen names its keys" {
  tools = "+ - = mark ! accuse ? hint Esc menu"
  naming = "+ - = mark ? hint Esc menu"
  faults = "+ heavy - light = mark ? hint Esc menu"
  practice = "p practice from no. 1"
  after_game = "r retry n next puzzle Esc menu q quit"
  spent = "a b\r".repeat(3)
  (keys, help) = each(
    ("", "a-l coin Space switch pan\n{tools}"),
    ("a", "a-l coin Space switch pan Backspace undo\n{tools}"),
    ("a b", "a-l coin Space switch pan Backspace undo Enter weigh\n{tools}"),
    ("+", "a-l coin Space end marking\n{tools}"),
    ("a b+", "a-l coin Space end marking Backspace undo Enter weigh\n{tools}"),
    ("!", "a-l coin Space cancel Backspace cancel\n{naming}"),
    ("!a", "a-l coin Space cancel Backspace undo\n{faults}"),
    ("!a+", "a-l coin Space cancel Backspace undo Enter confirm\n{faults}"),
    (spent, "a-l coin\n{naming}"),
    ("{spent}+a", "a-l coin Space end marking Backspace undo\n{tools}"),
    ("{spent}+a ", "a-l coin Backspace undo\n{naming}"),
    (any_guess, "Enter watch the replay {practice}\n{after_game}"),
    ("{any_guess}\r", "Enter verdict {practice}\n{after_game}"),
    ("{spent}a+\r\r", "→ forward Enter verdict {practice}\n{after_game}"),
    ("{spent}a+\r\r ", "← back → forward Enter verdict {practice}\n{after_game}"),
    ("{spent}a+\r\r   ", "← back Enter verdict {practice}\n{after_game}"),
    (escape, "↑ ↓ choose Enter play Esc back to the scale q quit"),
  )
  expect screen_after(keys).trim().ends_with("\n{help}")
}

test "after the last weighing, the rows offer neither a pan nor a weighing" {
  var player = Player.at_menu()
  expect not player.press("1a b\ra c\r").contains("switch pan")
  marking = player.press("+")
  expect not marking.contains("switch pan") and not marking.contains("Enter weigh")
  expect player.says("\r").contains("Which coin do you ACCUSE?")
}

test "the prompt says what a letter will do, and the letter does it" {
  (keys, prompt, effect) = each(
    (" {left_arrow}", "load the LEFT pan", "no. 1 · L ·"),
    (right_arrow, "load the RIGHT pan", "no. 1 · R ·"),
    ("a c{backspace}", "load the RIGHT pan", "no. 1 L R ·"),
    ("+", "mark coins as MAYBE HEAVY", "marks ± + ±"),
    ("-", "mark coins as MAYBE LIGHT", "marks ± - ±"),
    ("=", "mark coins as GENUINE", "marks ± = ±"),
    ("!", "Which coin do you ACCUSE?", "Is coin b heavy (+) or light (-)?"),
    ("!c+{backspace}", "Is coin c heavy (+) or light (-)?", "Is coin b heavy (+) or light (-)?"),
  )
  var player = Player()
  expect player.says(keys).contains(prompt)
  expect player.press("b").contains(effect)
}

test "a key does the same on every screen, whichever way the terminal sends it" {
  (usual, other) = each(
    (backspace, "\x08"),
    ("\r", "\x1bOM"),
    (up_arrow, "\x1bOA"),
    (down_arrow, "\x1bOB"),
    (right_arrow, "\x1bOC"),
    (left_arrow, "\x1bOD"),
  )
  before = each(
    "a",
    "a b",
    "+a",
    "!a+",
    "a b\r{any_guess}",
    "a b\r{any_guess}\r",
    "a b\r{any_guess}\r ",
    escape,
  )
  expect screen_after(before + other) == screen_after(before + usual)
}
