// Examples of what every screen shares: the timer that swings the beam, and the window's size.
import ./game { Puzzle }
import ./player { Player, escape }

test "the beam swings after a weighing, and then the screen is still" {
  var player = Player()
  start = player.press("abcdef ghijkl\r")
  for _ in 0..drawing.swing_frames {
    player.session.advance(frame_time)
    _ = player.frame()
  }

  expect player.press("") != start and player.session.next_timeout() is none
}

test "a game that's started during a swing opens level and still, and its first weighing swings" {
  var player = Player.at_menu()
  _ = player.sees("3ab cd\r!e+\r\r")
  opening = player.press(" " + each("r", "n", "+", "{escape}2"))
  for _ in 0..drawing.swing_frames {
    player.session.advance(frame_time)
    expect player.press("") == opening
  }

  expect player.sees("").balance().tilt is :level
  released = player.press("a b\r")
  for _ in 0..4 {
    player.session.advance(frame_time)
    _ = player.frame()
  }

  expect player.press("") != released
}

test "a window that's too small says so, and the game is there when it grows" {
  var player = Player(:mint)
  before = player.press("ab M")
  player.session.resize(each((76, 24), (80, 21)))
  expect player.press("").contains("at least 77 by 22")
  player.session.resize((80, 24))
  expect player.press("") == before
}

test "a puzzle that's too wide for the window can be left again" {
  var player = Player(:pocket, (60, 22))
  expect player.press("{escape}7").contains("at least 77 by 22")
  expect player.press("{escape}1").contains("Pocket change: 3 coins")
}

test "no keys can break the screen or cut off its words" (puzzle: Puzzle, choices: List<u8>) {
  var player = Player(
    puzzle,
    (max(min_columns, ledger.min_columns(Game.new(puzzle, puzzle.listed_coins))), min_rows),
  )
  _ = player.frame()
  for choice in choices.first_items(60) {
    events = player.session.active_events()
    if events.is_empty() { return }
    player.session.send_event(events[choice % events.size])
    expect not player.frame().text().contains("…")
  }
}
