// Plays the game by its keys. A Session runs the view with no terminal.
import extra/term_ui as ui
import extra/tui { Frame }
import ./app { App }
import ./balance { Culprit, Place }
import ./game { Puzzle }
import ./model
import ./screen { Screen, letter, letters_at }
import ./view

pub const backspace = "\x7f"
pub const escape = "\x1b"
pub const up_arrow = "\x1b[A"
pub const down_arrow = "\x1b[B"
pub const left_arrow = "\x1b[D"
pub const right_arrow = "\x1b[C"

// Ends the game by accusing coin a of being heavy, where any accusation would do.
pub const any_guess = "!a+\r"

// These weighings solve three coins whatever the results.
pub const solving_three = "a c\rb c\r"

// The record has a column for each coin, a gap after every three, and 25 columns of words.
pub fn smallest_window(coins: Size) -> (Int, Int) { (max(60, coins + coins / 3 + 25), 22) }

pub fn keys_to_add_coins(added: Size) -> Text { "{any_guess}+".repeat(added) }

pub type Player { pub state: App, pub session: ui.Session }

pub fn Player.at_menu(size: (Int, Int) = (80, 24), seed: Int = 1) -> Player {
  Player { state: App.new(seed), session: ui.Session.new(size) }
}

pub fn Player.new(puzzle: Puzzle = :dozen, size: (Int, Int) = (80, 24), seed: Int = 1) -> Player {
  var player = Player.at_menu(size, seed)
  player.state.start(puzzle)
  player
}

pub fn Player.frame(edit self) -> Frame {
  @session.render((edit provider) => with ui.View = edit provider { view.show(edit @state) })
}

// Returns the text on the screen after these keys, with each run of spaces as one.
pub fn Player.press(edit self, keys: Str) -> Text {
  @session.send_keys(keys, uses_alt: false)
  @frame().text().lines().map(line => line.words().list().join(" ")).join("\n")
}

// Returns the screen after these keys, once the beam has come to rest.
pub fn Player.sees(edit self, keys: Str) -> Screen {
  @session.send_keys(keys, uses_alt: false)
  frame = @frame()
  if not @state.is_swinging() { return Screen(frame) }
  while @state.is_swinging() { @state.advance_swing() }
  Screen(@frame())
}

pub fn Player.says(edit self, keys: Str) -> Text { @sees(keys).message() }

// What the key rows say that this key does. It's none if they don't offer it.
pub fn Player.offer(edit self, key: Str) -> Text? { Map.of_pairs(@sees("").offers()).get(key) }

// The keys that name and confirm the only explanation, once the game is asking for an accusation.
pub fn Player.deduction(self) -> Text {
  game = @state.bench.game
  [culprit] = model.explanations(game.coins, game.record) else panic("the game isn't solved")
  "{keys_to_name(culprit)}\r"
}

// Makes that deduction, and returns the verdict's words.
pub fn Player.win(edit self) -> Text {
  verdict = @says(@deduction())
  expect verdict.starts_with("You win!")
  verdict
}

// The text on the screen after these keys, in a new game of the classic dozen.
pub fn screen_after(keys: Str) -> Text {
  var player = Player()
  player.press(keys)
}

pub fn keys_to_load(load: [Place]) -> Text {
  "{letters_at(load, :left)} {letters_at(load, :right)}"
}

fn keys_to_name(culprit: Culprit) -> Text {
  "{letter(culprit.coin)}{if culprit.fault is :heavy { "+" } else { "-" }}"
}

pub fn keys_to_accuse(culprit: Culprit) -> Text { "!{keys_to_name(culprit)}" }
