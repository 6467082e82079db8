// When the screen says what a key will do, the key does that. These tests reach a moment in a game,
// read what the screen promises, and try each key that it names on a copy of the game.
import extra/term_ui as ui
import ./app { App }
import ./game { Puzzle }
import ./player { Player, backspace, left_arrow }
import ./screen { letter }

// The smallest window, in which the words are likeliest to be cut off.
const window = (60, 22)

fn after(state: App, keys: Str) -> App {
  var player = Player { state, session: ui.Session.new(window) }
  _ = player.sees(keys)
  player.state
}

// The words for what this coin's letter does, which are found by pressing it.
fn letter_effect(state: App, coin: Size) -> Text {
  (was, now) = (state.bench, after(state, letter(coin)).bench)
  if now.load != was.load {
    pan = if now.load[coin] is :aside { was.load[coin] } else { now.load[coin] }
    return "load the {pan.name.upper_ascii()} pan"
  }

  if now.marks != was.marks {
    mark = if now.marks[coin] is :heavy_or_light { was.marks[coin] } else { now.marks[coin] }
    return "mark coins as {mark.name.upper_ascii().replace("_", " ")}"
  }

  expect now.tool == :accusing(:coin(coin))
  "ACCUSE"
}

// A refusal has to say what letters do, and any message that speaks of them has to be right.
fn check_message(state: App, message: Str) {
  if message.contains("letter") or state.bench.notice is some(:refused(_)) {
    expect message.contains(letter_effect(state, 0))
  }
}

fn check_promises(edit player: Player, keys: Str) {
  screen = player.sees(keys)
  check_message(player.state, screen.message())
}

test "the screen's promises are kept with any pans, in any mode, and after Enter there" {
  var player = Player(:pocket, window)
  _ = player.sees(each("", "a b\r", "a b\ra c\r") + each("", "a", "a b"))
  check_promises(edit player, each("", " ", "+", "-", "=", "!", "!a", "!a+", "?"))
  check_promises(edit player, "\r")
}

table Step | keys: Text {
  coin_a   | "a"
  coin_b   | "b"
  space    | " "
  enter    | "\r"
  undo     | backspace
  heavy    | "+"
  light    | "-"
  genuine  | "="
  accuse   | "!"
  hint     | "?"
  weighing | "{left_arrow}a b\r"
  verdict  | "!a+\r"
}

test "the screen's promises are kept after any keys" (is_large: Bool, steps: List<Step>) {
  var player = Player(if is_large { Puzzle.treasury } else { Puzzle.pocket }, window)
  for step in steps.first_items(12) { check_promises(edit player, step.keys) }
}
