// When the screen says what a key will do, the key does that. These tests reach a moment in a game,
// read what the screen promises, and try each key that it names on a copy of the game.
import extra/term_ui as ui
import ./app { App }
import ./balance { Culprit, Fault }
import ./bench { Bench }
import ./game { Puzzle }
import ./player {
  Player, any_guess, backspace, down_arrow, escape, keys_to_add_coins, left_arrow, right_arrow,
  smallest_window, up_arrow,
}
import ./screen { letter }

// The smallest window, in which the words are likeliest to be cut off.
const window = (60, 22)

// An added coin may need a wider one.
fn window_for(state: App) -> (Int, Int) {
  if state.screen is :menu(_, _) { window } else { smallest_window(state.bench.game.coins) }
}

fn after(state: App, keys: Str) -> Player {
  var player = Player { state, session: ui.Session.new(window_for(state)) }
  _ = player.sees(keys)
  player
}

// The words for what this coin's letter does, which are found by pressing it.
fn letter_effect(state: App, coin: Size) -> Text {
  (was, now) = (state.bench, after(state, letter(coin)).state.bench)
  if now.load != was.load {
    pan = if now.load[coin] is :aside { was.load[coin] } else { now.load[coin] }
    return "load the {pan.name.upper_ascii()} pan"
  }

  if now.marks != was.marks {
    mark = if now.marks[coin] is :heavy_or_light { was.marks[coin] } else { now.marks[coin] }
    return "mark coins as {mark.name.upper_ascii().replace("_", " ")}"
  }

  expect now.tool == :accusing(:coin(coin))
  "ACCUSE"
}

// A refusal has to say what letters do, and any message that speaks of them has to be right.
fn check_message(state: App, message: Str) {
  shows_refusal = state.screen is :game(_) and state.bench.notice is some(:refused(_))
  if message.contains("letter") or shows_refusal {
    expect message.contains(letter_effect(state, 0))
  }
}

table sent_by(key: Str) -> Text {
  "Space"     => " "
  "Enter"     => "\r"
  "Backspace" => backspace
  "Esc"       => escape
  "↑"         => up_arrow
  "↓"         => down_arrow
  "←"         => left_arrow
  "→"         => right_arrow
  else        => key
}

// Whether a key that took the bench from `was` to `now` did what these words say.
fn does_in_play(action: Str, key: Str, was: Bench, now: Bench) -> Bool {
  is_tidy = (now.game, now.load, now.marks) == (was.game, was.load, was.marks)
  match action {
    "switch pan" =>
      is_tidy and (was.tool, now.tool) is (:left_pan, :right_pan) | (:right_pan, :left_pan)
    "end marking" => is_tidy and was.tool is :marking(_) and now.tool is not :marking(_)
    "cancel" =>
      is_tidy and was.tool is :accusing(_) and now.tool != was.tool and now.accused_coin() is none
    "undo" => now.game == was.game and now != was
    "weigh" => now.game.record.size == was.game.record.size + 1
    "other result" => now.game.record.size == was.game.record.size
      and now.game.record.last()?.tilt != was.game.record.last()?.tilt
    "confirm" =>
      now.game.verdict is some(verdict) and was.tool == :accusing(:ready(verdict.accused))
    "mark" => (key, now.tool) is ("+", :marking(:maybe_heavy))
      | ("-", :marking(:maybe_light))
      | ("=", :marking(:genuine))
    "heavy" | "light" => (was.accused_coin(), Fault.from_name(action)) is (some(coin), some(fault))
      and now.tool == :accusing(:ready(Culprit { coin, fault }))
    "accuse" => now.tool == :accusing(:nobody) and now.tool != was.tool
    "hint" => now.notice is some(:hinted(_))
    else => panic("nothing says what it is to {action}")
  }
}

fn has_started(state: App, puzzle: Puzzle, coins: Int? = none) -> Bool {
  state.screen is :game(_) and state.bench == Bench.new(puzzle, coins else puzzle.listed_coins)
}

// Whether pressing this key does what these words say.
fn does(action: Str, key: Str, was: App) -> Bool {
  player = after(was, sent_by(key))
  (now, puzzle) = (player.state, was.bench.game.puzzle)
  if Puzzle.all.first_where(other => action == "start {other.title}") is some(named) {
    return has_started(now, named)
  }

  if action.strip_prefix("practice from no. ")?.to_int() is some(next) {
    game = now.bench.game
    return now.screen is :game(_)
      and game.is_practice
      and game.verdict is none
      and game.record == was.bench.game.record[..next - 1]
  }

  match (action, was.screen) {
    // The menu asks first about a game that's under way.
    ("quit", :menu(_, none)) if was.bench.is_under_way() => after(now, "y").session.has_quit()
    ("quit", _) => player.session.has_quit()
    ("menu", _) => now.screen is :menu(_, _) and now.bench == was.bench
    ("choose", :menu(selected, _)) =>
      now.screen == :menu(selected.moved(if key == "↑" { -1 } else { 1 }), none)
    // A game that's under way is asked about first.
    ("play", :menu(selected, _)) =>
      has_started(if was.bench.is_under_way() { after(now, "y").state } else { now }, selected)
    ("keep my game", _) => now.screen is :menu(_, none) and now.bench == was.bench
    ("back to the scale" | "verdict", _) => now.screen is :game(_) and now.bench == was.bench
    ("watch the replay", _) => now.screen is :replay(0, _)
    ("back", :replay(done, _)) => now.screen is :replay(shown, _) and shown == done - 1
    ("forward", :replay(done, _)) => now.screen is :replay(shown, _) and shown == done + 1
    ("original game", _) =>
      now.screen is :game(_) and now.bench == was.original and not now.bench.game.is_practice
    ("retry", _) => has_started(now, puzzle, was.bench.game.coins)
    ("one more coin", _) => has_started(now, puzzle, was.bench.game.coins + 1)
    ("next puzzle", _) => has_started(now, puzzle.moved(1))
    else => does_in_play(action, key, was.bench, now.bench)
  }
}

fn check_promises(edit player: Player, keys: Str) {
  _ = player.press(keys)
  player.session.resize(window_for(player.state))
  screen = player.sees("")
  check_message(player.state, screen.message())
  expect not screen.offers().is_empty() and not player.press("").contains("…")
  var broken = List<Text>()
  for (names, action) in screen.offers() {
    if action == "coin" {
      last = player.state.bench.game.coins - 1
      expect names
        == if last < 26 {
          "a-{letter(last)}"
        } else if last == 26 {
          "a-z A"
        } else {
          "a-z A-{letter(last)}"
        }

      expect letter_effect(player.state, 0) == letter_effect(player.state, last)
      continue
    }

    for key in names.words() {
      if not does(action, key, player.state) { broken.push("{key} {action}") }
    }
  }

  expect broken == []
}

test "the screen's promises are kept with any pans, in any mode, and after Enter there" {
  var player = Player(:pocket, window)
  _ = player.sees(each("", "a b\r", "a b\ra c\r") + each("", "a", "a b"))
  check_promises(edit player, each("", " ", "+", "-", "=", "!", "!a", "!a+", "?"))
  check_promises(edit player, "\r")
}

test "the screen's promises are kept in the menu, at the verdict and all through the replay" {
  var player = Player(:pocket, window)
  _ = player.sees(each("", "\r", "a b\r", "a b\ra c\r"))
  for keys in [
    escape,
    escape,
    any_guess,
    "\r",
    right_arrow,
    right_arrow,
    escape,
    "1a b\r{escape}2",
  ] {
    check_promises(edit player, keys)
  }
}

test "the screen's promises are kept in any mode of a practice game" {
  var player = Player(:dozen, window)
  _ = player.sees("abcd efgh\r{any_guess}p" + each("", "a b", "??\r??\r"))
  check_promises(edit player, each("", "+", "!", "!a", "!a+", "?"))
}

test "the screen's promises are kept after a practice game, and in the menu during one" {
  var player = Player(:dozen, window)
  _ = player.sees("abcd efgh\r{any_guess}pa b\r")
  for keys in [escape, "2", "nq", "n{escape}{any_guess}", "\r", right_arrow, right_arrow, escape] {
    check_promises(edit player, keys)
  }
}

test "the screen's promises are kept as added coins go on into the capitals" {
  var player = Player(:treasury)
  _ = player.sees(keys_to_add_coins(each(1..=2)))
  for keys in ["a A+", "\r!a+", "\r", "\r", "p!a+", "\r"] { check_promises(edit player, keys) }
}

test "a window that's too small offers the menu just when Esc would show it" {
  var player = Player(:mint, (each(59, 60, 76), each(21, 22)))
  is_offered = player.press("").replace("\n", " ").contains("Esc goes to the menu")
  expect player.press(escape).contains("THE SLIPPERY FALSE COIN") == is_offered
}

table Step | keys: Text {
  coin_a   | "a"
  coin_b   | "b"
  space    | " "
  enter    | "\r"
  undo     | backspace
  heavy    | "+"
  light    | "-"
  genuine  | "="
  accuse   | "!"
  hint     | "?"
  weighing | "{left_arrow}a b\r"
  verdict  | any_guess
  forward  | right_arrow
  menu     | escape
  other    | "/"
  original | "o"
  practice | "{any_guess}p"
  one_more | "{any_guess}+"
}

test "the screen's promises are kept after any keys" (is_large: Bool, steps: List<Step>) {
  var player = Player(if is_large { Puzzle.treasury } else { Puzzle.pocket }, window)
  for step in steps.first_items(12) { check_promises(edit player, step.keys) }
}

fn is_playing(state: App) -> Bool {
  state.screen is :game(_) and state.bench.game.verdict is none
}

// Tries every key that the game listens for, offered or not. After a hint, or any key that changes
// what letters do, the message has to say what they do.
fn check_letters_are_announced(state: App) {
  if not is_playing(state) { return }
  before = letter_effect(state, 0)
  for event in after(state, "").session.active_events() {
    var player = Player { state, session: ui.Session.new(window_for(state)) }
    player.session.send_event(event)
    message = player.says("")
    if not is_playing(player.state) { continue }
    effect = letter_effect(player.state, 0)
    if effect != before or event is :key(:char('?'), _) { expect message.contains(effect) }
    expect not message.contains("…")
  }
}

test "in any mode, and after a hint there, no key changes what letters do without saying so" {
  var player = Player(:pocket, window)
  played = each("", "a b\r", "a b\ra c\r", "a b\ra b\r")
  _ = player.sees(played + each("", " ", "+a", "!", "!a", "!a+") + each("", "?"))
  check_letters_are_announced(player.state)
}

test "after any keys, no key changes what letters do without saying so" (steps: List<Step>) {
  var player = Player(:purse, window)
  for step in steps.first_items(12) { _ = player.sees(step.keys) }
  check_letters_are_announced(player.state)
}
