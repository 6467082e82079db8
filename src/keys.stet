// The keys of play, the verdict and the replay. Each screen has a function that offers its keys in
// the two rows at the bottom, and one that handles them. The menu has its own.
import extra/term_ui as ui
import ./app { App, is_empty_balance_still, is_practice_harmless }
import ./bench { Bench }
import ./game { Game }
import ./look
import ./review

pub fn offer_play(bench: Bench) {
  look.key_row([
    (look.coin_key_range(bench.game.coins), "coin"),
    ("Space", space_action(bench)),
    ("Backspace", backspace_action(bench)),
    ("Enter", enter_action(bench)),
  ])

  // Once a coin is accused, + and - name its fault, and only = still marks.
  has_accused = bench.accused_coin() is not none
  look.key_row([
    ("+", only_if(has_accused, "heavy")),
    ("-", only_if(has_accused, "light")),
    (if has_accused { "=" } else { "+ - =" }, "mark"),
    ("!", only_if(bench.tool is not :accusing(_), "accuse")),
    ("?", "hint"),
    ("/", only_if(bench.game.other_result() is not none, "other result")),
    ("Esc", "menu"),
  ])
}

fn only_if(is_offered: Bool, action: Str) -> Text? {
  if is_offered { action } else { none }
}

// What Space, Backspace and Enter would do now, or none if the key isn't worth offering.
fn space_action(bench: Bench) -> Text? {
  match bench.tool {
    :left_pan | :right_pan => "switch pan"
    :marking(_) => "end marking"
    :accusing(:nobody) if bench.game.weighings_left() == 0 => none
    :accusing(_) => "cancel"
  }
}

fn backspace_action(bench: Bench) -> Text? {
  match bench.tool {
    :accusing(:nobody) if bench.game.weighings_left() > 0 => "cancel"
    :accusing(:coin(_) | :ready(_)) => "undo"
    else => if bench.has_past() { "undo" } else { none }
  }
}

fn enter_action(bench: Bench) -> Text? {
  match bench.tool {
    :accusing(:ready(_)) => "confirm"
    :accusing(_) => none
    else => if bench.game.refusal(bench.load) is none { "weigh" } else { none }
  }
}

pub fn handle_play(edit state: App) {
  for coin in 0..state.bench.game.coins {
    if ui.is_pressed(:char(look.coin_key(coin))) { state.bench.touch(coin) }
  }

  if ui.is_pressed(:char(' ')) { state.bench.switch_pan() }
  if ui.is_pressed(:left) { state.bench.choose(:left_pan) }
  if ui.is_pressed(:right) { state.bench.choose(:right_pan) }

  // Some terminals send Backspace as Ctrl-H.
  if ui.is_pressed(:backspace) or ui.is_pressed(:char('h'), mods: :ctrl) { state.bench.take_back() }
  if ui.is_pressed(:enter) { state.confirm() }
  if ui.is_pressed(:char('!')) { state.bench.choose(:accusing(:nobody)) }
  if ui.is_pressed(:char('+')) { state.bench.name_fault(:heavy) }
  if ui.is_pressed(:char('-')) { state.bench.name_fault(:light) }
  if ui.is_pressed(:char('=')) { state.bench.choose(:marking(:genuine)) }
  if ui.is_pressed(:char('?')) { state.bench.hint() }
  if ui.is_pressed(:char('/')) { state.change_result() }
  if ui.is_pressed(:escape) { state.open_menu() }
}

pub fn offer_verdict(state: App) {
  game = state.bench.game
  look.key_row([("Enter", "watch the replay"), ("p", practice_action(game, game.record.size))])
  offer_after_game(state)
}

pub fn handle_verdict(edit state: App) {
  if ui.is_pressed(:enter) { state.replay(0) }
  handle_after_game(edit state, state.bench.game.record.size)
}

pub fn offer_replay(state: App, done: Size) {
  game = state.bench.game
  look.key_row([
    ("←", only_if(done > 0, "back")),
    ("→", only_if(done < game.record.size, "forward")),
    ("Enter", "verdict"),
    ("p", practice_action(game, done)),
  ])
  offer_after_game(state)
}

pub fn handle_replay(edit state: App, done: Size) {
  // These only help to prove the promises of `view.show`.
  claim is_practice_harmless(old state, state)
  claim if is_empty_balance_still(old state) { is_empty_balance_still(state) }

  if ui.is_pressed(:left) or ui.is_pressed(:up) { state.replay(done - 1) }
  if ui.is_pressed(:right) or ui.is_pressed(:down) or ui.is_pressed(:char(' ')) {
    state.replay(done + 1)
  }

  if ui.is_pressed(:enter) { state.show_game() }
  handle_after_game(edit state, done)
}

// Names the weighing that the player would make next.
fn practice_action(game: Game, shown: Size) -> Text {
  "practice from no. {review.practice_step(game, shown) + 1}"
}

// The second row of both the verdict and the replay.
fn offer_after_game(state: App) {
  look.key_row([
    ("o", only_if(state.original is not none, "original game")),
    ("r", "retry"),
    ("+", only_if(state.bench.game.can_add_coin(), "one more coin")),
    ("n", "next puzzle"),
    ("Esc", "menu"),
    ("q", "quit"),
  ])
}

// `shown` is the step of the replay. The verdict counts as the last one.
fn handle_after_game(edit state: App, shown: Size) {
  // These only help to prove the promises of `view.show`.
  claim is_practice_harmless(old state, state)
  claim if is_empty_balance_still(old state) { is_empty_balance_still(state) }

  // This is a promise of its own: neither r nor p changes the coins.
  claim if state.bench.game.coins != old state.bench.game.coins {
    ui.is_pressed(:char('+'), _, _) returned true
      or ui.is_pressed(:char('n'), _, _) returned true
      or ui.is_pressed(:char('o'), _, _) returned true
  }

  puzzle = state.bench.game.puzzle
  if ui.is_pressed(:char('p')) { state.practice(shown) }
  if ui.is_pressed(:char('o')) { state.leave_practice() }
  if ui.is_pressed(:char('r')) { state.retry() }
  if ui.is_pressed(:char('+')) { state.add_coin() }
  if ui.is_pressed(:char('n')) { state.start(puzzle.moved(1)) }
  if ui.is_pressed(:escape) { state.open_menu() }
  if ui.is_pressed(:char('q')) { ui.quit() }
}
