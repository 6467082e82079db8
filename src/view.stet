// What the screen shows, and what each key does.
import extra/term_ui as ui
import extra/tui { Style }
import ./app { App, are_added_coins_harmless, is_empty_balance_still, is_practice_harmless }
import ./balance { Weighing }
import ./bench { Bench }
import ./drawing
import ./game { Game, Verdict }
import ./ledger
import ./look
import ./menu
import ./review
import ./suspects { Status }
import ./words

const min_columns = 60
const min_rows = 22
const frame_time = 33ms

// This runs again after every key or timer, so it changes the state only inside a handler.
pub fn show(edit state: App) {
  claim is_practice_harmless(old state, state)
  claim are_added_coins_harmless(old state, state)
  claim if is_empty_balance_still(old state) { is_empty_balance_still(state) }

  ui.with_size((columns, rows) => {
    needed = columns_needed(state)
    if columns >= needed and rows >= min_rows { return screen(edit state, columns, rows) }
    fits_menu = columns >= min_columns and rows >= min_rows
    way_out = if fits_menu { "Esc goes to the menu, and Ctrl-C quits." } else { "Ctrl-C quits." }
    ui.text("Make this window at least {needed} by {min_rows}. {way_out}")
    if ui.is_pressed(:escape) { state.open_menu() }
  })
}

fn columns_needed(state: App) -> Int {
  if state.screen is :menu(_, _) { return min_columns }
  max(min_columns, ledger.min_columns(state.bench.game))
}

fn screen(edit state: App, columns: Size, rows: Size) {
  claim is_practice_harmless(old state, state)
  claim if is_empty_balance_still(old state) { is_empty_balance_still(state) }

  if state.is_swinging() and ui.every("swing", frame_time) { state.advance_swing() }
  if state.screen is not :menu(_, _) { title_bar(state.bench.game) }
  match (state.screen, state.bench.game.verdict) {
    (:menu(selected, question), _) => menu.show(edit state, selected, question, columns, rows)
    (:game(_), none) => play_screen(edit state)
    (:game(_), some(verdict)) => verdict_screen(edit state, verdict)
    (:replay(done, _), _) => replay_screen(edit state, done)
  }
}

fn play_screen(edit state: App) {
  bench = state.bench
  if bench.is_loading() {
    // The beam is held level until the player asks to weigh.
    scale(Weighing { load: bench.load, tilt: :level }, bench.marks, drawing.swing_frames)
  } else {
    scale(bench.game.record.last(), bench.marks, state.frames_done)
  }

  ui.canvas(
    height: :fixed(ledger.height(bench.game)),
    (edit frame) => ledger.draw_play(edit frame, bench),
  )
  message(
    words.during_play(bench),
    if bench.notice is some(:refused(_)) { look.alarm } else { look.plain },
  )
  play_key_rows(bench)
  play_keys(edit state)
}

fn play_key_rows(bench: Bench) {
  look.key_row([
    (look.coin_key_range(bench.game.coins), "coin"),
    ("Space", words.space_action(bench)),
    ("Backspace", words.backspace_action(bench)),
    ("Enter", words.enter_action(bench)),
  ])
  other: Text? = if bench.game.other_result() is none { none } else { "other result" }
  if bench.accused_coin() is none {
    accuse: Text? = if bench.tool is :accusing(_) { none } else { "accuse" }
    look.key_row([("+ - =", "mark"), ("!", accuse), ("?", "hint"), ("/", other), ("Esc", "menu")])
  } else {
    look.key_row([
      ("+", "heavy"),
      ("-", "light"),
      ("=", "mark"),
      ("?", "hint"),
      ("/", other),
      ("Esc", "menu"),
    ])
  }
}

fn verdict_screen(edit state: App, verdict: Verdict) {
  game = state.bench.game
  scale(game.record.last(), game.statuses(), state.frames_done)
  ui.canvas(
    height: :fixed(ledger.height(game)),
    (edit frame) => ledger.draw_verdict(edit frame, game, verdict),
  )
  style = if game.is_won() { look.success } else { look.strong }
  after_game_message(state, words.verdict_text(game, verdict), style)
  look.key_row([
    ("Enter", "watch the replay"),
    ("p", words.practice_action(game, game.record.size)),
  ])
  if ui.is_pressed(:enter) { state.replay(0) }
  after_game_keys(edit state, game.record.size)
}

fn replay_screen(edit state: App, done: Size) {
  claim is_practice_harmless(old state, state)
  claim if is_empty_balance_still(old state) { is_empty_balance_still(state) }

  game = state.bench.game
  scale(game.record[..done].last(), review.statuses_after(game, done), state.frames_done)
  ui.canvas(
    height: :fixed(ledger.height(game)),
    (edit frame) => ledger.draw_replay(edit frame, game, done),
  )
  is_slip = review.slip(game)?.step(game) == done
  style = if is_slip { look.alarm } else { look.plain }
  after_game_message(state, words.replay_text(game, done), style)
  look.key_row([
    ("←", if done > 0 { "back" } else { none }),
    ("→", if done < game.record.size { "forward" } else { none }),
    ("Enter", "verdict"),
    ("p", words.practice_action(game, done)),
  ])
  if ui.is_pressed(:left) or ui.is_pressed(:up) { state.replay(done - 1) }
  if ui.is_pressed(:right) or ui.is_pressed(:down) or ui.is_pressed(:char(' ')) {
    state.replay(done + 1)
  }

  if ui.is_pressed(:enter) { state.show_game() }
  after_game_keys(edit state, done)
}

fn after_game_message(state: App, usual: Str, style: Style) {
  if state.screen is :game(:coin_limit) | :replay(_, :coin_limit) {
    message(words.coin_limit_text(state.bench.game), look.alarm)
  } else {
    message(usual, style)
  }
}

// `shown` is the step of the replay. The verdict counts as the last one.
fn after_game_keys(edit state: App, shown: Size) {
  claim is_practice_harmless(old state, state)
  claim if is_empty_balance_still(old state) { is_empty_balance_still(state) }

  // Neither r nor p changes the coins.
  claim if state.bench.game.coins != old state.bench.game.coins {
    ui.is_pressed(:char('+'), _, _) returned true
      or ui.is_pressed(:char('n'), _, _) returned true
      or ui.is_pressed(:char('o'), _, _) returned true
  }

  puzzle = state.bench.game.puzzle
  look.key_row([
    ("o", if state.original is none { none } else { "original game" }),
    ("r", "retry"),
    ("+", if state.bench.game.can_add_coin() { "one more coin" } else { none }),
    ("n", "next puzzle"),
    ("Esc", "menu"),
    ("q", "quit"),
  ])
  if ui.is_pressed(:char('p')) { state.practice(shown) }
  if ui.is_pressed(:char('o')) { state.leave_practice() }
  if ui.is_pressed(:char('r')) { state.retry() }
  if ui.is_pressed(:char('+')) { state.add_coin() }
  if ui.is_pressed(:char('n')) { state.start(puzzle.moved(1)) }
  if ui.is_pressed(:escape) { state.open_menu() }
  if ui.is_pressed(:char('q')) { ui.quit() }
}

// With no weighing, the pans are empty.
fn scale(shown: Weighing?, marks: [Status], frames_done: Int) {
  ui.canvas((edit frame) => {
    weighing = shown else Weighing { load: [], tilt: :level }
    drawing.draw(
      edit frame,
      weighing.load,
      drawing.lean(weighing.tilt, frames_done),
      coin => look.coin_style(marks[coin]),
    )
  })

  ui.label("")
}

// Its height is fixed, so that the screen doesn't jump as the words change.
fn message(text: Str, style: Style) {
  ui.column(height: :fixed(3), padding: (1, 0), () => {
    ui.spacer()
    ui.text(text, style: style, align: :center)
  })
}

fn title_bar(game: Game) {
  left = game.weighings_left()
  ui.row(padding: (1, 0), () => {
    ui.label("{game.puzzle.title}: {game.coins} coins", style: look.strong)
    ui.spacer()
    if game.is_practice {
      ui.label("practice", style: Style { ..look.brass, reverse: true })
      ui.spacer()
    }

    ui.label("{left.with_noun("weighing", "weighings")} left ")
    ui.label("●".repeat(left) + "○".repeat(game.record.size), style: look.brass)
  })
}

fn play_keys(edit state: App) {
  for coin in 0..state.bench.game.coins {
    if ui.is_pressed(:char(look.coin_key(coin))) { state.bench.touch(coin) }
  }

  if ui.is_pressed(:char(' ')) { state.bench.switch_pan() }
  if ui.is_pressed(:left) { state.bench.choose(:left_pan) }
  if ui.is_pressed(:right) { state.bench.choose(:right_pan) }

  // Some terminals send Backspace as Ctrl-H.
  if ui.is_pressed(:backspace) or ui.is_pressed(:char('h'), mods: :ctrl) { state.bench.take_back() }
  if ui.is_pressed(:enter) { state.confirm() }
  if ui.is_pressed(:char('!')) { state.bench.choose(:accusing(:nobody)) }
  if ui.is_pressed(:char('+')) { state.bench.name_fault(:heavy) }
  if ui.is_pressed(:char('-')) { state.bench.name_fault(:light) }
  if ui.is_pressed(:char('=')) { state.bench.choose(:marking(:genuine)) }
  if ui.is_pressed(:char('?')) { state.bench.hint() }
  if ui.is_pressed(:char('/')) { state.change_result() }
  if ui.is_pressed(:escape) { state.open_menu() }
}
