// What the screen shows, and what each key does.
import extra/term_ui as ui
import extra/tui { Style }
import ./app { App }
import ./game { Game, Verdict }
import ./ledger
import ./look
import ./words

// This runs again after every key or timer, so it changes the state only inside a handler.
pub fn show(edit state: App) {
  title_bar(state.bench.game)
  match state.bench.game.verdict {
    none => play_screen(edit state)
    some(verdict) => verdict_screen(edit state, verdict)
  }

  ui.key_help()
}

fn play_screen(edit state: App) {
  bench = state.bench
  ui.spacer()
  ui.canvas(
    height: :fixed(ledger.height(bench.game)),
    (edit frame) => ledger.draw_play(edit frame, bench),
  )
  message(
    words.during_play(bench),
    if bench.notice is some(:refused(_)) { look.alarm } else { look.plain },
  )
  play_keys(edit state)
}

fn verdict_screen(edit state: App, verdict: Verdict) {
  game = state.bench.game
  ui.spacer()
  ui.canvas(
    height: :fixed(ledger.height(game)),
    (edit frame) => ledger.draw_verdict(edit frame, game, verdict),
  )
  message(words.verdict_text(game, verdict), if game.is_won() { look.success } else { look.strong })
  if ui.is_pressed(:char('r'), help: "retry") { state.retry() }
  if ui.is_pressed(:escape, help: "quit") { ui.quit() }
}

// Its height is fixed, so that the screen doesn't jump as the words change.
fn message(text: Str, style: Style) {
  ui.column(height: :fixed(3), padding: (1, 0), () => {
    ui.spacer()
    ui.text(text, style: style, align: :center)
  })
}

fn title_bar(game: Game) {
  left = game.weighings_left()
  ui.row(padding: (1, 0), () => {
    ui.label("{game.puzzle.title}: {game.puzzle.coins} coins", style: look.strong)
    ui.spacer()
    ui.label("{left.with_noun("weighing", "weighings")} left ")
    ui.label("●".repeat(left) + "○".repeat(game.record.size), style: look.brass)
  })
}

fn play_keys(edit state: App) {
  for coin in 0..state.bench.game.puzzle.coins {
    if ui.is_pressed(:char(look.coin_key(coin))) { state.bench.touch(coin) }
  }

  if ui.is_pressed(:char(' '), help: "other pan") { state.bench.switch_pan() }
  if ui.is_pressed(:left) { state.bench.choose(:left_pan) }
  if ui.is_pressed(:right) { state.bench.choose(:right_pan) }
  if ui.is_pressed(:backspace, help: "take back") { state.bench.take_back() }
  is_accusing = state.bench.tool is :accusing(_)
  if ui.is_pressed(:enter, help: if is_accusing { "confirm" } else { "weigh" }) { state.confirm() }
  if ui.is_pressed(:char('!'), help: "accuse") { state.bench.choose(:accusing(:nobody)) }
  if ui.is_pressed(:char('+')) { state.bench.name_fault(:heavy) }
  if ui.is_pressed(:char('-')) { state.bench.name_fault(:light) }
  if ui.is_pressed(:escape, help: "quit") { ui.quit() }
}
