// What the screen shows, and what each key does.
import extra/term_ui as ui
import ./app { App }
import ./game { Game }
import ./ledger
import ./look
import ./words

// This runs again after every key or timer, so it changes the state only inside a handler.
pub fn show(edit state: App) {
  title_bar(state.bench.game)
  ui.spacer()
  ui.canvas(height: :fixed(ledger.height(state.bench.game)), (edit frame) => {
    ledger.draw_play(edit frame, state.bench)
  })

  style = if state.bench.notice is some(:refused(_)) { look.alarm } else { look.plain }
  ui.text(words.during_play(state.bench), style: style, align: :center)
  play_keys(edit state)
  ui.key_help()
}

fn title_bar(game: Game) {
  left = game.weighings_left()
  ui.row(padding: (1, 0), () => {
    ui.label("{game.puzzle.title}: {game.puzzle.coins} coins", style: look.strong)
    ui.spacer()
    ui.label("{left.with_noun("weighing", "weighings")} left ")
    ui.label("●".repeat(left) + "○".repeat(game.record.size), style: look.brass)
  })
}

fn play_keys(edit state: App) {
  for coin in 0..state.bench.game.puzzle.coins {
    if ui.is_pressed(:char(look.coin_key(coin))) { state.bench.touch(coin) }
  }

  if ui.is_pressed(:char(' '), help: "other pan") { state.bench.switch_pan() }
  if ui.is_pressed(:left) { state.bench.choose(:left_pan) }
  if ui.is_pressed(:right) { state.bench.choose(:right_pan) }
  if ui.is_pressed(:backspace, help: "take back") { state.bench.take_back() }
  if ui.is_pressed(:enter, help: "weigh") { state.weigh() }
  if ui.is_pressed(:escape, help: "quit") { ui.quit() }
}
