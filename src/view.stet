// Chooses the screen to show, and lays out those of play, the verdict and the replay.
import extra/term_ui as ui
import extra/tui { Frame, Run, Style }
import ./app {
  App, Message, are_added_coins_harmless, is_empty_balance_still, is_practice_harmless,
}
import ./balance { Weighing }
import ./drawing
import ./game { Game, Verdict }
import ./keys
import ./ledger
import ./look
import ./menu
import ./review
import ./suspects { Status }
import ./words

const min_columns = 60
const min_rows = 22
const frame_time = 33ms

// This runs again after every key or timer, so it changes the state only inside a handler.
pub fn show(edit state: App) {
  // These are the promises to the player, which every key and timer keeps. The prover can't follow
  // all the handlers at once, so some of those repeat a claim from here, as a step toward it.
  claim is_practice_harmless(old state, state)
  claim are_added_coins_harmless(old state, state)
  claim if is_empty_balance_still(old state) { is_empty_balance_still(state) }

  ui.with_size((columns, rows) => {
    needed = columns_needed(state)
    if columns >= needed and rows >= min_rows { return screen(edit state, columns, rows) }
    fits_menu = columns >= min_columns and rows >= min_rows
    way_out = if fits_menu { "Esc goes to the menu, and Ctrl-C quits." } else { "Ctrl-C quits." }
    ui.text("Make this window at least {needed} by {min_rows}. {way_out}")
    if ui.is_pressed(:escape) { state.open_menu() }
  })
}

fn columns_needed(state: App) -> Int {
  if state.screen is :menu(_, _) { return min_columns }
  max(min_columns, ledger.min_columns(state.bench.game))
}

fn screen(edit state: App, columns: Size, rows: Size) {
  // These only help to prove the promises of `show`.
  claim is_practice_harmless(old state, state)
  claim if is_empty_balance_still(old state) { is_empty_balance_still(state) }

  if state.is_swinging() and ui.every("swing", frame_time) { state.advance_swing() }
  match (state.screen, state.bench.game.verdict) {
    (:menu(selected, question), _) => menu.show(edit state, selected, question, columns, rows)
    (:game(_), none) => {
      play_screen(state)
      keys.handle_play(edit state)
    }
    (:game(message), some(verdict)) => {
      verdict_screen(state, verdict, message)
      keys.handle_verdict(edit state)
    }
    (:replay(done, message), _) => {
      replay_screen(state, done, message)
      keys.handle_replay(edit state, done)
    }
  }
}

fn play_screen(state: App) {
  bench = state.bench
  style = if bench.notice is some(:refused(_)) { look.alarm } else { look.plain }
  layout(
    bench.game,
    show_balance: () => if bench.is_loading() {
      // The beam is held level until the player asks to weigh.
      scale(Weighing { load: bench.load, tilt: :level }, bench.marks, drawing.swing_frames)
    } else {
      scale(bench.game.record.last(), bench.marks, state.frames_done)
    },
    draw_record: (edit frame) => ledger.draw_play(edit frame, bench),
    said: Run { text: words.during_play(bench), style },
  )
  keys.offer_play(bench)
}

fn verdict_screen(state: App, verdict: Verdict, message: Message) {
  game = state.bench.game
  style = if game.is_won() { look.success } else { look.strong }
  layout(
    game,
    show_balance: () => scale(game.record.last(), game.statuses(), state.frames_done),
    draw_record: (edit frame) => ledger.draw_verdict(edit frame, game, verdict),
    said: said_after_game(game, message, Run { text: words.verdict_text(game, verdict), style }),
  )
  keys.offer_verdict(state)
}

fn replay_screen(state: App, done: Size, message: Message) {
  game = state.bench.game
  is_slip = review.slip(game)?.step(game) == done
  style = if is_slip { look.alarm } else { look.plain }
  statuses = review.statuses_after(game, done)
  layout(
    game,
    show_balance: () => scale(game.record[..done].last(), statuses, state.frames_done),
    draw_record: (edit frame) => ledger.draw_replay(edit frame, game, done),
    said: said_after_game(game, message, Run { text: words.replay_text(game, done), style }),
  )
  keys.offer_replay(state, done)
}

fn said_after_game(game: Game, message: Message, take usual: Run) -> Run {
  match message {
    :usual => usual
    :coin_limit => Run { text: words.coin_limit_text(game), style: look.alarm }
  }
}

// What play, the verdict and the replay have above their keys, from the top down.
fn layout(game: Game, show_balance: fn(), draw_record: fn(edit Frame), said: Run) {
  title_bar(game)
  show_balance()
  ui.label("")
  ui.canvas(height: :fixed(ledger.height(game)), draw_record)

  // The message's height is fixed, so that the screen doesn't jump as the words change.
  ui.column(height: :fixed(3), padding: (1, 0), () => {
    ui.spacer()
    ui.text(said.text, style: said.style, align: :center)
  })
}

// With no weighing, the pans are empty.
fn scale(shown: Weighing?, marks: [Status], frames_done: Int) {
  ui.canvas((edit frame) => {
    weighing = shown else Weighing { load: [], tilt: :level }
    drawing.draw(
      edit frame,
      weighing.load,
      drawing.lean(weighing.tilt, frames_done),
      coin => look.coin_style(marks[coin]),
    )
  })
}

fn title_bar(game: Game) {
  left = game.weighings_left()
  ui.row(padding: (1, 0), () => {
    ui.label("{game.puzzle.title}: {game.coins} coins", style: look.strong)
    ui.spacer()
    if game.is_practice {
      ui.label("practice", style: Style { ..look.brass, reverse: true })
      ui.spacer()
    }

    ui.label("{left.with_noun("weighing", "weighings")} left ")
    ui.label("●".repeat(left) + "○".repeat(game.record.size), style: look.brass)
  })
}
