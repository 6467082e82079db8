// The first screen: the opponent's confession, and the list of puzzles.
import unicode
import extra/term_ui as ui
import extra/tui { Run, Style, wrap }
import ./app { App, Award, Request, is_empty_balance_still, is_practice_harmless }
import ./bench { has_work_to_lose }
import ./drawing
import ./game { Game, Puzzle }
import ./look

const confession = "One of these coins is false, and it may be heavy or light. I admit that I haven't decided which. Every time you weigh, I'll give the least helpful answer that agrees with my earlier ones. Leave me only one explanation, and name it. Guess, and I'll show you another."

const max_confession_columns = 76

table award_text(award: Award?) -> Str {
  none           => ""
  some(:hinted)  => "☆ won with hints"
  some(:unaided) => "★ won"
}

// Besides the confession and the puzzles, there's the title, a gap, the question and the keys.
fn rows_of_words(columns: Size) -> Int {
  paragraph = [Run { text: confession, style: look.plain }]
  wrap(paragraph, min(columns, max_confession_columns)).size + Puzzle.all.size + 4
}

// The balance takes the rows that the words leave. If that's too few, the words are centered.
pub fn show(edit state: App, selected: Puzzle, question: Request?, columns: Size, rows: Size) {
  proved require state.screen == :menu(selected, question)

  // The menu's promise is that no work is changed or lost, unless a question got a y.
  claim not has_work_to_lose(old state.bench)
    or (state.bench == old state.bench and ui.quit never called)
    or (question is not none and ui.is_pressed(:char('y'), _, _) returned true)

  // These only help to prove the promises of `view.show`.
  claim is_practice_harmless(old state, state)
  claim if is_empty_balance_still(old state) { is_empty_balance_still(state) }

  has_balance = rows - rows_of_words(columns) >= drawing.min_rows
  if not has_balance { ui.spacer() }
  ui.label("THE SLIPPERY FALSE COIN", style: Style { ..look.brass, bold: true }, align: :center)
  if has_balance {
    ui.canvas((edit frame) => {
      drawing.draw(edit frame, [:left, :right], 0.5, _ => look.coin_style(:heavy_or_light))
    })
  } else {
    ui.label("")
  }

  ui.row(() => {
    ui.spacer()
    ui.text(confession, align: :center, width: :at_most(max_confession_columns))
    ui.spacer()
  })

  ui.label("")
  picked_out = if question is some(:start(chosen)) { chosen } else { selected }
  for puzzle in Puzzle.all {
    puzzle_row(puzzle, puzzle == picked_out, state.awards.get(puzzle))
  }

  match question {
    some(:start(chosen)) => ask_to_abandon(edit state, chosen)
    some(:quit) => ask_to_quit(edit state)
    none => offer_puzzles(edit state, selected)
  }

  if not has_balance { ui.spacer() }
}

fn name_of(game: Game) -> Text {
  "your {if game.is_practice { "practice" } else { "game" }} of {game.puzzle.title}"
}

fn ask_to_abandon(edit state: App, chosen: Puzzle) {
  ui.label("Abandon {name_of(state.bench.game)}?", style: look.alarm, align: :center)
  look.key_row([("y", "start {chosen.title}"), ("n Esc", "keep my game")])
  if ui.is_pressed(:char('y')) { state.replace_game(chosen, chosen.listed_coins) }
  if ui.is_pressed(:char('n')) or ui.is_pressed(:escape) { state.keep_game() }
}

fn ask_to_quit(edit state: App) {
  ui.label("Quit, and lose {name_of(state.bench.game)}?", style: look.alarm, align: :center)
  look.key_row([("y", "quit"), ("n Esc", "keep my game")])
  if ui.is_pressed(:char('y')) { ui.quit() }
  if ui.is_pressed(:escape) { state.keep_game() }

  // Any other letter declines, or else a run of coins from q to y would quit.
  ui.on_event(event => {
    is_letter = event is :key(:char(typed), :plain) and unicode.is_letter(typed)
    if is_letter { state.keep_game() }
    is_letter
  })
}

fn offer_puzzles(edit state: App, selected: Puzzle) {
  ui.label("")
  look.key_row([("↑ ↓", "choose"), ("Enter", "play"), ("Esc", "back to the scale"), ("q", "quit")])

  for index, puzzle in Puzzle.all {
    // Without this, the proof of `show` needs a long search.
    invariant if is_empty_balance_still(old state) { is_empty_balance_still(state) }

    if ui.is_pressed(:char(Char("123456789"[index]))) { state.start(puzzle) }
  }

  if ui.is_pressed(:up) { state.select(selected.moved(-1)) }
  if ui.is_pressed(:down) { state.select(selected.moved(1)) }
  if ui.is_pressed(:enter) { state.start(selected) }
  if ui.is_pressed(:escape) { state.show_game() }
  if ui.is_pressed(:char('q')) {
    if state.bench.is_under_way() { state.ask(:quit) } else { ui.quit() }
  }
}

fn puzzle_row(puzzle: Puzzle, is_selected: Bool, award: Award?) {
  coins = "{puzzle.listed_coins}".pad_start(2)
  ui.styled_text(
    [
      Run {
        text: " {Int(puzzle) + 1} {puzzle.title.pad_end(17)} {coins} coins, {puzzle.weighings} weighings ",
        style: Style { reverse: is_selected },
      },
      Run { text: award_text(award).pad_end(16), style: look.brass },
    ],
    wraps: false,
    align: :center,
  )
}
