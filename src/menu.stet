// The first screen: the opponent's confession, and the list of puzzles.
import extra/term_ui as ui
import extra/tui { Run, Style }
import ./app { App, Award }
import ./drawing
import ./game { Puzzle }
import ./look

const confession = "One of these coins is false, and it may be heavy or light. I admit that I haven't decided which. Every time you weigh, I'll give the least helpful answer that agrees with my earlier ones. Leave me only one explanation, and name it. Guess, and I'll show you another."

table award_text(award: Award?) -> Str {
  none           => ""
  some(:hinted)  => "☆ won with hints"
  some(:unaided) => "★ won"
}

pub fn show(edit state: App, selected: Puzzle) {
  ui.label("THE SLIPPERY FALSE COIN", style: Style { ..look.brass, bold: true }, align: :center)
  ui.canvas((edit frame) => {
    drawing.draw(edit frame, [:left, :right], 0.5, _ => look.coin_style(:heavy_or_light))
  })

  ui.row(() => {
    ui.spacer()
    ui.text(confession, align: :center, width: :at_most(76))
    ui.spacer()
  })

  ui.label("")
  for puzzle in Puzzle.all {
    puzzle_row(puzzle, puzzle == (state.pending else selected), state.awards.get(puzzle))
  }

  match state.pending {
    some(chosen) => ask_to_abandon(edit state, chosen)
    none => offer_puzzles(edit state, selected)
  }
}

fn ask_to_abandon(edit state: App, chosen: Puzzle) {
  ui.label(
    "Abandon your game of {state.bench.game.puzzle.title}?",
    style: look.alarm,
    align: :center,
  )
  look.key_row([("y", "start {chosen.title}"), ("n Esc", "keep my game")])
  if ui.is_pressed(:char('y')) { state.replace_game(chosen) }
  if ui.is_pressed(:char('n')) or ui.is_pressed(:escape) { state.keep_game() }
}

fn offer_puzzles(edit state: App, selected: Puzzle) {
  ui.label("")
  look.key_row([("↑ ↓", "choose"), ("Enter", "play"), ("Esc", "back to the scale"), ("q", "quit")])

  for index, puzzle in Puzzle.all {
    if ui.is_pressed(:char(Char("123456789"[index]))) { state.start(puzzle) }
  }

  if ui.is_pressed(:up) { state.screen = :menu(selected.moved(-1)) }
  if ui.is_pressed(:down) { state.screen = :menu(selected.moved(1)) }
  if ui.is_pressed(:enter) { state.start(selected) }
  if ui.is_pressed(:escape) { state.screen = :game }
  if ui.is_pressed(:char('q')) { ui.quit() }
}

fn puzzle_row(puzzle: Puzzle, is_selected: Bool, award: Award?) {
  coins = "{puzzle.coins}".pad_start(2)
  ui.styled_text(
    [
      Run {
        text: " {Int(puzzle) + 1} {puzzle.title.pad_end(17)} {coins} coins, {puzzle.weighings} weighings ",
        style: Style { reverse: is_selected },
      },
      Run { text: award_text(award).pad_end(16), style: look.brass },
    ],
    wraps: false,
    align: :center,
  )
}
