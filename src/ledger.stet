// The record of results: a column for each coin, and a row for each weighing.
import extra/tui { Frame, Run, Style }
import ./balance { Culprit, Place, Tilt, count_at }
import ./bench { Bench }
import ./game { Game, Verdict }
import ./look { faint, plain, place_style }
import ./review { Slip }
import ./suspects { Status }

const label_width = 7
const note_width = 18

// Where the columns are. `pitch` is the distance from one coin's to the next.
data Grid { left: Int, pitch: Int, coins: Size }

fn Grid.fitting(columns: Size, coins: Size) -> Grid {
  pitch = ((columns - label_width - note_width) / coins).clamp(1, 4)
  width = Grid { left: 0, pitch, coins }.width()
  Grid { left: max((columns - width) / 2, 0), pitch, coins }
}

// Columns that touch are set in groups of three, so that the eye can follow them.
fn Grid.column(self, coin: Size) -> Int {
  @left + label_width + coin * @pitch + if @pitch == 1 { coin / 3 } else { 0 }
}

fn Grid.width(self) -> Int { @column(@coins) + note_width - @left }

fn Grid.is_wide(self) -> Bool { @pitch >= 3 }

fn Grid.put_row(self, edit frame: Frame, row: Int, label: Run, cell: fn(Size) -> Run, note: Run) {
  frame.put_row(@left, row, [label])
  for coin in 0..@coins { frame.put_row(@column(coin), row, [cell(coin)]) }
  frame.put_row(@column(@coins) + 1, row, [note])
}

fn run(text: Str, style: Style) -> Run { Run { text, style } }

table pan_letter(place: Place) -> Str {
  :left  => "L"
  :right => "R"
  :aside => "·"
}

table movement(place: Place, tilt: Tilt) -> Str {
  :aside | _           => "·"
  _      | :level      => "="
  :left  | :left_down  => "▼"
  :right | :right_down => "▼"
  _      | _           => "▲"
}

table result_text(tilt: Tilt) -> Str {
  :left_down  => "left pan sank"
  :right_down => "right pan sank"
  :level      => "level"
}

// A coin that's on a pan leaves only its name behind.
fn put_coins(edit frame: Frame, grid: Grid, load: [Place], marks: [Status], accused: Size? = none) {
  for coin, place in load {
    style = if accused == coin {
      look.accused_coin
    } else if place is :aside {
      look.coin_style(marks[coin])
    } else {
      place_style(place)
    }

    margin = if grid.pitch == 4 { " " } else { "" }
    frame.put(grid.column(coin) - margin.size, 0, "{margin}{look.coin_key(coin)}{margin}", style)
  }
}

fn put_record(edit frame: Frame, grid: Grid, game: Game) {
  for index, weighing in game.record {
    grid.put_row(
      edit frame,
      index + 1,
      run("no. {index + 1}", plain),
      coin => {
        place = weighing.load[coin]
        pan = if grid.is_wide() and place is not :aside { pan_letter(place) } else { "" }
        run("{pan}{movement(place, weighing.tilt)}", place_style(place))
      },
      run(result_text(weighing.tilt), plain),
    )
  }

  for index in game.record.size..game.puzzle.weighings {
    frame.put(grid.left, index + 1, "no. {index + 1}", faint)
  }
}

fn put_load(edit frame: Frame, grid: Grid, row: Int, load: [Place]) {
  grid.put_row(
    edit frame,
    row,
    run("no. {row}", look.strong),
    coin => run(pan_letter(load[coin]), place_style(load[coin])),
    run("{count_at(load, :left)} against {count_at(load, :right)}", faint),
  )
}

table status_sign(status: Status) -> Run {
  :heavy_or_light => run("±", look.brass)
  :maybe_heavy    => run("+", Style { color: :numbered(202), bold: true })
  :maybe_light    => run("-", Style { color: :numbered(39), bold: true })
  :genuine        => run("=", faint)
}

fn put_marks(edit frame: Frame, grid: Grid, row: Int, bench: Bench) {
  grid.put_row(
    edit frame,
    row,
    run("marks", if bench.tool is :marking(_) { look.strong } else { faint }),
    coin => status_sign(bench.marks[coin]),
    run("", plain),
  )
}

pub fn min_columns(game: Game) -> Int { Grid { left: 0, pitch: 1, coins: game.coins }.width() }

pub fn height(game: Game) -> Size { game.puzzle.weighings + 2 }

pub fn draw_play(edit frame: Frame, bench: Bench) {
  (game, load) = (bench.game, bench.load)
  grid = Grid.fitting(frame.columns, game.coins)
  put_coins(edit frame, grid, load, bench.marks, bench.accused_coin())
  put_record(edit frame, grid, game)
  if game.weighings_left() > 0 { put_load(edit frame, grid, game.record.size + 1, load) }
  put_marks(edit frame, grid, game.puzzle.weighings + 1, bench)
}

// The record, with the coin that turned out to be false picked out, so that the player can check
// it.
pub fn draw_verdict(edit frame: Frame, game: Game, verdict: Verdict) {
  culprit = verdict.rebuttal else verdict.accused
  grid = Grid.fitting(frame.columns, game.coins)
  put_coins(edit frame, grid, List.filled(game.coins, Place.aside), game.statuses(), culprit.coin)
  put_record(edit frame, grid, game)
  put_culprit(edit frame, grid, game.puzzle.weighings + 1, culprit)
}

fn put_culprit(edit frame: Frame, grid: Grid, row: Int, culprit: Culprit) {
  sign = if culprit.fault is :heavy { "+" } else { "-" }
  grid.put_row(
    edit frame,
    row,
    run("false", look.alarm),
    coin => run(if coin == culprit.coin { sign } else { "" }, look.alarm),
    run("{look.coin_key(culprit.coin)} is {culprit.fault.name}", look.alarm),
  )
}

table slip_note(slip: Slip) -> Str {
  :weighing(_) => "slipped"
  :early_guess => "guessed"
  :wrong_name  => "misnamed"
}

// A row of surviving suspects for the start and for each weighing, with row `current` picked out.
pub fn draw_replay(edit frame: Frame, game: Game, current: Size) {
  grid = Grid.fitting(frame.columns, game.coins)
  put_coins(
    edit frame,
    grid,
    List.filled(game.coins, Place.aside),
    review.statuses_after(game, current),
  )
  slip = review.slip(game)
  for done in 0..=game.record.size {
    statuses = review.statuses_after(game, done)
    label = run(if done == 0 { "start" } else { "no. {done}" }, Style { reverse: done == current })
    survivors = "{suspects.count(statuses)} left"
    note = match slip {
      some(found) if found.step(game) == done => run("{survivors}, {slip_note(found)}", look.alarm)
      else => run(survivors, plain)
    }

    grid.put_row(
      edit frame,
      done + 1,
      label,
      coin => if statuses[coin] is :genuine {
        run("·", faint)
      } else {
        status_sign(statuses[coin])
      },
      note,
    )
  }
}
