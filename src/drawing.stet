// The picture of the balance, which grows to fill whatever room it's given.
import math { pi }
import extra/tui { Frame, Style }
import ./balance { Place, Tilt }
import ./look { brass }

pub const min_rows = 9

// How many frames the beam takes to come to rest.
pub const swing_frames = 30

// How far the left pan is down, from -1 to 1. The beam dithers both ways before it settles.
pub fn lean(tilt: Tilt, frames_done: Int) -> F64 {
  rest = match tilt {
    :left_down => 1.0
    :right_down => -1.0
    :level => 0.0
  }

  progress = F64(frames_done) / F64(swing_frames)
  rest * progress + (3.0 * pi * progress).sin() * (1.0 - progress)
}

// Sizes in cells. `arm` is from the pivot to a hook, `swing` is how far a hook can rise or fall,
// and `drop` is from a hook to its pan.
data Shape { middle: Int, arm: Int, swing: Int, drop: Int, pan_radius: Int }

fn Shape.fitting(columns: Size, rows: Size) -> Shape {
  arm = min(columns / 4, rows * 2 + 2)
  swing = min((rows + 1) / 6, arm / 4)  // A steeper beam would have gaps in it.
  Shape { middle: columns / 2, arm, swing, drop: rows - 2 * swing - 2, pan_radius: arm - 4 }
}

// The beam's height at this distance right of the pivot, in half rows.
fn Shape.beam_at(self, offset: Int, leaning: F64) -> Int {
  slope = leaning * F64(2 * @swing) / F64(@arm)
  (F64(2 * @swing) - slope * F64(offset)).round().to_int_clamped(0, 4 * @swing)
}

pub fn draw(edit frame: Frame, load: [Place], leaning: F64, coin_style: fn(Size) -> Style) {
  // The layout asks for an empty picture while it's measuring.
  if frame.rows < min_rows { return }
  shape = Shape.fitting(frame.columns, frame.rows)
  draw_stand(edit frame, shape)
  draw_beam(edit frame, shape, leaning)
  for (pan, offset) in [(Place.left, -shape.arm), (Place.right, shape.arm)] {
    (column, hook_row) = (shape.middle + offset, shape.beam_at(offset, leaning) / 2)
    draw_pan(edit frame, shape, column, hook_row, pan)
    var coins = List<Size>()
    for coin, place in load {
      if place == pan { coins.push(coin) }
    }

    draw_pile(edit frame, shape, column, hook_row + shape.drop - 1, coins, coin_style)
  }
}

fn put_centered(edit frame: Frame, column: Int, row: Int, text: Str, style: Style) {
  frame.put(column - text.char_count() / 2, row, text, style)
}

fn draw_stand(edit frame: Frame, shape: Shape) {
  floor = frame.rows - 1
  for row in shape.swing + 1..floor { frame.put(shape.middle, row, "█", brass) }
  put_centered(edit frame, shape.middle, floor - 1, "▄█▄", brass)
  put_centered(edit frame, shape.middle, floor, "▄▄▄█████▄▄▄", brass)
}

fn draw_beam(edit frame: Frame, shape: Shape, leaning: F64) {
  for offset in -shape.arm..=shape.arm {
    height = shape.beam_at(offset, leaning)
    frame.put(shape.middle + offset, height / 2, if height % 2 == 0 { "▀" } else { "▄" }, brass)
  }

  put_centered(edit frame, shape.middle, shape.swing, "███", brass)
  frame.put(shape.middle, shape.swing - 1, "▄", brass)
}

fn draw_pan(edit frame: Frame, shape: Shape, column: Int, hook_row: Int, pan: Place) {
  draw_chains(edit frame, shape, column, hook_row)
  rim = hook_row + shape.drop
  style = look.place_style(pan)
  put_centered(edit frame, column, rim, "▀{"█".repeat(2 * shape.pan_radius - 1)}▀", style)
  put_centered(edit frame, column, rim + 1, pan.name, style)
}

// Each link is a Braille dot, which can be at any of four heights in its cell.
fn draw_chains(edit frame: Frame, shape: Shape, column: Int, hook_row: Int) {
  depth = 4 * (shape.drop - 1) - 1
  for reach in 0..=shape.pan_radius {
    height = reach * depth / shape.pan_radius
    row = hook_row + 1 + height / 4
    frame.put(column - reach, row, ["⠈", "⠐", "⠠", "⢀"][height % 4], look.chain)
    frame.put(column + reach, row, ["⠁", "⠂", "⠄", "⡀"][height % 4], look.chain)
  }
}

// The cells from one coin of a pile to the next, including a gap. A large coin has a margin on each
// side of its letter, and a small one is just the letter.
const large_pitch = 4
const small_pitch = 2

// A pile that would be any higher uses small coins. Those always fit: the narrowest window has room
// for ten in a layer, and the shortest for four layers.
const max_large_layers = 2

// Coins are drawn as large as the pan has room for, in rows from the bottom up. Each row hides
// the chains behind it, and for a cell on either side.
fn draw_pile(
  edit frame: Frame,
  shape: Shape,
  column: Int,
  bottom: Int,
  coins: [Size],
  coin_style: fn(Size) -> Style,
) {
  room = 2 * shape.pan_radius - 2
  are_large = coins.size <= max_large_layers * (room / large_pitch)
  (pitch, margin) = if are_large { (large_pitch, " ") } else { (small_pitch, "") }
  var row = bottom
  for layer in coins.chunks(room / pitch) {
    start = column - (layer.size * pitch - 1) / 2
    width = (layer.size - 1) * pitch + 1 + 2 * margin.size
    frame.put(start - 1, row, " ".repeat(width + 2), look.plain)
    for at, coin in layer {
      frame.put(start + at * pitch, row, "{margin}{look.coin_key(coin)}{margin}", coin_style(coin))
    }

    row -= 1
  }
}
