import ./player { Player, keys_to_load }
import ./screen

fn picture(size: (Int, Int), load: [Place], tilt: Tilt) -> Text {
  var frame = Frame.new(size)
  draw(edit frame, load, lean(tilt, swing_frames), _ => look.plain)
  frame.text()
}

fn row_of(text: Str, word: Str) -> Int? { text.lines().find_where(line => line.contains(word)) }

test "the pan that sank is drawn lower" {
  tilt = each(Tilt.all)
  text = picture(each((60, min_rows), (80, 13), (200, 50), (60, 90)), [:left, :right, :aside], tilt)
  (some(left), some(right)) = (row_of(text, "left"), row_of(text, "right")) else panic("no pan")
  expect (left > right) == (tilt is :left_down) and (left < right) == (tilt is :right_down)
}

test "every coin on a pan can be seen, however many there are" {
  count = each(1..=39)
  text = picture(each((60, min_rows), (80, 13)), List.filled(count, Place.left), each(Tilt.all))
  letters = text.replace("left", "").replace("right", "")
  for coin in 0..39 {
    expect letters.count("{look.coin_key(coin)}") == Int(coin < count)
  }
}

test "the beam starts level, and never swings past its stops" {
  tilt = each(Tilt.all)
  expect lean(tilt, 0) == 0.0
  for frames_done in 0..=swing_frames { expect lean(tilt, frames_done).abs() <= 1.0 }
}

test "the beam slopes down to the pan that sank" {
  tilt = each(Tilt.all)
  size = each((60, min_rows), (80, 13), (200, 50))
  rows = picture(size, [], tilt).lines().map(line => line.char_list())
  shape = Shape.fitting(size.0, size.1)
  [left, right] = [shape.middle - shape.arm, shape.middle + shape.arm].map(column => {
    rows.find_where(row => row.get(column) is some('▀' | '▄')) else panic("no beam")
  }) else panic("two ends")

  expect (left > right) == (tilt is :left_down) and (left < right) == (tilt is :right_down)
}

// Each coin is shown once and clear of the chains, which still reach both ends of both pans.
fn check_piles(size: (Int, Int), left: Size, right: Size, leaning: F64) {
  var frame = Frame.new(size)
  load = List.filled(left, Place.left) + List.filled(right, Place.right)
  draw(edit frame, load, leaning, _ => look.plain)
  expect screen.tangles(frame) == []

  letters = frame.text().replace("left", "").replace("right", "")
  for coin in 0..load.size { expect letters.count(screen.letter(coin)) == 1 }

  rows = frame.text().lines().map(line => line.pad_end(size.0).char_list())
  var hung_ends = 0
  for row in 1..rows.size {
    for column, char in rows[row] {
      if char == '▀' and screen.is_chain(rows[row - 1][column]) { hung_ends += 1 }
    }
  }

  expect hung_ends == 4
}

test "the chains are clear of any number of coins" {
  size = each((60, min_rows), (77, min_rows), (80, 11), (60, 40), (151, 27))
  for left in 0..=39 { check_piles(size, left, min(left, 39 - left), 0.0) }
}

type Columns = Int where 60 <= it <= 250
type Rows = Int where min_rows <= it <= 70
type PanCount = Int where 0 <= it <= 19
type SwingFrame = Int where 0 <= it <= swing_frames

test "the chains are clear of the coins in any window, all through the swing" (
  size: (Columns, Rows),
  count: PanCount,
  tilt: Tilt,
  frames_done: SwingFrame,
) {
  check_piles(size, count, count, lean(tilt, frames_done))
}

test "the chains are clear of the coins, before and after Enter" {
  var player = Player.at_menu(each((77, 22), (80, 24)))
  loaded = each("abcdefghijklmnopqrs tuvwxyzABCDEFGHIJKL", "abcdefghijklm nopqrstuvwxyz")
  for keys in ["7{loaded}", "\r"] {
    expect keys_to_load(player.sees(keys).balance().load) == loaded
    expect screen.tangles(player.frame()) == []
  }
}
