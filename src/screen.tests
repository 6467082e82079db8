// Reads a screen as a player does, by what's drawn where. It calls nothing of the program's.
import extra/tui { Frame, Style }
import ./balance { Place, Weighing }

const alphabet = "abcdefghijklmnopqrstuvwxyzABCDEFGHIJKLM"

pub fn letter(coin: Size) -> Str { alphabet[coin..coin + 1] }

pub fn letters_at(load: [Place], pan: Place) -> Text {
  var letters = ""
  for coin, place in load {
    if place == pan { letters.add(letter(coin)) }
  }

  letters
}

pub fn load_of(coins: Size, left: Str, right: Str) -> List<Place> {
  List.filled_by(coins, coin => {
    if left.contains(letter(coin)) {
      Place.left
    } else if right.contains(letter(coin)) {
      Place.right
    } else {
      Place.aside
    }
  })
}

pub fn is_chain(char: Char) -> Bool { char is '\u{2800}'..='⣿' }

// The parts of this picture's rows in which a chain is among a pan's letters, or beside one.
pub fn tangles(picture: Frame) -> List<Text> {
  var found = List<Text>()
  middle = picture.columns / 2
  for line in picture.text().lines() {
    row = line.pad_end(picture.columns)
    for side in [between(row, 0, middle), between(row, middle, picture.columns)] {
      cells = " {side} ".char_list()
      first = cells.find_where(char => char is 'a'..='z' | 'A'..='Z') else continue
      last = cells.find_last_where(char => char is 'a'..='z' | 'A'..='Z') else first
      if cells[first - 1..last + 2].any(is_chain) { found.push(side) }
    }
  }

  found
}

pub type Screen { lines: List<Text>, frame: Frame }

// A row of the record: what's under each coin's letter, and the words after those.
pub data Row { cells: List<Text>, note: Text }

pub fn Screen.new(frame: Frame) -> Screen {
  Screen { lines: frame.text().lines().map(line => line.pad_end(frame.columns)), frame }
}

fn between(line: Str, from: Int, to: Int) -> Text {
  var text = ""
  for char in line.char_list()[from..to] { text.push_char(char) }
  text.trim()
}

fn Screen.width(self) -> Int { @lines[0].char_count() }

pub fn Screen.title(self) -> Text { @lines[0].words().list().join(" ") }

// The message is on the three rows above the two rows of keys.
pub fn Screen.message(self) -> Text {
  @lines.last_items(5).first_items(3).map(line => line.trim()).join(" ").trim()
}

// Each key that's offered in the last two rows of text, in bold, with the dim words after it.
pub fn Screen.offers(self) -> List<(Text, Text)> {
  var offers = List<(Text, Text)>()
  last = @lines.find_last_where(line => not line.is_blank()) else panic("the screen is blank")
  for row in @frame.runs()[last - 1..last + 1] {
    for at in 1..row.size {
      if row[at - 1].style.bold and row[at].style.dim {
        offers.push((row[at - 1].text.trim(), row[at].text.trim()))
      }
    }
  }

  offers
}

fn Screen.find_row(self, label: Str) -> Int? {
  @lines[..@lines.size - 5].find_where(line => line.trim().starts_with(label))
}

// The row of coins' letters at the top of the record.
fn Screen.heading(self) -> Int {
  (@find_row("start") else @find_row("no. 1") else panic("there's no record")) - 1
}

fn Screen.coin_columns(self) -> List<Int> {
  var columns = List<Int>()
  for column, char in @lines[@heading()].char_list() {
    if char == ' ' { continue }
    expect "{char}" == letter(columns.size)
    columns.push(column)
  }

  columns
}

fn Screen.style_at(self, column: Int, row: Int) -> Style {
  var end = 0
  for run in @frame.runs()[row] {
    end += run.text.char_count()
    if column < end { return run.style }
  }

  Style {}
}

// The style of each coin's letter at the top of the record.
pub fn Screen.coin_styles(self) -> List<Style> {
  heading = @heading()
  @coin_columns().map(column => @style_at(column, heading))
}

// The style of what's under each coin's letter in this row.
pub fn Screen.cell_styles(self, label: Str) -> List<Style> {
  row = @find_row(label) else panic("there's no row {label}")
  @coin_columns().map(column => @style_at(column, row))
}

// The style in which this text starts, where it first appears below the title.
pub fn Screen.style_of(self, text: Str) -> Style {
  row = 1 + (@lines[1..].find_where(line => line.contains(text)) else panic("{text} isn't shown"))
  @style_at(@lines[row].cut_text(text).0.char_count(), row)
}

// The style of each coin that's on the balance.
pub fn Screen.piled_styles(self) -> Map<Size, Style> {
  var styles = Map<Size, Style>()
  for row in 1..@heading() {
    // A pan's label is blanked out, since its letters aren't coins.
    line = @lines[row].replace("left", "    ").replace("right", "     ")
    for column, char in line.char_list() {
      if alphabet.find_bytes("{char}") is some(coin) { styles[coin] = @style_at(column, row) }
    }
  }

  styles
}

// Whether this row's label is picked out.
pub fn Screen.is_current(self, label: Str) -> Bool {
  row = @find_row(label) else panic("there's no row {label}")
  @style_at(@lines[row].bytes.skip(0, " "), row).reverse
}

pub fn Screen.has_row(self, label: Str) -> Bool { @find_row(label) is not none }

pub fn Screen.row(self, label: Str) -> Row {
  line = @lines[@find_row(label) else panic("there's no row {label}")]
  var edges = @coin_columns()
  var end = edges[edges.size - 1]
  while line.char_list()[end] != ' ' { end += 1 }
  edges.push(end)
  Row {
    cells: List.filled_by(edges.size - 1, coin => between(line, edges[coin], edges[coin + 1])),
    note: between(line, end, @width()),
  }
}

// The letters that are piled on the pan between these columns, and how far down its rim is.
fn Screen.pan(self, from: Int, to: Int, label: Str) -> (Text, Int) {
  rows = @lines[1..@heading()].map(line => between(line, from, to))
  rim = rows.find_where(row => row.contains("█")) else panic("there's no {label} pan")
  expect rows[rim + 1].contains(label)
  (rows[..rim].join(""), rim)
}

// The weighing that the picture of the balance shows.
pub fn Screen.balance(self) -> Weighing {
  // The five columns in the middle have the stand.
  (left, left_depth) = @pan(0, @width() / 2 - 2, "left")
  (right, right_depth) = @pan(@width() / 2 + 3, @width(), "right")
  load = load_of(@coin_columns().size, left, right)
  expect (left + right).bytes.count(byte => byte.is_letter())
    == load.count(place => place != :aside)
  Weighing {
    load,
    tilt: if left_depth > right_depth {
      :left_down
    } else if left_depth < right_depth {
      :right_down
    } else {
      :level
    },
  }
}
