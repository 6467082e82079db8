// The names, colors and help line that the parts of the screen share.
import extra/term_ui as ui
import extra/tui { Run, Style }
import ./balance { Place }
import ./suspects { Status }

// Each coin is known by the key that picks it up.
const coin_keys = "abcdefghijklmnopqrstuvwxyzABCDEFGHIJKLM"

pub fn coin_key(coin: Size) -> Char { Char(coin_keys[coin]) }

pub fn coin_key_range(coins: Size) -> Text {
  last = coin_key(coins - 1)
  if last is 'a'..='z' { "a-{last}" } else if last == 'A' { "a-z A" } else { "a-z A-{last}" }
}

pub const plain = Style {}
pub const faint = Style { dim: true }
pub const strong = Style { bold: true }
pub const brass = Style { color: :numbered(178) }
pub const chain = Style { color: :numbered(244) }
pub const alarm = Style { color: :red, bold: true }
pub const success = Style { color: :green, bold: true }
pub const accused_coin = Style { color: :numbered(231), background: :numbered(160), bold: true }

pub table place_style(place: Place) -> Style {
  :left  => Style { color: :cyan, bold: true }
  :right => Style { color: :magenta, bold: true }
  :aside => faint
}

// A coin takes the color of what's believed of it.
pub table coin_style(status: Status) -> Style {
  :heavy_or_light => Style { color: :numbered(16), background: :numbered(220) }
  :maybe_heavy    => Style { color: :numbered(16), background: :numbered(209) }
  :maybe_light    => Style { color: :numbered(16), background: :numbered(117) }
  :genuine        => Style { color: :numbered(252), background: :numbered(239) }
}

// A line of help, from pairs of a key and what it does. A key with no action is left out.
pub fn key_row(keys: [(Text, Text?)]) {
  var runs = List<Run>()
  for (key, action) in keys {
    words = action else continue
    runs.push(Run { text: " {key} ", style: strong })
    runs.push(Run { text: "{words} ", style: faint })
  }

  ui.styled_text(runs, wraps: false, align: :center)
}
