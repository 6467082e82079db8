// Types into the built program, PROGRAM, on a terminal of its own, and checks what it draws.
//
// It plays the largest puzzle through to its replay, and declines to abandon or quit it on the way.
// Then it practices the last weighing, and goes back to the real game. Last, it works The treasury
// up to the most coins that can be won, and plays that.
import exec
import net
import settings
import tasks
import extra/tui

// Ends the game by accusing coin a of being heavy, where any accusation would do.
const any_guess = "!a+\r"

// Plays the program's output on `screen`, which is a terminal emulator, until that shows `text`.
fn wait_for(terminal: net.Conn, edit screen: tui.Pane, text: Str) {
  while not screen.frame(0).text().contains(text) {
    output = tasks.limit_waits(10s, () => terminal.next()) catch _ { none }
    _ = screen.push(output else panic("it didn't show {text}, but {screen.frame(0).text()}"))
  }
}

// Types each step's keys, and waits for its text.
fn play(terminal: net.Conn, edit screen: tui.Pane, steps: [(Text, Text)]) {
  for (keys, text) in steps {
    terminal.add(keys.bytes)
    wait_for(terminal, edit screen, text)
  }
}

fn main() {
  program = settings.program("PROGRAM") else panic("PROGRAM isn't set")
  options = exec.Start {
    input: :terminal,
    output: :terminal,
    rows: 24,
    columns: 80,
    input_permit: exec.any_input(),
  }

  :started(child) = exec.start(program, options) else panic("it didn't start")
  terminal = Exec.stream(child, :input) else panic("it has no terminal")
  var screen = tui.Pane.new(80, 24, 0)
  play(terminal, edit screen, [
    ("", "THE SLIPPERY FALSE COIN"),
    ("7", "4 weighings left"),
    ("abcdefghijklm nopqrstuvwxyz\r", "3 weighings left"),
    ("\x1b", "THE SLIPPERY FALSE COIN"),
    ("1", "Abandon your game of The royal mint?"),
    ("\rqn", "back to the scale"),
    ("q", "Quit, and lose your game of The royal mint?"),
    ("rstuvwxyz", "back to the scale"),
    ("\x1b", "3 weighings left"),
    ("??\r??\r??\r", "0 weighings left"),
    ("a+\r", "watch the replay"),
    ("\r", "78 left"),
    ("    ", "practice from no. 4"),
    ("p", "other result"),
    ("/??\r", "Which coin do you ACCUSE?"),
    ("a+\r", "original game"),
    ("o\r", "78 left"),
  ])

  if screen.frame(0).text().lines()[0].contains("practice") { panic("it's still practice") }

  play(terminal, edit screen, [
    ("\x1b", "THE SLIPPERY FALSE COIN"),
    ("6{any_guess}", "+ one more coin"),
    ("+{any_guess}".repeat(12) + "+", "The treasury: 39 coins"),
    ("??\r??\r??\r??\ra+\r", "watch the replay"),
    ("+", "No method is sure to win with 40 coins in 4 weighings."),
    ("\r", "78 left"),
  ])

  terminal.add("q".bytes)

  // Read to the end, since it can't end while the terminal's buffer is full.
  while tasks.limit_waits(10s, () => terminal.next()) is not none {}
  if not exec.wait_for_end(child) is :exited(0) { panic("it didn't end cleanly") }
}
