// Examples of the replay. honesty.tests checks that it's true of any game.
import ./player {
  Player, any_guess, down_arrow, escape, left_arrow, right_arrow, solving_three, up_arrow,
}

test "the replay lists the survivors of each step, and points to the slip" {
  var player = Player()
  screen = player.press("ab cd\refg abc\r!h+\r\r")
  expect screen.contains("start ± ± ± ± ± ± ± ± ± ± ± ± 24 left\n")
  expect screen.contains("no. 1 · · · · ± ± ± ± ± ± ± ± 16 left, slipped\n")
  expect screen.contains("no. 2 · · · · · · · ± ± ± ± ± 10 left\n")
  expect player.says(right_arrow)
    == "Your sure win slipped away here: 16 suspects survived, and 2 weighings can tell only 9 apart. Weighing abcd against efgh would have kept it."
  expect player.says(right_arrow.repeat(5))
    == "Weighing 2 left 10 suspects. The win was already gone."
  expect player.says(left_arrow.repeat(5)).contains("You start with a sure win")
  expect player.says("\r").starts_with("You lose")
}

test "the replay of a win finds no slip" {
  var player = Player(:pocket)
  _ = player.press(solving_three)
  expect not player.press("{player.deduction()}\r").contains("slip")
  expect player.says(" ") == "Weighing 1 left 2 suspects. Your win was still sure."
  expect player.says(" ").contains("left 1 suspect. You named it")
}

test "the replay blames the accusation when the weighings were sound" {
  var hasty = Player(:pocket), careless = Player(:pocket)
  expect hasty.says("{any_guess}\r")
    .ends_with("6 suspects remained. Weighing a against b would have kept it.")

  _ = careless.press(solving_three)
  wrong = if careless.deduction().starts_with("a") { "b" } else { "a" }
  expect careless.says("{wrong}+\r\r  ").ends_with("you named another.")
}

test "up and down step through the replay too, and the beam swings again" {
  var player = Player()
  first = player.says("a b\r{any_guess}\r")
  _ = player.press(down_arrow)
  expect player.state.is_swinging() and player.says("") != first
  expect player.says(up_arrow) == first
}

test "the menu goes back from the replay to the verdict, and the replay then starts afresh" {
  var player = Player.at_menu()
  expect player.says("4a b\r!c+\r\r{right_arrow}").starts_with("Your sure win slipped away here")
  expect player.says(escape + escape).contains("I say coin d is heavy")
  replay = player.sees("\r")
  expect replay.is_current("start") and replay.message().contains("24 suspects")
}
