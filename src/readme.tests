// Plays the first game that README.md shows, with its ties falling every way that they can.
import ./player { Player, escape, right_arrow }

table accusation(first: Str, second: Str) -> Text? {
  "left pan sank"  | "left pan sank"  => "a+"
  "left pan sank"  | "level"          => "b-"
  "level"          | "left pan sank"  => "c-"
  "level"          | "right pan sank" => "c+"
  "right pan sank" | "level"          => "b+"
  "right pan sank" | "right pan sank" => "a-"
  _                | _                => none
}

test "the first game runs as shown" {
  var seen = Set<Text>()
  for seed in 0..60 {
    var player = Player.at_menu(seed: seed)
    weighed = player.sees("1a b\ra c\r")
    keys = accusation(weighed.row("no. 1").note, weighed.row("no. 2").note)
      else panic("the table lacks these results")
    expect player.says("{keys}\r").starts_with("You win!")
    expect player.says("\r").contains("6 suspects")
    expect player.says(right_arrow).contains("left 2 suspects")
    expect player.says(right_arrow).contains("left 1 suspect")
    expect player.press(escape).contains("2 weighings ★ won")
    _ = player.press("q")
    expect player.session.has_quit()
    seen.add(keys)
  }

  expect seen.size == 6
}
