// When results tie for hardest, the player should see each about as often.
import ./balance { Tilt }
import ./player { Player, escape }

test "a three-way tie goes each way about as often, game after game" {
  set_time_limit(120s)
  var player = Player(seed: each(1..=3))
  tilts = List.filled_by(300, _ => player.sees("{escape}4yabcd efgh\r").balance().tilt)

  // A fair count is 100, give or take 8. A die of four faces would make one 150.
  for tilt in Tilt.all { expect 75 <= tilts.count(other => other == tilt) <= 125 }
}

test "a two-way tie goes each way about as often, game after game" {
  var player = Player(:purse)
  tilts = List.filled_by(240, _ => player.sees("{escape}2yab cd\r").balance().tilt)
  for tilt in [Tilt.left_down, :right_down] { expect tilts.count(other => other == tilt) >= 100 }
}

test "each tie in a game is broken afresh" {
  // The first weighing is a three-way tie, and after any result the second is a two-way one.
  var outcomes = Set<List<Tilt>>()
  for seed in 0..60 {
    var player = Player(:pocket, seed: seed)
    first = player.sees("a b\r").balance().tilt
    outcomes.add([first, player.sees("a c\r").balance().tilt])
  }

  expect outcomes.size == 6
}
