// What holds at every step of a game, since each of its results was a hardest one.
part of review

pub proof fn is_reachable_after(game: Game, done: Int) {
  require 0 <= done <= game.record.size
  decreases done
  claim is_reachable(position(game, done))

  if done == 0 {
    starts_well(game.puzzle, game.coins)  // The opening is the base case.
  } else {
    is_reachable_after(game, done - 1)
    weighing = game.record[done - 1]
    suspects.one_more_weighing(game.coins, game.record[..done - 1], game.record[..done])
    strategy.stays_reachable(position(game, done - 1), weighing.load, weighing.tilt)
  }
}

proof fn weighing_decides(game: Game, done: Int) {
  require 0 <= done < game.record.size

  spec statuses = position(game, done)
  claim if was_sure(game, done + 1) {
    was_sure(game, done)
  } else {
    suspects.explanations(statuses) > 1
  }

  weighing = game.record[done]
  is_reachable_after(game, done)
  suspects.one_more_weighing(game.coins, game.record[..done], game.record[..done + 1])
  strategy.hardest_result_decides(
    statuses,
    weighing.load,
    weighing.tilt,
    game.puzzle.weighings - done,
  )
}

// A sure win that's gone never comes back.
proof fn was_sure_earlier(game: Game, earlier: Int, later: Int) {
  require 0 <= earlier <= later <= game.record.size
  decreases later
  claim if was_sure(game, later) { was_sure(game, earlier) }

  if earlier < later {
    weighing_decides(game, later - 1)
    was_sure_earlier(game, earlier, later - 1)
  }
}
