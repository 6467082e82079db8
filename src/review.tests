import random
import ./balance { Culprit, Place }
import ./game { Puzzle }
import ./model
import ./opponent
import ./strategy

fn after_best_loads(puzzle: Puzzle, weighings: Int) -> Game {
  var game = Game.new(puzzle, puzzle.listed_coins)
  for _ in 0..weighings { game.weigh(strategy.best_load(game.statuses()), 0) }
  game
}

test "a weighing that's too timid is the slip, wherever it comes" {
  good = each(0..3)
  var game = after_best_loads(:mint, good)
  game.weigh(List.filled_by(39, coin => Place.all[min(coin, 2)]), 0)
  game.accuse(Culprit { coin: 0, fault: :heavy })
  expect slip(game) == :weighing(good)
}

test "a guess with weighings in hand is the slip" {
  var game = after_best_loads(:dozen, each(0..3))
  game.accuse(model.explanations(12, game.record)[0])
  expect slip(game) == :early_guess
}

test "after perfect weighings, only the name can be wrong" {
  var won = after_best_loads(:dozen, 3), lost = after_best_loads(:dozen, 3)
  culprit = model.explanations(12, won.record)[0]
  won.accuse(culprit)
  lost.accuse(Culprit { ..culprit, fault: culprit.fault.opposite })
  expect slip(won) is none and slip(lost) == :wrong_name
}

test "the slip is the first weighing after which a search finds no win" (seed: u32) {
  puzzle = each(Puzzle.pocket, Puzzle.purse)
  var rng = random.new(seed), game = Game.new(puzzle, puzzle.listed_coins)
  loads = model.all_loads(game.coins)
  var first_loss: Size? = none
  for done in 0..game.puzzle.weighings {
    game.weigh(loads[rng.below(loads.size)], rng.below(opponent.faces))
    culprits = model.explanations(game.coins, game.record)
    if first_loss is none and not model.can_win(culprits, loads, game.weighings_left()) {
      first_loss = done
    }
  }

  game.accuse(model.explanations(game.coins, game.record)[0])
  expect slip(game) == first_loss.map(done => Slip.weighing(done))
}
