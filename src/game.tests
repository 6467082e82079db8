import random
import ./balance { Fault }
import ./model

test "each puzzle allows just enough weighings" {
  puzzle = each(Puzzle.all)
  expect strategy.has_sure_win(suspects.at_start(puzzle.listed_coins), puzzle.weighings)
  expect not strategy.has_sure_win(suspects.at_start(puzzle.listed_coins), puzzle.weighings - 1)
}

fn allowed_counts(puzzle: Puzzle) -> List<Int> {
  List.filled_by(100, coins => coins).filter(coins => puzzle.allows(coins))
}

fn every_size() -> List<(Puzzle, Int)> {
  Puzzle.all.flat_map(puzzle => allowed_counts(puzzle).map(coins => (puzzle, coins)))
}

test "a puzzle allows its listed coins, and more up to the classic limit for its weighings" {
  (puzzle, fewest, most) = each(
    (Puzzle.pocket, 3, 3),
    (Puzzle.purse, 5, 12),
    (Puzzle.till, 9, 12),
    (Puzzle.dozen, 12, 12),
    (Puzzle.strongbox, 18, 39),
    (Puzzle.treasury, 26, 39),
    (Puzzle.mint, 39, 39),
  )
  expect allowed_counts(puzzle) == List.filled_by(most - fewest + 1, added => fewest + added)
}

test "the best loads beat the opponent" (rolls: [Roll; 4]) {
  (puzzle, coins) = each(every_size())
  var game = Game.new(puzzle, coins)
  while suspects.count(game.statuses()) > 1 {
    game.weigh(strategy.best_load(game.statuses()), rolls[game.record.size])
  }

  game.accuse(model.explanations(game.coins, game.record)[0])
  expect game.is_won()
}

test "a weighing that's refused costs nothing" {
  var game = Game.new(:pocket, 3)
  expect game.weigh([:aside, :aside, :aside], 0) fails :empty_pans
  expect game.weigh([:left, :left, :right], 0) fails :uneven_pans
  expect game.weighings_left() == 2
}

test "there's no weighing after the last one, or after an accusation" {
  load = [Place.left, :right, :aside]
  var game = Game.new(:pocket, 3)
  for _ in 0..2 { game.weigh(load, 0) }
  expect game.weigh(load, 0) fails :no_weighings_left

  game = Game.new(:pocket, 3)
  game.accuse(Culprit { coin: 0, fault: :heavy })
  expect game.weigh(load, 0) fails :game_over
}

test "every accusation is judged as the model judges it" (seed: u32, puzzle: Puzzle) {
  var rng = random.new(seed), game = Game.new(puzzle, puzzle.listed_coins)
  for _ in 0..rng.below(puzzle.weighings + 1) {
    pan = 1 + rng.below(game.coins / 2)
    var load = List.filled_by(game.coins, coin => Place.all[min(coin / pan, 2)])
    rng.shuffle(edit load)
    game.weigh(load, rng.below(opponent.faces))
  }

  fitting = model.explanations(game.coins, game.record)
  expect not fitting.is_empty()
  for accused in model.explanations(game.coins, []) {
    var ended = copy game
    ended.accuse(accused)
    expect ended.is_won() == (fitting == [accused])
    if ended.verdict?.rebuttal is some(shown) {
      expect shown != accused and fitting.has(shown)
      expect (shown.coin != accused.coin) == fitting.any(other => other.coin != accused.coin)
    }
  }
}
