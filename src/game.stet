// One game, from the first weighing to the accusation.
import ./balance { Culprit, Place, Tilt, Weighing, count_at }
import ./opponent
import ./strategy { WeighingCount }
import ./suspects { Status }

// The puzzles in order. Each allows the fewest weighings that make a win certain.
pub table Puzzle | title: Str          | coins: Size | weighings: WeighingCount {
  pocket         | "Pocket change"     | 3           | 2
  purse          | "The purse"         | 5           | 3
  till           | "The till"          | 9           | 3
  dozen          | "The classic dozen" | 12          | 3
  chest          | "The strongbox"     | 18          | 4
  treasury       | "The treasury"      | 26          | 4
  mint           | "The royal mint"    | 39          | 4
}

// `rebuttal` is the explanation that the opponent produced. If it had none, the player won.
pub data Verdict { accused: Culprit, rebuttal: Culprit? }

pub type Refusal = game_over | no_weighings_left | empty_pans | uneven_pans

pub type Game {
  pub readonly puzzle: Puzzle,
  pub readonly record: List<Weighing> = [],
  pub readonly verdict: Verdict? = none,
}

pub fn Game.new(puzzle: Puzzle) -> Game { Game { puzzle } }

pub fn Game.weighings_left(self) -> WeighingCount { @puzzle.weighings - @record.size }

pub fn Game.statuses(self) -> List<Status> { suspects.surviving(@puzzle.coins, @record) }

pub fn Game.is_won(self) -> Bool { @verdict is some(verdict) and verdict.rebuttal is none }

pub fn Game.refusal(self, load: [Place]) -> Refusal? {
  if @verdict is not none { return :game_over }
  if @weighings_left() == 0 { return :no_weighings_left }
  if not balance.is_even(load) { return :uneven_pans }
  if count_at(load, :left) == 0 { :empty_pans } else { none }
}

// `favorite` breaks ties among the opponent's best answers.
pub fn Game.weigh(edit self, load: [Place], favorite: Tilt) {
  require load.size == @puzzle.coins

  if @refusal(load) is some(reason) { fail reason }
  @record.push(Weighing { load: copy load, tilt: opponent.answer(@statuses(), load, favorite) })
}

// Ends the game.
pub fn Game.accuse(edit self, accused: Culprit) {
  require @verdict is none, accused.coin < @puzzle.coins

  @verdict = Verdict { accused, rebuttal: opponent.rebuttal(@statuses(), accused) }
}
