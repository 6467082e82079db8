// One game, from the first weighing to the accusation.
import ./balance { Culprit, Place, Tilt, Weighing, count_at }
import ./opponent { Roll, is_hardest }
import ./review
import ./strategy { WeighingCount, can_force_win, is_fair, is_reachable }
import ./suspects { CoinCount, Status, narrowed }

// The puzzles in order. Each allows the fewest weighings that make a win certain.
pub table Puzzle | title: Str          | listed_coins: CoinCount | weighings: WeighingCount {
  pocket         | "Pocket change"     | 3                       | 2
  purse          | "The purse"         | 5                       | 3
  till           | "The till"          | 9                       | 3
  dozen          | "The classic dozen" | 12                      | 3
  strongbox      | "The strongbox"     | 18                      | 4
  treasury       | "The treasury"      | 26                      | 4
  mint           | "The royal mint"    | 39                      | 4
}

// The puzzle this many places further down the list, which wraps around.
pub fn Puzzle.moved(self, places: Int) -> Puzzle {
  Puzzle.all[(Int(self) + places).floor_mod(Puzzle.all.size)]
}

// Whether this puzzle can be played with this many coins: those that it lists, or as many more as
// still leave a sure win in its weighings.
//
// n coins have 2n explanations, and k weighings tell at most 3^k apart. Each of the first
// weighing's three results leaves an even number of them, and powers of 3 are odd, so each wastes
// one. That gives 2n + 3 <= 3^k, which `strategy.opening_limit` proves exact.
pub fn Puzzle.allows(self, coins: Size) -> Bool {
  @listed_coins <= coins <= (3.pow(@weighings) - 3) / 2
}

// `rebuttal` is the explanation that the opponent produced. If it had none, the player won.
pub data Verdict { accused: Culprit, rebuttal: Culprit? }

pub type Refusal = game_over | no_weighings_left | empty_pans | uneven_pans

// Why winning a game would earn no star.
pub type NoStarReason = practice | added_coins

// Whether a game with one more coin may follow this one, or else why not.
pub type NextCoin = allowed | needs_real_verdict | unwinnable

pub type Game {
  pub readonly puzzle: Puzzle,
  pub readonly coins: CoinCount,
  pub readonly record: List<Weighing> = [],
  pub readonly verdict: Verdict? = none,
  pub readonly is_practice: Bool = false,
}
  claim @puzzle.allows(@coins)
  claim @record.size <= @puzzle.weighings
  claim every weighing in @record { is_fair(weighing.load, @coins) }
  // The scale never lies.
  claim any culprit: Culprit { culprit.coin < @coins and culprit.explains(@record) }
  claim is_reachable(suspects.surviving(@coins, @record))
  claim every done in 0..@record.size {
    is_hardest(suspects.surviving(@coins, @record[..done]), @record[done].load, @record[done].tilt)
  }
  claim if @verdict is some(verdict) { is_just(verdict, @coins, @record) }
  // No result is taken back, except the latest one in practice. Nothing changes after the verdict.
  claim every method except [change_result] { is_later(old self, self) }

// Whether `game` is `before`, or carries on from it.
pub spec fn is_later(before: Game, game: Game) -> Bool {
  game.puzzle == before.puzzle
    and game.coins == before.coins
    and game.is_practice == before.is_practice
    and game.record.size >= before.record.size
    and game.record[..before.record.size] == before.record
    and (before.verdict is none or game == before)
}

// The player wins just when the accused is the only explanation of the record. Otherwise they're
// shown a different one, which has the accused's coin only if no other coin fits.
spec fn is_just(verdict: Verdict, coins: Int, record: [Weighing]) -> Bool {
  shown = verdict.rebuttal else verdict.accused
  verdict.rebuttal != verdict.accused
    and shown.coin < coins
    and shown.explains(record)
    and every other: Culprit {
      if other.coin < coins and other.explains(record) {
        (shown != verdict.accused or other == shown)
          and (shown.coin != verdict.accused.coin or other.coin == shown.coin)
      }
    }
}

pub fn Game.new(puzzle: Puzzle, coins: CoinCount) -> Game {
  require puzzle.allows(coins)
  claim result.puzzle == puzzle and result.record.is_empty() and result.verdict is none
  claim result.coins == coins and not result.is_practice

  // Every puzzle can be won, and needs all of its weighings for that.
  claim can_force_win(result.statuses(), puzzle.weighings)
  claim not can_force_win(result.statuses(), puzzle.weighings - 1)

  proof starts_well(puzzle, coins)
  Game { puzzle, coins }
}

// A practice game that carries over this one's first `done` weighings.
pub fn Game.practice(self, done: Size) -> Game {
  require done <= @record.size

  proof review.is_reachable_after(self, done)
  Game { puzzle: @puzzle, coins: @coins, record: copy @record[..done], is_practice: true }
}

pub fn Game.weighings_left(self) -> WeighingCount {
  claim result + @record.size == @puzzle.weighings

  @puzzle.weighings - @record.size
}

pub fn Game.statuses(self) -> List<Status> { suspects.surviving(@coins, @record) }

pub fn Game.is_won(self) -> Bool { @verdict is some(verdict) and verdict.rebuttal is none }

pub fn Game.has_added_coins(self) -> Bool { @coins > @puzzle.listed_coins }

pub fn Game.no_star_reason(self) -> NoStarReason? {
  if @is_practice { :practice } else if @has_added_coins() { :added_coins } else { none }
}

pub fn Game.earns_star(self) -> Bool { @is_won() and @no_star_reason() is none }

pub fn Game.next_coin(self) -> NextCoin {
  if @verdict is none or @is_practice { return :needs_real_verdict }
  if @puzzle.allows(@coins + 1) { :allowed } else { :unwinnable }
}

pub fn Game.can_add_coin(self) -> Bool {
  // After a real game, it's refused just when the new game couldn't be won.
  spec opening = suspects.at_start(@coins + 1)
  claim result
    == (@verdict is not none and not @is_practice and can_force_win(opening, @puzzle.weighings))

  proof strategy.opening_limit(opening, @puzzle.weighings)
  @next_coin() is :allowed
}

pub fn Game.refusal(self, load: [Place]) -> Refusal? {
  claim match result {
    some(:game_over) => @verdict is not none
    some(:no_weighings_left) => @record.size == @puzzle.weighings
    some(:uneven_pans) => load.count_of(:left) != load.count_of(:right)
    some(:empty_pans) => not load.has(:left) and not load.has(:right)
    none => true
  }

  if @verdict is not none { return :game_over }
  if @weighings_left() == 0 { return :no_weighings_left }
  if not balance.is_even(load) { return :uneven_pans }
  if count_at(load, :left) == 0 { :empty_pans } else { none }
}

// `roll` breaks ties among the opponent's best answers.
pub fn Game.weigh(edit self, load: [Place], roll: Roll) {
  require load.size == @coins
  claim succeeds
    == (old @verdict is none
      and (old @record).size < @puzzle.weighings
      and is_fair(load, @coins)
      and load.has(:left))
  claim @puzzle == old @puzzle and @verdict == old @verdict
  claim if fails { @record == old @record }
  claim if (old self).refusal(load) is some(reason) { fails reason }
  claim if succeeds {
    tilt = opponent.answer((old self).statuses(), load, roll)
    @record == old @record + [Weighing { load: copy load, tilt }]
  }

  // If a sure win survives this result, it would have survived any other.
  claim if succeeds and can_force_win(@statuses(), @weighings_left()) {
    every tilt: Tilt {
      can_force_win(narrowed((old self).statuses(), load, tilt), @weighings_left())
    }
  }

  if @refusal(load) is some(reason) { fail reason }
  statuses = @statuses()
  tilt = opponent.answer(statuses, load, roll)
  spec before = @record
  @record.push(Weighing { load: copy load, tilt })
  proof {
    suspects.one_more_weighing(@coins, before, @record)
    strategy.stays_reachable(statuses, load, tilt)
    strategy.largest_result_is_hardest(statuses, load, tilt, @puzzle.weighings - @record.size)
    suspects.is_explained(@coins, before)
  }
}

// What the latest result could be changed to. Only practice has one, and only until its verdict.
pub fn Game.other_result(self) -> Tilt? {
  if not @is_practice or @record.is_empty() or @verdict is not none { return none }
  last = @record.size - 1
  statuses = suspects.surviving(@coins, @record[..last])
  opponent.other_answer(statuses, @record[last].load, @record[last].tilt)
}

// `before` was practice that had no verdict, and `game` differs from it in just the latest result.
pub spec fn has_changed_result(before: Game, game: Game) -> Bool {
  last = before.record.size - 1
  before.is_practice
    and game.is_practice
    and before.verdict is none
    and game.verdict is none
    and game.puzzle == before.puzzle
    and game.coins == before.coins
    and game.record.size == before.record.size
    and last >= 0
    and game.record[..last] == before.record[..last]
    and game.record[last].load == before.record[last].load
    and game.record[last].tilt != before.record[last].tilt
}

// Returns false if there's no other result.
pub fn Game.change_result(edit self) -> Bool {
  claim if result { has_changed_result(old self, self) } else { self == old self }

  // Trying another result neither costs a sure win nor brings one back.
  claim can_force_win(@statuses(), @weighings_left())
    == can_force_win((old self).statuses(), (old self).weighings_left())

  tilt = @other_result() else return false
  last = @record.size - 1
  spec earlier = @record[..last]
  spec load = @record[last].load
  spec left = @weighings_left()
  spec statuses = suspects.surviving(@coins, earlier)
  proof {
    review.is_reachable_after(self, last)
    suspects.is_explained(@coins, earlier)
    suspects.one_more_weighing(@coins, earlier, @record)
    strategy.largest_result_is_hardest(statuses, load, @record[last].tilt, left)
  }

  @record[last].tilt = tilt
  proof {
    suspects.one_more_weighing(@coins, earlier, @record)
    strategy.stays_reachable(statuses, load, tilt)
    strategy.largest_result_is_hardest(statuses, load, tilt, left)
  }

  true
}

// Ends the game. Game's claim that every verdict `is_just` says who wins, and what a loser is
// shown.
pub fn Game.accuse(edit self, accused: Culprit) {
  require @verdict is none, accused.coin < @coins
  claim @puzzle == old @puzzle and @record == old @record and @verdict?.accused == accused

  @verdict = Verdict { accused, rebuttal: opponent.rebuttal(@statuses(), accused) }
}

pub proof fn starts_well(puzzle: Puzzle, coins: CoinCount) {
  require puzzle.allows(coins)

  spec statuses = suspects.surviving(coins, [])
  claim is_reachable(statuses) and can_force_win(statuses, puzzle.weighings)
  claim not can_force_win(statuses, puzzle.weighings - 1)
  claim Culprit { coin: 0, fault: :heavy }.explains([])

  // The allowance is within the limit, and one weighing fewer isn't.
  strategy.opening_limit(statuses, puzzle.weighings)
  strategy.opening_limit(statuses, puzzle.weighings - 1)
}
