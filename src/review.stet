// Looks back over a finished game, to find where it was lost.
import ./balance { Culprit, Fault, Place }
import ./game { Game, starts_well }
import ./suspects { Status }
import ./strategy { can_force_win, is_reachable, keeps_sure_win }

part review_proof

pub type Slip =
  | weighing(Size)  // the position in the record of a weighing that gave up a sure win
  | early_guess     // the win was still sure, but needed more weighings
  | wrong_name      // one explanation was left, and the player named another

// How many weighings had been made when the slip showed.
pub fn Slip.step(self, game: Game) -> Size {
  if self is :weighing(at) { at + 1 } else { game.record.size }
}

// The suspects as they stood after the first `done` weighings.
pub fn statuses_after(game: Game, done: Size) -> List<Status> {
  require done <= game.record.size
  claim result.size == game.coins
  claim every coin in 0..game.coins {
    every fault: Fault {
      result[coin].allows(fault) == Culprit { coin, fault }.explains(game.record[..done])
    }
  }

  suspects.surviving(game.coins, game.record[..done])
}

spec fn position(game: Game, done: Int) -> [Status] {
  suspects.surviving(game.coins, game.record[..done])
}

spec fn was_sure(game: Game, done: Int) -> Bool {
  can_force_win(position(game, done), game.puzzle.weighings - done)
}

// Where the sure win slipped away. It's none if the player won.
pub fn slip(game: Game) -> Slip? {
  require game.verdict is not none
  claim (result is none) == game.is_won()
  claim if result is some(:weighing(at)) {
    at < game.record.size and was_sure(game, at) and not was_sure(game, at + 1)
  }

  claim if result is some(:early_guess | :wrong_name) { was_sure(game, game.record.size) }
  claim if result is some(:wrong_name) { suspects.explanations(game.statuses()) == 1 }
  claim if result is some(:early_guess) { suspects.explanations(game.statuses()) > 1 }

  if game.is_won() { return none }
  proof starts_well(game.puzzle, game.coins)
  for done in 0..game.record.size {
    // The win has been sure up to here, so the first weighing that fails the test gave it up.
    invariant was_sure(game, done)

    proof is_reachable_after(game, done + 1)
    if not strategy.has_sure_win(statuses_after(game, done + 1), game.puzzle.weighings - done - 1) {
      return :weighing(done)
    }
  }

  if suspects.count(game.statuses()) == 1 { :wrong_name } else { :early_guess }
}

// The replay calls the win sure at every step before the weighing that it blames, and gone from
// there on.
pub proof fn slip_divides_the_game(game: Game, done: Size) {
  require game.verdict is not none, done <= game.record.size
  claim was_sure(game, done) == not (slip(game) is some(:weighing(at)) and at < done)

  if slip(game) is some(:weighing(at)) {
    if done <= at { was_sure_earlier(game, done, at) } else { was_sure_earlier(game, at + 1, done) }
  } else {
    if game.verdict is some(verdict) and game.is_won() {
      suspects.only_explanation(game.coins, game.record, verdict.accused)
    }

    was_sure_earlier(game, done, game.record.size)
  }
}

spec fn would_have_kept_it(game: Game, done: Int, load: [Place]) -> Bool {
  keeps_sure_win(position(game, done), load, game.puzzle.weighings - done)
}

// What the player could have weighed in place of the slip. It's none if more weighing wasn't
// needed.
pub fn better_load(game: Game) -> List<Place>? {
  require game.verdict is not none
  claim match slip(game) {
    some(:weighing(at)) => result is some(load) and would_have_kept_it(game, at, load)
    some(:early_guess) => result is some(load) and would_have_kept_it(game, game.record.size, load)
    some(:wrong_name) | none => result is none
  }

  done = match try slip(game) {
    :weighing(at) => at
    :early_guess => game.record.size
    :wrong_name => return none
  }

  proof {
    is_reachable_after(game, done)
    if done < game.record.size { weighing_decides(game, done) }
    strategy.best_load_keeps_a_sure_win(statuses_after(game, done), game.puzzle.weighings - done)
  }

  strategy.best_load(statuses_after(game, done))
}

// The latest step, up to `shown`, at which the win was sure and a weighing was left.
pub fn practice_step(game: Game, shown: Size) -> Size {
  require shown <= game.record.size
  claim result <= shown and result < game.puzzle.weighings and was_sure(game, result)
  claim every later in result + 1..shown + 1 {
    later == game.puzzle.weighings or not was_sure(game, later)
  }

  proof starts_well(game.puzzle, game.coins)
  for done in reverse 1..shown + 1 {
    invariant every later in done..shown + 1 {
      later == game.puzzle.weighings or not was_sure(game, later)
    }

    proof is_reachable_after(game, done)
    left = game.puzzle.weighings - done
    if left > 0 and strategy.has_sure_win(statuses_after(game, done), left) { return done }
  }

  0
}
