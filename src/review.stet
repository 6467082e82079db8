// Looks back over a finished game, to find where it was lost.
import ./game { Game, starts_well }
import ./suspects { Status }
import ./strategy { can_force_win, is_reachable }

pub type Slip =
  | weighing(Size)  // the position in the record of a weighing that gave up a sure win
  | early_guess     // the win was still sure, but needed more weighings
  | wrong_name      // one explanation was left, and the player named another

// How many weighings had been made when the slip showed.
pub fn Slip.step(self, game: Game) -> Size {
  if self is :weighing(at) { at + 1 } else { game.record.size }
}

// The suspects as they stood after the first `done` weighings.
pub fn statuses_after(game: Game, done: Size) -> List<Status> {
  require done <= game.record.size

  suspects.surviving(game.puzzle.coins, game.record[..done])
}

spec fn was_sure(game: Game, done: Int) -> Bool {
  can_force_win(
    suspects.surviving(game.puzzle.coins, game.record[..done]),
    game.puzzle.weighings - done,
  )
}

// Where the sure win slipped away. It's none if the player won.
pub fn slip(game: Game) -> Slip? {
  require game.verdict is not none
  claim (result is none) == game.is_won()
  claim if result is some(:weighing(at)) {
    at < game.record.size and was_sure(game, at) and not was_sure(game, at + 1)
  }

  claim if result is some(:early_guess | :wrong_name) { was_sure(game, game.record.size) }
  claim if result is some(:wrong_name) { suspects.explanations(game.statuses()) == 1 }

  if game.is_won() { return none }
  proof starts_well(game.puzzle)
  for done in 0..game.record.size {
    // The win has been sure up to here, so the first weighing that fails the test gave it up.
    invariant is_reachable(statuses_after(game, done)) and was_sure(game, done)

    proof {
      weighing = game.record[done]
      suspects.one_more_weighing(game.puzzle.coins, game.record[..done], game.record[..done + 1])
      strategy.stays_reachable(statuses_after(game, done), weighing.load, weighing.tilt)
    }

    if not strategy.has_sure_win(statuses_after(game, done + 1), game.puzzle.weighings - done - 1) {
      return :weighing(done)
    }
  }

  if suspects.count(game.statuses()) == 1 { :wrong_name } else { :early_guess }
}
