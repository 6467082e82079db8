// Everything that lasts from one key to the next.
import random
import ./balance { Tilt }
import ./bench { Bench }
import ./drawing { swing_frames }

pub type Screen =
  | game
  | replay(Size)  // how many weighings have been replayed

pub type App {
  pub screen: Screen = :game,
  pub bench: Bench,
  // How much of the beam's latest swing has been shown.
  pub readonly frames_done: Int = swing_frames,
  rng: random.Rng,
}

pub fn App.new(seed: Int) -> App { App { bench: Bench.new(:dozen), rng: random.new(seed) } }

pub fn App.retry(edit self) { (@screen, @bench) = (:game, Bench.new(@bench.game.puzzle)) }

// Shows the game as it stood after this many weighings, if it had that many.
pub fn App.replay(edit self, done: Int) {
  if not 0 <= done <= @bench.game.record.size { return }
  @screen = :replay(done)
  @frames_done = if done == 0 { swing_frames } else { 0 }
}

pub fn App.confirm(edit self) {
  weighed = @bench.game.record.size
  @bench.confirm(Tilt.all[@rng.below(Tilt.all.size)])
  if @bench.game.record.size > weighed { @frames_done = 0 }
}

pub fn App.is_swinging(self) -> Bool { @frames_done < swing_frames }

pub fn App.advance_swing(edit self) { @frames_done += 1 }
