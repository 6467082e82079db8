// Everything that lasts from one key to the next.
import random
import ./balance { Tilt }
import ./bench { Bench }

pub type App { pub bench: Bench, rng: random.Rng }

pub fn App.new(seed: Int) -> App { App { bench: Bench.new(:dozen), rng: random.new(seed) } }

pub fn App.retry(edit self) { @bench = Bench.new(@bench.game.puzzle) }

pub fn App.confirm(edit self) { @bench.confirm(Tilt.all[@rng.below(Tilt.all.size)]) }
