// Everything that lasts from one key to the next.
import random
import ./bench { Bench, has_work_to_lose }
import ./drawing { swing_frames }
import ./game { Puzzle }
import ./opponent
import ./suspects { CoinCount }

pub type Screen =
  | menu(Puzzle)  // the one that's selected
  | game
  | replay(Size)  // how many weighings have been replayed

// What the menu has been asked to do, at the cost of the game that's under way.
pub type Request = start(Puzzle) | quit

pub type Award = hinted | unaided

pub type App {
  pub readonly screen: Screen = :menu(:pocket),
  pub bench: Bench,
  // While the bench has a practice game, the real game that it came from.
  pub readonly original: Bench? = none,
  // What the menu is asking about, until the player answers.
  pub readonly pending: Request? = none,
  // Whether the screen is saying why no coin can be added.
  pub readonly is_coin_refused: Bool = false,
  // The best win at each puzzle since the program started.
  pub readonly awards: Map<Puzzle, Award> = Map(),
  // How much of the beam's latest swing has been shown.
  pub readonly frames_done: Int = swing_frames,
  rng: random.Rng,
}
  claim if @original is some(real) { not real.game.is_practice and real.game.verdict is not none }

// If `before` was in practice, the stars are as they were. So is the real game that it came from,
// unless the player has left practice.
pub spec fn is_practice_harmless(before: App, state: App) -> Bool {
  if not before.bench.game.is_practice { return true }
  identical(state.awards, before.awards)
    and (state.original == before.original or not state.bench.game.is_practice)
}

// The stars are as they were, unless `before` had a game with just its puzzle's listed coins.
pub spec fn are_added_coins_harmless(before: App, state: App) -> Bool {
  game = before.bench.game
  game.coins == game.puzzle.listed_coins or identical(state.awards, before.awards)
}

// The beam is at rest when there's no weighing to show: before a game's first, and at the start of
// a replay.
pub spec fn is_empty_balance_still(state: App) -> Bool {
  is_empty = state.bench.game.record.size == 0 or state.screen is :replay(0)
  state.frames_done == swing_frames or not is_empty
}

pub fn App.new(seed: Int) -> App {
  claim is_empty_balance_still(result)

  App { bench: Bench.new(:pocket, Puzzle.pocket.listed_coins), rng: random.new(seed) }
}

// A question or a refusal lasts only as long as the screen that it's on.
pub fn App.go_to(edit self, screen: Screen) {
  (@screen, @pending, @is_coin_refused) = (screen, none, false)
}

pub fn App.open_menu(edit self) { @go_to(:menu(@bench.game.puzzle)) }

// If a game is under way, the puzzle has to wait for the player's answer.
pub fn App.start(edit self, puzzle: Puzzle) {
  claim if has_work_to_lose(old @bench) {
    @bench == old @bench and @pending == :start(puzzle)
  } else {
    @bench == Bench.new(puzzle, puzzle.listed_coins) and @screen is :game
  }

  claim is_practice_harmless(old self, self)

  if @bench.is_under_way() {
    @pending = :start(puzzle)
  } else {
    @replace_game(puzzle, puzzle.listed_coins)
  }
}

pub fn App.ask_to_quit(edit self) { @pending = :quit }

pub fn App.keep_game(edit self) { @pending = none }

pub fn App.replace_game(edit self, puzzle: Puzzle, coins: CoinCount) {
  (@bench, @original, @frames_done) = (Bench.new(puzzle, coins), none, swing_frames)
  @go_to(:game)
}

// The screen has a real game of this puzzle with this many coins, in which nothing has been done.
spec fn has_fresh_game(state: App, puzzle: Puzzle, coins: Int) -> Bool {
  (bench, game) = (state.bench, state.bench.game)
  state.screen is :game
    and game.puzzle == puzzle
    and game.coins == coins
    and not game.is_practice
    and game.record.size == 0
    and game.verdict is none
    and not bench.used_hint
    and bench.marks.size == coins
    and bench.load.size == coins
    and every coin in 0..coins {
      bench.marks[coin] is :heavy_or_light and bench.load[coin] is :aside
    }
}

pub fn App.retry(edit self) {
  claim has_fresh_game(self, old @bench.game.puzzle, old @bench.game.coins)

  @replace_game(@bench.game.puzzle, @bench.game.coins)
}

pub fn App.add_coin(edit self) {
  spec game = old @bench.game
  claim if game.can_add_coin() {
    has_fresh_game(self, game.puzzle, game.coins + 1)
  } else if game.verdict is not none and not game.is_practice {
    identical(self, App { ..old self, is_coin_refused: true })
  } else {
    identical(self, old self)
  }

  if @bench.game.can_add_coin() {
    @replace_game(@bench.game.puzzle, @bench.game.coins + 1)
  } else if @bench.game.verdict is not none and not @bench.game.is_practice {
    @is_coin_refused = true
  }
}

// `shown` is the step of the replay that's on the screen.
pub fn App.practice(edit self, shown: Size) {
  claim @original == if old @bench.game.is_practice { old @original } else { some(old @bench) }
  claim @bench.game.coins == old @bench.game.coins

  if not @bench.game.is_practice { @original = @bench }
  (@bench, @frames_done) = (@bench.practice(shown), swing_frames)
  @go_to(:game)
}

pub fn App.leave_practice(edit self) {
  claim @bench == (old @original else old @bench) and @original is none

  original = @original.take() else return
  (@bench, @frames_done) = (original, swing_frames)
  @go_to(:game)
}

// Shows the game as it stood after this many weighings, if it had that many.
pub fn App.replay(edit self, done: Int) {
  claim @bench == old @bench

  if not 0 <= done <= @bench.game.record.size { return }
  @go_to(:replay(done))
  @frames_done = if done == 0 { swing_frames } else { 0 }
}

pub fn App.confirm(edit self) {
  // The opponent gets a fresh roll of the whole die, just as it fell.
  claim before random.Rng.below(_, sides) { sides == opponent.faces }
  claim before Bench.confirm(_, roll) { last random.Rng.below returned rolled and roll == rolled }

  weighed = @bench.game.record.size
  @bench.confirm(@rng.below(opponent.faces))
  if @bench.game.record.size > weighed { @frames_done = 0 }
  if @bench.game.is_practice or @bench.game.has_added_coins() { return }
  puzzle = @bench.game.puzzle
  if @bench.game.is_won() and @awards.get(puzzle) != :unaided {
    @awards[puzzle] = if @bench.used_hint { :hinted } else { :unaided }
  }
}

pub fn App.change_result(edit self) {
  if @bench.change_result() { @frames_done = 0 }
}

pub fn App.is_swinging(self) -> Bool { @frames_done < swing_frames }

pub fn App.advance_swing(edit self) { @frames_done += 1 }
