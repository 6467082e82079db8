// Everything that lasts from one key to the next.
import random
import ./bench { Bench, has_work_to_lose }
import ./drawing { swing_frames }
import ./game { Puzzle }
import ./opponent { Roll }
import ./suspects { CoinCount }

pub type Screen =
  | menu(selected: Puzzle, question: Request?)
  | game(Message)                // in play, or at its verdict
  | replay(done: Size, Message)  // after `done` weighings

// What the menu has been asked to do, at the cost of the game that's under way.
pub type Request = start(Puzzle) | quit

// What the verdict or the replay says: its own words, or why no coin can be added.
pub type Message = usual | coin_limit

pub type Award = hinted | unaided

pub type App {
  pub readonly screen: Screen = :menu(:pocket, none),
  pub bench: Bench,
  // While the bench has a practice game, the real game that it came from.
  pub readonly original: Bench? = none,
  // The best win at each puzzle since the program started.
  pub readonly awards: Map<Puzzle, Award> = Map(),
  // How much of the beam's latest swing has been shown.
  pub readonly frames_done: Int = swing_frames,
  rng: random.Rng,
}
  claim if @original is some(real) { not real.game.is_practice and real.game.verdict is not none }

// If `before` was in practice, the stars are as they were. So is the real game that it came from,
// unless the player has left practice.
pub spec fn is_practice_harmless(before: App, state: App) -> Bool {
  if not before.bench.game.is_practice { return true }
  identical(state.awards, before.awards)
    and (state.original == before.original or not state.bench.game.is_practice)
}

// The stars are as they were, unless `before` had a game with just its puzzle's listed coins.
pub spec fn are_added_coins_harmless(before: App, state: App) -> Bool {
  game = before.bench.game
  game.coins == game.puzzle.listed_coins or identical(state.awards, before.awards)
}

// The beam is at rest when there's no weighing to show: before a game's first, and at the start of
// a replay.
pub spec fn is_empty_balance_still(state: App) -> Bool {
  is_empty = state.bench.game.record.size == 0 or state.screen is :replay(0, _)
  state.frames_done == swing_frames or not is_empty
}

pub fn App.new(seed: Int) -> App {
  claim is_empty_balance_still(result)

  App { bench: Bench.new(:pocket, Puzzle.pocket.listed_coins), rng: random.new(seed) }
}

pub fn App.show_game(edit self) { @screen = :game(:usual) }

pub fn App.open_menu(edit self) { @select(@bench.game.puzzle) }

pub fn App.select(edit self, puzzle: Puzzle) { @screen = :menu(puzzle, none) }

// The puzzle that the menu has selected, or would open on.
fn App.selected(self) -> Puzzle {
  if @screen is :menu(selected, _) { selected } else { @bench.game.puzzle }
}

pub fn App.ask(edit self, request: Request) { @screen = :menu(@selected(), request) }

pub fn App.keep_game(edit self) { @select(@selected()) }

// If a game is under way, the puzzle has to wait for the player's answer.
pub fn App.start(edit self, puzzle: Puzzle) {
  claim if has_work_to_lose(old @bench) {
    @bench == old @bench and @screen == :menu((old self).selected(), :start(puzzle))
  } else {
    @bench == Bench.new(puzzle, puzzle.listed_coins) and @screen is :game(:usual)
  }

  // This only helps to prove the promises of `view.show`.
  claim is_practice_harmless(old self, self)

  if @bench.is_under_way() {
    @ask(:start(puzzle))
  } else {
    @replace_game(puzzle, puzzle.listed_coins)
  }
}

pub fn App.replace_game(edit self, puzzle: Puzzle, coins: CoinCount) {
  (@bench, @original) = (Bench.new(puzzle, coins), none)
  @stop_swing()
  @show_game()
}

// The screen has a real game of this puzzle with this many coins, in which nothing has been done.
spec fn has_fresh_game(state: App, puzzle: Puzzle, coins: Int) -> Bool {
  (bench, game) = (state.bench, state.bench.game)
  state.screen is :game(:usual)
    and game.puzzle == puzzle
    and game.coins == coins
    and not game.is_practice
    and game.record.size == 0
    and game.verdict is none
    and not bench.used_hint
    and bench.marks.size == coins
    and bench.load.size == coins
    and every coin in 0..coins {
      bench.marks[coin] is :heavy_or_light and bench.load[coin] is :aside
    }
}

pub fn App.retry(edit self) {
  claim has_fresh_game(self, old @bench.game.puzzle, old @bench.game.coins)

  @replace_game(@bench.game.puzzle, @bench.game.coins)
}

// The verdict or the replay now says why no coin can be added, and nothing else has changed.
spec fn has_only_said_why(before: App, state: App) -> Bool {
  identical(state, App { ..before, screen: state.screen }) and match before.screen {
    :menu(_, _) => state.screen == before.screen
    :game(_) => state.screen is :game(:coin_limit)
    :replay(done, _) => state.screen == :replay(done, :coin_limit)
  }
}

pub fn App.add_coin(edit self) {
  spec game = old @bench.game
  claim if game.can_add_coin() {
    has_fresh_game(self, game.puzzle, game.coins + 1)
  } else if game.verdict is not none and not game.is_practice {
    has_only_said_why(old self, self)
  } else {
    identical(self, old self)
  }

  match @bench.game.next_coin() {
    :allowed => @replace_game(@bench.game.puzzle, @bench.game.coins + 1)
    :unwinnable => @show_coin_limit()
    :needs_real_verdict => {}
  }
}

fn App.show_coin_limit(edit self) {
  match @screen {
    :menu(_, _) => {}
    :game(_) => @screen = :game(:coin_limit)
    :replay(done, _) => @screen = :replay(done, :coin_limit)
  }
}

// `shown` is the step of the replay that's on the screen.
pub fn App.practice(edit self, shown: Size) {
  claim @original == if old @bench.game.is_practice { old @original } else { some(old @bench) }
  claim @bench.game.coins == old @bench.game.coins

  if not @bench.game.is_practice { @original = @bench }
  @bench = @bench.practice(shown)
  @stop_swing()
  @show_game()
}

pub fn App.leave_practice(edit self) {
  claim @bench == (old @original else old @bench) and @original is none

  @bench = @original.take() else return
  @stop_swing()
  @show_game()
}

// Shows the game as it stood after this many weighings, if it had that many.
pub fn App.replay(edit self, done: Int) {
  claim @bench == old @bench

  if not 0 <= done <= @bench.game.record.size { return }
  @screen = :replay(done, :usual)
  if done == 0 { @stop_swing() } else { @start_swing() }
}

// Weighs, or makes the accusation.
pub fn App.confirm(edit self) {
  // The opponent gets a fresh roll of the whole die, just as it fell.
  claim before random.Rng.below(_, sides) { sides == opponent.faces }
  claim before Bench.confirm(_, roll) { last random.Rng.below returned rolled and roll == rolled }

  weighed = @bench.game.record.size
  roll = @roll_die()
  @bench.confirm(roll)
  if @bench.game.record.size > weighed { @start_swing() }
  if @bench.game.earns_star() { @award_star() }
}

fn App.roll_die(edit self) -> Roll { @rng.below(opponent.faces) }

// A win with hints never replaces an unaided one.
fn App.award_star(edit self) {
  puzzle = @bench.game.puzzle
  if @awards.get(puzzle) != :unaided {
    @awards[puzzle] = if @bench.used_hint { :hinted } else { :unaided }
  }
}

pub fn App.change_result(edit self) {
  if @bench.change_result() { @start_swing() }
}

fn App.start_swing(edit self) { @frames_done = 0 }

fn App.stop_swing(edit self) { @frames_done = swing_frames }

pub fn App.is_swinging(self) -> Bool { @frames_done < swing_frames }

pub fn App.advance_swing(edit self) { @frames_done += 1 }
