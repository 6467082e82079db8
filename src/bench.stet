// The player's side of one game: the coins that are waiting on the pans, and what a coin's key
// does.
import ./balance { Culprit, Fault, Place, Tilt, Weighing }
import ./game { Game, Puzzle, Refusal, has_changed_result, is_later }
import ./opponent { Roll }
import ./review
import ./strategy { can_force_win, keeps_sure_win }
import ./suspects { CoinCount, Status, explanations }

// What pressing a coin's key does.
pub type Tool = left_pan | right_pan | marking(Status) | accusing(Accusation)

// An accusation is made a piece at a time, and counts only when it's confirmed.
pub type Accusation = nobody | coin(Size) | ready(Culprit)

// The outcome of the last action, if it needs explaining.
pub type Notice = weighed(Tilt) | refused(Refusal) | hinted(Hint) | accusation_resumed

pub type Hint = marks_set | pans_loaded | solved | hopeless

// What Backspace brings back.
data Setup { tool: Tool, load: List<Place>, marks: List<Status> }

pub type Bench {
  pub readonly game: Game,
  pub readonly tool: Tool = :left_pan,
  pub readonly notice: Notice? = none,
  // What the player believes of each coin, which may be wrong. The game never looks at it.
  pub readonly marks: List<Status>,
  // The marks as they stood at each weighing in the record.
  pub readonly marks_when_weighed: List<List<Status>> = [],
  pub readonly used_hint: Bool = false,
  pub readonly load: List<Place>,
  // How things stood before each letter or hint since the last weighing.
  past: List<Setup> = [],
}
  claim @marks_when_weighed.size == @game.record.size
  // No key wins back a weighing or an accusation, or hides that a hint was used.
  claim every method except [change_result] { is_later(old @game, @game) }
  claim every method { @used_hint or not old @used_hint }

fn empty_pans(coins: CoinCount) -> List<Place> { List.filled(coins, Place.aside) }

pub fn Bench.new(puzzle: Puzzle, coins: CoinCount) -> Bench {
  Bench { game: Game.new(puzzle, coins), marks: suspects.at_start(coins), load: empty_pans(coins) }
}

// The practice game that's offered at step `shown` of this finished game's replay.
pub fn Bench.practice(self, shown: Size) -> Bench {
  require @game.verdict is not none, shown <= @game.record.size

  // It's a sure win, from a position that this game reached, with the weighings that were left
  // there.
  spec carried = result.game.record.size
  claim result.game.is_practice
    and result.game.verdict is none
    and result.game.puzzle == @game.puzzle
    and result.game.coins == @game.coins
  claim carried == review.practice_step(@game, shown)
    and result.game.record == @game.record[..carried]
  claim 0 < result.game.weighings_left() == @game.puzzle.weighings - carried
  claim can_force_win(result.game.statuses(), result.game.weighings_left())

  done = review.practice_step(@game, shown)
  Bench {
    game: @game.practice(done),
    // The move from the last step was the accusation, and no mark has changed since.
    marks: if done < @game.record.size { @marks_when_weighed[done] } else { copy @marks },
    marks_when_weighed: copy @marks_when_weighed[..done],
    load: empty_pans(@game.coins),
  }
}

pub fn Bench.is_loading(self) -> Bool { @load.any(place => place is not :aside) }

// Whether the menu has to ask before it quits or starts another game.
pub fn Bench.is_under_way(self) -> Bool {
  if @game.verdict is not none { return false }
  not @game.record.is_empty()
    or @is_loading()
    or @marks.any(mark => mark is not :heavy_or_light)
    or @game.has_added_coins()
    or @game.is_practice
}

// The spec of `Bench.is_under_way`: the game has no verdict, and starting its puzzle again wouldn't
// bring back what it has. The menu's claims use this while its code uses that, so keep them apart,
// or one slip would change both.
pub spec fn has_work_to_lose(bench: Bench) -> Bool {
  game = bench.game
  is_as_listed = game.coins == game.puzzle.listed_coins and not game.is_practice
  is_untouched = game.record.size == 0
    and (every place in bench.load { place is :aside })
    and (every mark in bench.marks { mark is :heavy_or_light })
  game.verdict is none and not (is_as_listed and is_untouched)
}

pub fn Bench.has_past(self) -> Bool { not @past.is_empty() }

fn Bench.remember(edit self) {
  @past.push(Setup { tool: @tool, load: @load, marks: @marks })
}

// When the weighings are used up, asking for a pan leads to the accusation instead.
pub fn Bench.choose(edit self, tool: Tool) {
  is_spent = @game.weighings_left() == 0 and tool is :left_pan | :right_pan
  @tool = if is_spent { :accusing(:nobody) } else { tool }
  @notice = none
}

pub fn Bench.switch_pan(edit self) {
  @choose(if @tool is :left_pan { :right_pan } else { :left_pan })
}

pub fn Bench.touch(edit self, coin: Size) {
  require coin < @game.coins

  if @tool is not :accusing(_) { @remember() }
  @notice = none
  match @tool {
    :left_pan => @toggle_on_pan(coin, :left)
    :right_pan => @toggle_on_pan(coin, :right)
    :marking(mark) => @marks[coin] = if @marks[coin] == mark { :heavy_or_light } else { mark }
    :accusing(_) => @tool = :accusing(:coin(coin))
  }
}

fn Bench.toggle_on_pan(edit self, coin: Size, pan: Place) {
  @load[coin] = if @load[coin] == pan { :aside } else { pan }
}

// Undoes the last piece of an accusation, or else the latest letter or hint.
pub fn Bench.take_back(edit self) {
  match @tool {
    :accusing(:ready(culprit)) => @choose(:accusing(:coin(culprit.coin)))
    :accusing(:coin(_)) => @choose(:accusing(:nobody))
    :accusing(:nobody) if @game.weighings_left() > 0 => @choose(:left_pan)
    else => if @past.pop() is some(setup) {
      (@load, @marks) = (setup.load, setup.marks)
      @choose(setup.tool)
      if @accused_coin() is not none { @notice = :accusation_resumed }
    }
  }
}

pub fn Bench.accused_coin(self) -> Size? {
  match @tool {
    :accusing(:coin(coin)) => coin
    :accusing(:ready(culprit)) => culprit.coin
    else => none
  }
}

// Names the fault of the coin that's being accused, or else starts marking coins with it.
pub fn Bench.name_fault(edit self, fault: Fault) {
  @choose(match @accused_coin() {
    some(coin) => :accusing(:ready(Culprit { coin, fault }))
    none => :marking(if fault is :heavy { :maybe_heavy } else { :maybe_light })
  })
}

table tool_after(hint: Hint, tool: Tool) -> Tool {
  :solved                 | _          => :accusing(:nobody)
  :marks_set or :hopeless | :right_pan => :right_pan
  _                       | _          => :left_pan
}

// A first hint puts the marks right, and a second loads a winning weighing.
pub fn Bench.hint(edit self) {
  claim @game == old @game and @marks == @game.statuses() and @used_hint

  spec left = explanations((old @game).statuses())
  spec is_sure = can_force_win((old @game).statuses(), (old @game).weighings_left())
  claim match @notice {
    some(:hinted(:solved)) => left == 1
    some(:hinted(:hopeless)) => not is_sure
    some(:hinted(:marks_set)) => left > 1 and is_sure and old @marks != @marks
    some(:hinted(:pans_loaded)) => keeps_sure_win(@game.statuses(), @load, @game.weighings_left())
    else => false
  }

  // Unless it loads the pans or asks for the accusation, it leaves the player on the same pan.
  claim if old @tool is :left_pan | :right_pan
      and @notice is some(:hinted(:marks_set | :hopeless)) {
    @tool == old @tool or @game.weighings_left() == 0
  }

  @remember()
  statuses = @game.statuses()
  var hint = Hint.hopeless
  if suspects.count(statuses) == 1 {
    hint = :solved
  } else if strategy.has_sure_win(statuses, @game.weighings_left()) {
    hint = if @marks == statuses { :pans_loaded } else { :marks_set }
  }

  if hint is :pans_loaded {
    proof strategy.best_load_keeps_a_sure_win(statuses, @game.weighings_left())
    @load = strategy.best_load(statuses)
  }

  @choose(tool_after(hint, @tool))
  (@marks, @used_hint, @notice) = (statuses, true, :hinted(hint))
}

// Makes the accusation if it's complete, or weighs if none has been begun. `roll` breaks ties
// among the opponent's best answers.
pub fn Bench.confirm(edit self, roll: Roll) {
  claim match old @tool {
    :accusing(:ready(culprit)) =>
      @game.verdict?.accused == culprit and @game.record == old @game.record
    :accusing(_) => @game == old @game
    else => has_weighed(old self, self, roll)
  }

  match @tool {
    :accusing(:ready(culprit)) => @game.accuse(culprit)
    :accusing(_) => {}
    else => @weigh(roll)
  }
}

// Just what was on the pans is weighed, and the opponent's answer to this roll is both announced
// and recorded. A refusal costs nothing, has a reason, and ends any marking.
spec fn has_weighed(before: Bench, bench: Bench, roll: Roll) -> Bool {
  bench.game.verdict == before.game.verdict and match bench.notice {
    some(:weighed(tilt)) => bench.game.record
        == before.game.record + [Weighing { load: before.load, tilt }]
      and tilt == opponent.answer(before.game.statuses(), before.load, roll)
    some(:refused(reason)) => bench.game == before.game
      and before.game.refusal(before.load) == reason
      and bench.load == before.load
      and bench.marks == before.marks
      and bench.tool is not :marking(_)
    else => false
  }
}

fn Bench.weigh(edit self, roll: Roll) {
  claim has_weighed(old self, self, roll)

  @game.weigh(@load, roll) catch reason {
    if @tool is :marking(_) { @choose(:left_pan) }
    @notice = :refused(reason)
    return
  }

  @marks_when_weighed.push(@marks)
  @finish_weighing()
}

// Leaves things as if the latest weighing had just given its other result. Returns false if it has
// none.
pub fn Bench.change_result(edit self) -> Bool {
  claim if result { has_changed_result(old @game, @game) } else { self == old self }

  if not @game.change_result() { return false }
  @marks = @marks_when_weighed[@game.record.size - 1]
  @finish_weighing()
  true
}

// Clears the pans for the next weighing, and announces the result of the latest.
fn Bench.finish_weighing(edit self) {
  (@load, @past) = (empty_pans(@game.coins), [])
  @choose(:left_pan)
  @notice = :weighed(@game.record[@game.record.size - 1].tilt)
}
