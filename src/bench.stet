// The player's side of one game: the coins that are waiting on the pans, and what a coin's key
// does.
import ./balance { Culprit, Fault, Place, Tilt }
import ./game { Game, Puzzle, Refusal }

// What pressing a coin's key does.
pub type Tool = left_pan | right_pan | accusing(Accusation)

// An accusation is made a piece at a time, and counts only when it's confirmed.
pub type Accusation = nobody | coin(Size) | ready(Culprit)

// The outcome of the last action, if it needs explaining.
pub type Notice = weighed(Tilt) | refused(Refusal)

pub type Bench {
  pub readonly game: Game,
  pub readonly tool: Tool = :left_pan,
  pub readonly notice: Notice? = none,
  // The coins on the pans, in the order that they were put there.
  loaded: List<(Size, Place)> = [],
}

pub fn Bench.new(puzzle: Puzzle) -> Bench { Bench { game: Game.new(puzzle) } }

fn Bench.place_of(self, coin: Size) -> Place {
  if @loaded.first_where(((other, _)) => other == coin) is some((_, place)) {
    place
  } else {
    :aside
  }
}

pub fn Bench.load(self) -> List<Place> {
  List.filled_by(@game.puzzle.coins, coin => @place_of(coin))
}

pub fn Bench.is_loading(self) -> Bool { not @loaded.is_empty() }

// When the weighings are used up, asking for a pan leads to the accusation instead.
pub fn Bench.choose(edit self, tool: Tool) {
  is_spent = @game.weighings_left() == 0 and tool is :left_pan | :right_pan
  @tool = if is_spent { :accusing(:nobody) } else { tool }
  @notice = none
}

pub fn Bench.switch_pan(edit self) {
  @choose(if @tool is :left_pan { :right_pan } else { :left_pan })
}

pub fn Bench.touch(edit self, coin: Size) {
  require coin < @game.puzzle.coins

  @notice = none
  match @tool {
    :left_pan => @toggle_on_pan(coin, :left)
    :right_pan => @toggle_on_pan(coin, :right)
    :accusing(_) => @tool = :accusing(:coin(coin))
  }
}

fn Bench.toggle_on_pan(edit self, coin: Size, pan: Place) {
  was_there = @place_of(coin) == pan
  @loaded.retain(((other, _)) => other != coin)
  if not was_there { @loaded.push((coin, pan)) }
}

// Undoes the last piece of an accusation, or else takes the latest coin off its pan.
pub fn Bench.take_back(edit self) {
  if @tool is :accusing(accusation) {
    return @choose(match accusation {
      :ready(culprit) => :accusing(:coin(culprit.coin))
      :coin(_) => :accusing(:nobody)
      :nobody => :left_pan
    })
  }

  if @loaded.pop() is some((_, pan)) {
    @choose(if pan is :left { :left_pan } else { :right_pan })
  }
}

pub fn Bench.accused_coin(self) -> Size? {
  match @tool {
    :accusing(:coin(coin)) => coin
    :accusing(:ready(culprit)) => culprit.coin
    else => none
  }
}

pub fn Bench.name_fault(edit self, fault: Fault) {
  if @accused_coin() is some(coin) { @choose(:accusing(:ready(Culprit { coin, fault }))) }
}

// Makes the accusation if it's complete, or weighs if none is under way. `favorite` breaks ties
// among the opponent's best answers.
pub fn Bench.confirm(edit self, favorite: Tilt) {
  match @tool {
    :accusing(:ready(culprit)) => @game.accuse(culprit)
    :accusing(_) => {}
    else => @weigh(favorite)
  }
}

fn Bench.weigh(edit self, favorite: Tilt) {
  @game.weigh(@load(), favorite) catch reason {
    @notice = :refused(reason)
    return
  }

  @loaded.clear()
  @choose(:left_pan)
  @notice = :weighed(@game.record[@game.record.size - 1].tilt)
}
