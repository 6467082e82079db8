// The player's side of one game: the coins that are waiting on the pans, and what a coin's key
// does.
import ./balance { Place, Tilt }
import ./game { Game, Puzzle, Refusal }

// What pressing a coin's key does.
pub type Tool = left_pan | right_pan

// The outcome of the last action, if it needs explaining.
pub type Notice = weighed(Tilt) | refused(Refusal)

pub type Bench {
  pub readonly game: Game,
  pub readonly tool: Tool = :left_pan,
  pub readonly notice: Notice? = none,
  // The coins on the pans, in the order that they were put there.
  loaded: List<(Size, Place)> = [],
}

pub fn Bench.new(puzzle: Puzzle) -> Bench { Bench { game: Game.new(puzzle) } }

fn Bench.place_of(self, coin: Size) -> Place {
  if @loaded.first_where(((other, _)) => other == coin) is some((_, place)) {
    place
  } else {
    :aside
  }
}

pub fn Bench.load(self) -> List<Place> {
  List.filled_by(@game.puzzle.coins, coin => @place_of(coin))
}

pub fn Bench.choose(edit self, tool: Tool) { (@tool, @notice) = (tool, none) }

pub fn Bench.switch_pan(edit self) {
  @choose(if @tool is :left_pan { :right_pan } else { :left_pan })
}

pub fn Bench.touch(edit self, coin: Size) {
  require coin < @game.puzzle.coins

  @notice = none
  match @tool {
    :left_pan => @toggle_on_pan(coin, :left)
    :right_pan => @toggle_on_pan(coin, :right)
  }
}

fn Bench.toggle_on_pan(edit self, coin: Size, pan: Place) {
  if @game.weighings_left() == 0 {
    @notice = :refused(:no_weighings_left)
    return
  }

  was_there = @place_of(coin) == pan
  @loaded.retain(((other, _)) => other != coin)
  if not was_there { @loaded.push((coin, pan)) }
}

pub fn Bench.take_back(edit self) {
  if @loaded.pop() is some((_, pan)) {
    @choose(if pan is :left { :left_pan } else { :right_pan })
  }
}

// `favorite` breaks ties among the opponent's best answers.
pub fn Bench.weigh(edit self, favorite: Tilt) {
  @game.weigh(@load(), favorite) catch reason {
    @notice = :refused(reason)
    return
  }

  @loaded.clear()
  @tool = :left_pan
  @notice = :weighed(@game.record[@game.record.size - 1].tilt)
}
