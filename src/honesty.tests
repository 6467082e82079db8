// Plays whole games by their keys, and checks all that the screen says against the model. What the
// scale did is read from the picture of the balance, and never from the program's state.
import random
import ./balance { Culprit, Fault, Place, Tilt, Weighing }
import ./game { Puzzle }
import ./look
import ./model
import ./player {
  Player, any_guess, escape, keys_to_accuse, keys_to_add_coins, keys_to_load, left_arrow,
  right_arrow, smallest_window,
}
import ./screen { Row, Screen, letter }
import ./strategy
import ./suspects { CoinCount, Status }

// The smallest window, the usual one and a large one, which space the record's columns differently.
type Window = smallest | usual | large

table window_size(window: Window, coins: Size) -> (Int, Int) {
  :smallest | _ => smallest_window(coins)
  :usual    | _ => (80, 24)
  :large    | _ => (151, 40)
}

// A game, with the record that its player has seen.
type Match {
  player: Player,
  puzzle: Puzzle,
  coins: CoinCount,
  record: List<Weighing> = [],
  is_practice: Bool = false,
}

// The most coins that these weighings are sure to settle.
table classic_limit(weighings: Int) -> Int {
  2    => 3
  3    => 12
  else => 39
}

// `added` is how many coins to add with +. It wraps around at the most that could be won.
fn Match.new(puzzle: Puzzle, window: Window, seed: Int, added: u8? = none) -> Match {
  more = (added else 0) % (classic_limit(puzzle.weighings) - puzzle.listed_coins + 1)
  coins = puzzle.listed_coins + more
  var player = Player(puzzle, window_size(window, coins), seed)
  _ = player.press(keys_to_add_coins(more))
  Match { player, puzzle, coins }
}

// The explanations that fit the first `done` results.
fn Match.fitting(self, done: Int) -> List<Culprit> { model.explanations(@coins, @record[..done]) }

// A sound weighing keeps a sure win. A timid one is a coin against a coin, and seldom does.
type Manner = sound | timid | careless

fn Match.next_load(self, manner: Manner, edit rng: random.Rng) -> List<Place> {
  coins = @coins
  best = strategy.best_load(suspects.surviving(coins, @record))
  if manner is :sound and best.has(:left) { return best }
  pan = if manner is :careless { 1 + rng.below(coins / 2) } else { 1 }
  var load = List.filled_by(coins, coin => Place.all[min(coin / pan, 2)])
  rng.shuffle(edit load)
  load
}

table said(tilt: Tilt) -> Str {
  :left_down  => "I think I'll let the left pan sink."
  :right_down => "It suits me best if the right pan sinks."
  :level      => "Let's say that they balance."
}

table noted(tilt: Tilt) -> Str {
  :left_down  => "left pan sank"
  :right_down => "right pan sank"
  :level      => "level"
}

fn arrow(place: Place, tilt: Tilt) -> Str {
  if place is :aside { return "·" }
  if tilt is :level { return "=" }
  if (place is :left) == (tilt is :left_down) { "▼" } else { "▲" }
}

table pan_letter(place: Place) -> Str {
  :left  => "L"
  :right => "R"
  :aside => ""
}

// Each weighing so far has its row, and the rows of those to come are empty.
fn Match.check_record(self, screen: Screen, first_empty: Int) {
  for index, weighing in @record {
    row = screen.row("no. {index + 1}")
    has_room = row.cells.any(cell => cell.char_count() > 1)
    expect row.note == noted(weighing.tilt)
    expect screen.cell_styles("no. {index + 1}") == weighing.load.map(look.place_style)
    expect row.cells == weighing.load.map(place => {
      "{if has_room { pan_letter(place) } else { "" }}{arrow(place, weighing.tilt)}"
    })
  }

  for index in first_empty..@puzzle.weighings {
    expect screen.row("no. {index + 1}") == Row { cells: List.filled(@coins, ""), note: "" }
  }
}

fn Match.check_title(self, screen: Screen) {
  left = @puzzle.weighings - @record.size
  allowance = "{left} weighing{if left == 1 { "" } else { "s" }} left"
  dots = "●".repeat(left) + "○".repeat(@record.size)
  kind = if @is_practice { " practice" } else { "" }
  expect screen.title() == "{@puzzle.title}: {@coins} coins{kind} {allowance} {dots}"
}

// Makes a weighing, and checks the screen before and after the beam is let go.
fn Match.check_weighing(edit self, load: [Place]) {
  waiting = @player.sees(keys_to_load(load))
  pan = load.count(place => place is :left)
  expect waiting.balance() == Weighing { load: copy load, tilt: :level }
  expect waiting.row("no. {@record.size + 1}") == Row {
    cells: load.map(place => if place is :aside { "·" } else { pan_letter(place) }),
    note: "{pan} against {pan}",
  }

  screen = @player.sees("\r")
  weighing = screen.balance()
  expect weighing.load == load
  expect model.hardest_results(@fitting(@record.size), load).has(weighing.tilt)
  expect screen.message().starts_with(said(weighing.tilt))
  @record.push(weighing)
  @check_record(screen, @record.size + 1)
  @check_title(screen)
}

test "the balance, the record and the opponent agree on each of the three results" {
  window = each(Window.all)
  var seen = Set<Tilt>()
  for seed in 0..12 {
    var game = Match(:dozen, window, seed)
    game.check_weighing(screen.load_of(12, "abcd", "efgh"))
    seen.add(game.record[0].tilt)
  }

  expect seen.size == 3
}

test "every weighing of a game is shown as it happened" (
  puzzle: Puzzle,
  added: u8?,
  window: Window,
  manners: [Manner; 4],
  seed: u32,
) {
  var game = Match(puzzle, window, seed, added), rng = random.new(seed)
  for manner in manners[..game.puzzle.weighings] {
    game.check_weighing(game.next_load(manner, edit rng))
  }
}

fn Match.weigh(edit self, load: [Place]) {
  tilt = @player.sees("{keys_to_load(load)}\r").balance().tilt
  @record.push(Weighing { load: copy load, tilt })
}

// Makes weighings in these manners, for as long as any are left.
fn Match.play(edit self, manners: [Manner], edit rng: random.Rng) {
  for manner in manners.first_items(@puzzle.weighings) { @weigh(@next_load(manner, edit rng)) }
}

fn charge(culprit: Culprit) -> Text {
  "coin {letter(culprit.coin)} is {if culprit.fault is :heavy { "heavy" } else { "light" }}"
}

table status_for(may_be_heavy: Bool, may_be_light: Bool) -> Status {
  true  | true  => :heavy_or_light
  true  | false => :maybe_heavy
  false | true  => :maybe_light
  false | false => :genuine
}

fn Match.statuses(self, done: Int) -> List<Status> {
  fitting = @fitting(done)
  List.filled_by(
    @coins,
    coin => status_for(
      fitting.has(Culprit { coin, fault: :heavy }),
      fitting.has(Culprit { coin, fault: :light }),
    ),
  )
}

// The culprit whose sign is in the verdict's "false" row.
fn shown_culprit(screen: Screen) -> Culprit {
  row = screen.row("false")
  coin = row.cells.find_where(cell => not cell.is_empty()) else panic("no coin is false")
  expect row.cells.filter(cell => not cell.is_empty()).join("") is "+" | "-"
  culprit = Culprit { coin, fault: if row.cells[coin] == "+" { :heavy } else { :light } }
  expect "coin {row.note}" == charge(culprit)
  culprit
}

fn Match.check_verdict(edit self, accused: Culprit) {
  expect @player.says(keys_to_accuse(accused)).starts_with("You say that {charge(accused)}.")
  screen = @player.sees("\r")
  (shown, fitting) = (shown_culprit(screen), @fitting(@record.size))
  expect fitting.has(shown)
  expect (shown == accused) == (fitting == [accused])
  expect (shown.coin != accused.coin) == fitting.any(other => other.coin != accused.coin)

  no_star = if @is_practice {
    " But practice earns no star."
  } else if @coins > @puzzle.listed_coins {
    " But a game with added coins earns no star."
  } else {
    ""
  }

  rebuttal = "I say {charge(shown)}, and that fits every result."
  expect screen.message()
    == if fitting == [accused] {
      "You win! I admit it: {charge(accused)}. Nothing else fits the record.{no_star}"
    } else if fitting.has(accused) {
      "You lose. It could have been true that {charge(accused)}, but you didn't prove it. {rebuttal}"
    } else {
      "You lose. The record rules out that {charge(accused)}. {rebuttal}"
    }

  var styles = @statuses(@record.size).map(status => look.coin_style(status))
  styles[shown.coin] = look.accused_coin
  expect screen.coin_styles() == styles
  expect screen.style_of("You ") == if shown == accused { look.success } else { look.strong }
  @check_balance(screen, @record.size)
  @check_record(screen, @record.size)
  @check_title(screen)
}

// After the game, the balance shows weighing number `done`, with its coins colored by what was
// known.
fn Match.check_balance(self, screen: Screen, done: Int) {
  empty = Weighing { load: List.filled(@coins, Place.aside), tilt: :level }
  expect screen.balance() == (@record[..done].last() else empty)
  statuses = @statuses(done)
  for coin, style in screen.piled_styles() { expect style == look.coin_style(statuses[coin]) }
}

test "every accusation in a game of three coins gets a true verdict" {
  var game = Match(:pocket, :usual, each(0..3)), rng = random.new(0)
  game.play(List.filled(each(0..=2), Manner.sound), edit rng)
  game.check_verdict(Culprit { coin: each(0..3), fault: each(Fault.all) })
}

// Half of the time, this is an explanation that fits the record.
fn Match.guess(self, edit rng: random.Rng) -> Culprit {
  culprits = @fitting(if rng.below(2) == 0 { 0 } else { @record.size })
  culprits[rng.below(culprits.size)]
}

test "the verdict on any game is true" (
  puzzle: Puzzle,
  added: u8?,
  window: Window,
  manners: List<Manner>,
  seed: u32,
) {
  var game = Match(puzzle, window, seed, added), rng = random.new(seed)
  game.play(manners, edit rng)
  game.check_verdict(game.guess(edit rng))
}

// The slow model can't search the larger puzzles, so this counts: k weighings tell 3^k explanations
// apart. strategy_proof shows that this is exact once a weighing has been made.
fn is_winnable(culprits: Int, weighings: Int) -> Bool { culprits <= 3.pow(weighings) }

// The step of the replay that should take the blame, and the note that it should have.
fn Match.blame(self, accused: Culprit) -> (Int, Text)? {
  for done in 1..=@record.size {
    if not is_winnable(@fitting(done).size, @puzzle.weighings - done) { return (done, "slipped") }
  }

  fitting = @fitting(@record.size)
  if fitting == [accused] { return none }
  (@record.size, if fitting.size == 1 { "misnamed" } else { "guessed" })
}

// The scale would accept this load after the first `done` weighings, and every result could be won.
fn Match.check_keeps_win(self, load: [Place], done: Int) {
  expect load.count(place => place is :left) == load.count(place => place is :right)
  expect load.has(:left) and done < @puzzle.weighings
  for tilt in Tilt.all {
    survivors = @fitting(done).count(culprit => model.tilt_if(culprit, load) == tilt)
    expect is_winnable(survivors, @puzzle.weighings - done - 1)
  }
}

fn Match.check_advice(self, advice: Str, done: Int) {
  ["Weighing", left, "against", right, "would", "have", "kept", "it."] =
    advice.words().list() else panic("this isn't advice: {advice}")
  load = screen.load_of(@coins, left, right)
  expect keys_to_load(load) == "{left} {right}"
  @check_keeps_win(load, done)
}

fn Match.survivors_text(self, done: Int) -> Text {
  @fitting(done).size.with_noun("suspect", "suspects")
}

table limit_text(weighings_left: Int) -> Str {
  0    => "no weighing was left"
  1    => "1 weighing can tell only 3 apart"
  2    => "2 weighings can tell only 9 apart"
  else => "3 weighings can tell only 27 apart"
}

fn Match.check_reproach(self, message: Str, done: Int, note: Str) {
  reason =
    message.strip_prefix("Your sure win slipped away here: ") else panic("no slip: {message}")
  (cause, advice) = reason.cut_text(". ")
  survivors = @survivors_text(done)
  if note == "slipped" {
    expect cause == "{survivors} survived, and {limit_text(@puzzle.weighings - done)}"
    @check_advice(advice else "", done - 1)
  } else if note == "guessed" {
    expect cause == "you accused while {survivors} remained"
    @check_advice(advice else "", done)
  } else {
    expect reason == "only one suspect was left, and you named another."
  }
}

fn Match.check_commentary(self, message: Str, done: Int, accused: Culprit) {
  blame = @blame(accused)
  if blame is some((step, note)) and step == done { return @check_reproach(message, done, note) }
  survivors = @survivors_text(done)
  expect message
    == if done == 0 {
      "Each coin may be heavy (+) or light (-), which makes {survivors}. You start with a sure win."
    } else if not is_winnable(@fitting(done).size, @puzzle.weighings - done) {
      "Weighing {done} left {survivors}. The win was already gone."
    } else if done == @record.size {
      "Weighing {done} left {survivors}. You named it, and never gave me a chance."
    } else {
      "Weighing {done} left {survivors}. Your win was still sure."
    }
}

table survivor_sign(status: Status) -> Text {
  :heavy_or_light => "±"
  :maybe_heavy    => "+"
  :maybe_light    => "-"
  :genuine        => "·"
}

fn Match.check_replay_step(self, screen: Screen, current: Int, accused: Culprit) {
  @check_balance(screen, current)
  expect screen.coin_styles() == @statuses(current).map(status => look.coin_style(status))
  @check_commentary(screen.message(), current, accused)
  expect (screen.style_of(screen.message()[..10]) == look.alarm) == (@blame(accused)?.0 == current)
  for done in 0..=@record.size {
    label = if done == 0 { "start" } else { "no. {done}" }
    var note = "{@fitting(done).size} left"
    if @blame(accused) is some((step, word)) and step == done { note.add(", {word}") }
    expect screen.row(label) == Row { cells: @statuses(done).map(survivor_sign), note }
    expect screen.is_current(label) == (done == current)
  }

  expect not screen.has_row("no. {@record.size + 1}")
}

// Accuses, steps through the replay and tries to go past its end, and then steps back.
fn Match.check_replay(edit self, accused: Culprit) {
  @check_replay_step(@player.sees("{keys_to_accuse(accused)}\r\r"), 0, accused)
  for step in 1..=@record.size + 1 {
    @check_replay_step(@player.sees(right_arrow), min(step, @record.size), accused)
  }

  @check_replay_step(@player.sees(left_arrow), max(@record.size - 1, 0), accused)
}

test "the replay is true wherever a weighing slips, and its advice fits that step" {
  var game = Match(each(Puzzle.dozen, Puzzle.mint), :smallest, each(0..3)), rng = random.new(0)
  sound = each(0..game.puzzle.weighings)
  game.play(List.filled(sound, Manner.sound), edit rng)

  // A repeated weighing tells nothing new, and a timid opening tells too little.
  while game.record.size < game.puzzle.weighings {
    game.weigh(game.record.last()?.load else game.next_load(:timid, edit rng))
  }

  accused = game.guess(edit rng)
  expect game.blame(accused) == (sound + 1, "slipped")
  game.check_replay(accused)
}

test "the replay is true of a win, a wrong name and a guess at any step" {
  var game = Match(each(Puzzle.purse, Puzzle.dozen), :usual, each(0..3)), rng = random.new(0)
  game.play(List.filled(each(0..=3), Manner.sound), edit rng)
  game.check_replay(Culprit { ..game.fitting(game.record.size)[0], fault: each(Fault.all) })
}

test "the replay of any game is true" (
  puzzle: Puzzle,
  added: u8?,
  window: Window,
  manners: List<Manner>,
  seed: u32,
) {
  var game = Match(puzzle, window, seed, added), rng = random.new(seed)
  game.play(manners, edit rng)
  game.check_replay(game.guess(edit rng))
}

// Asks for two hints, with a mark that's wrong.
fn Match.check_hints(edit self) {
  done = @record.size
  (culprits, statuses) = (@fitting(done).size, @statuses(done))
  first = @player.sees("?{if statuses[0] is :genuine { "+" } else { "=" }}a?")
  expect first.row("marks").cells
    == statuses.map(status => if status is :genuine { "=" } else { survivor_sign(status) })
  letters = if done < @puzzle.weighings {
    "Type letters to load the LEFT pan, then Space for the right."
  } else {
    "Which coin do you ACCUSE? Press its letter."
  }

  if culprits == 1 {
    expect first.message()
      == "Your marks now show the only explanation. Press that coin's letter to ACCUSE it."
    expect @player.says("b") == "Is coin b heavy (+) or light (-)?"
  } else if is_winnable(culprits, @puzzle.weighings - done) {
    expect first.message()
      == "Your marks now match the record, and you can still win. Press ? again to see how. {letters}"
    second = @player.sees("?")
    expect second.message() == "This weighing keeps your sure win. Press Enter to try it. {letters}"
    @check_keeps_win(second.balance().load, done)
  } else {
    expect first.message()
      == "Your marks now match the record. Too many suspects are left for you to win. {letters}"
    expect @player.says("?") == first.message()
  }
}

test "hints are true at each step of a sound game" {
  var game = Match(each(Puzzle.purse, Puzzle.dozen), :usual, each(0..3)), rng = random.new(0)
  game.play(List.filled(each(0..=3), Manner.sound), edit rng)
  game.check_hints()
}

test "hints are true in any game" (
  puzzle: Puzzle,
  added: u8?,
  window: Window,
  manners: List<Manner>,
  seed: u32,
) {
  var game = Match(puzzle, window, seed, added), rng = random.new(seed)
  game.play(manners, edit rng)
  game.check_hints()
}

// Marks a coin, rightly or wrongly, and returns the row of marks.
fn Match.scribble(edit self, edit rng: random.Rng) -> Row {
  sign = ["+", "-", "="][rng.below(3)]
  @player.sees("{sign}{letter(rng.below(@coins))} ").row("marks")
}

// The screen of a game that's waiting for its next move.
fn Match.check_waiting(self, screen: Screen, marks: Row) {
  @check_title(screen)
  @check_record(screen, @record.size + 1)
  expect screen.row("marks") == marks and not screen.offers().has(("Backspace", "undo"))
  if @record.last() is some(latest) { expect screen.balance() == latest }
  if @record.size < @puzzle.weighings {
    expect screen.row("no. {@record.size + 1}").note == "0 against 0"
  }
}

// Presses p at the verdict, or at a step of the replay. `marks` has those of each move, including
// the accusation.
fn Match.check_practice(edit self, step: Int?, marks: [Row]) {
  keys = if step is some(shown) { "\r" + right_arrow.repeat(shown) } else { "" }
  var done = min(step else @record.size, @puzzle.weighings - 1)
  while not is_winnable(@fitting(done).size, @puzzle.weighings - done) { done -= 1 }
  expect @player.sees(keys).offers().has(("p", "practice from no. {done + 1}"))
  @record.truncate(done)
  @is_practice = true
  @check_waiting(@player.sees("p"), marks[done])
}

// The result that / should give, if it's offered.
fn Match.other_result(self) -> Tilt? {
  latest = try @record.last()
  hardest = model.hardest_results(@fitting(@record.size - 1), latest.load)
  tied = [Tilt.left_down, :level, :right_down].filter(tilt => hardest.has(tilt))
  if not @is_practice or tied.size == 1 { return none }
  at = tied.find(latest.tilt) else panic("the result wasn't a hardest one")
  tied[(at + 1) % tied.size]
}

fn Match.check_other_result(edit self, marks: [Row]) {
  other = @other_result()
  expect @player.sees("").offers().has(("/", "other result")) == (other is not none)
  if other is some(tilt) {
    @record[@record.size - 1].tilt = tilt
    screen = @player.sees("/")
    @check_waiting(screen, marks[@record.size - 1])
    expect screen.message().starts_with(said(tilt))
  } else {
    expect @player.press("") == @player.press("/")
  }
}

// Plays on for a while, with marks and / between the weighings. `marks` gains those of each
// weighing, and then those that are left for the accusation.
fn Match.play_on(edit self, edit marks: List<Row>, edit rng: random.Rng) {
  loop {
    for _ in 0..rng.below(3) {
      _ = @scribble(edit rng)
      @check_other_result(marks)
    }

    marks.push(@scribble(edit rng))
    if @record.size == @puzzle.weighings or rng.below(6) == 0 { return }
    @check_weighing(@next_load(if rng.below(4) == 0 { :careless } else { :sound }, edit rng))
  }
}

test "practice after practice is true, and leaves the real game and the stars alone" (
  puzzle: Puzzle,
  added: u8?,
  window: Window,
  seed: u32,
) {
  set_time_limit(120s)
  var game = Match(puzzle, window, seed, added), rng = random.new(seed), marks = List<Row>()
  game.play_on(edit marks, edit rng)
  game.check_verdict(game.guess(edit rng))
  real = copy game.player.state.bench
  (menu, verdict) = (game.player.press(escape), game.player.press(escape))

  for is_last in [false, true] {
    step: Int? = if rng.below(2) == 0 { none } else { rng.below(game.record.size + 1) }
    game.check_practice(step, marks)
    marks.truncate(game.record.size)
    game.play_on(edit marks, edit rng)
    if is_last {
      game.check_hints()
      game.check_replay(game.guess(edit rng))
    } else {
      game.check_verdict(game.guess(edit rng))
    }
  }

  expect game.player.press("o") == verdict and game.player.state.bench == real
  expect game.player.press(escape) == menu
}

test "working up a coin at a time, each game and its retry are true in the smallest window" {
  set_time_limit(120s)
  var game = Match(each(Puzzle.purse, Puzzle.strongbox), :smallest, 0), rng = random.new(0)
  _ = game.player.press(any_guess)
  while game.coins < classic_limit(game.puzzle.weighings) {
    game.coins += 1
    game.player.session.resize(smallest_window(game.coins))
    game.record.clear()
    game.check_title(game.player.sees("+"))
    game.play([Manner.sound; 4], edit rng)
    [culprit] = game.fitting(game.record.size) else panic("sound play didn't win")
    game.check_verdict(culprit)

    // A timid opening gets the replay's longest advice.
    game.record.clear()
    game.check_title(game.player.sees("r"))
    game.play([:timid], edit rng)
    game.check_replay(culprit)
  }

  expect not game.player.press(escape).contains("won")
}
