// What the opponent says to the player.
import ./balance { Culprit, Place, Tilt }
import ./bench { Bench, Hint }
import ./game { Game, NoStarReason, Refusal, Verdict }
import ./look { coin_key }
import ./review { Slip }
import ./suspects { Status }

table refusal_text(reason: Refusal) -> Str {
  :game_over         => "This game is over."
  :no_weighings_left => "You have no weighings left."
  :empty_pans        => "The pans are empty."
  :uneven_pans       => "The pans are uneven: each needs the same number of coins. That one was free."
}

table result_text(tilt: Tilt) -> Str {
  :left_down  => "I think I'll let the left pan sink."
  :right_down => "It suits me best if the right pan sinks."
  :level      => "Let's say that they balance."
}

table hint_text(hint: Hint) -> Str {
  :marks_set   => "Your marks now match the record, and you can still win. Press ? again to see how."
  :pans_loaded => "This weighing keeps your sure win. Press Enter to try it."
  :solved      => "Your marks now show the only explanation. Press that coin's letter to ACCUSE it."
  :hopeless    => "Your marks now match the record. Too many suspects are left for you to win."
}

table mark_text(mark: Status) -> Str {
  :heavy_or_light => "HEAVY OR LIGHT"
  :maybe_heavy    => "MAYBE HEAVY"
  :maybe_light    => "MAYBE LIGHT"
  :genuine        => "GENUINE"
}

pub fn during_play(bench: Bench) -> Text {
  match bench.notice {
    some(:refused(reason)) => "{refusal_text(reason)} {prompt(bench)}"
    some(:weighed(tilt)) => "{result_text(tilt)} {prompt(bench)}"
    some(:hinted(:solved)) => hint_text(:solved)  // This one says what letters do by itself.
    some(:hinted(hint)) => "{hint_text(hint)} {prompt(bench)}"
    some(:accusation_resumed) => "{prompt(bench)} To ACCUSE another coin, press its letter."
    none => prompt(bench)
  }
}

fn prompt(bench: Bench) -> Text {
  match bench.tool {
    :left_pan => "Type letters to load the LEFT pan, then Space for the right."
    :right_pan => "Type letters to load the RIGHT pan, then Enter to weigh."
    :marking(mark) => "Type letters to mark coins as {mark_text(mark)}, then Space to go on."
    :accusing(:nobody) => "Which coin do you ACCUSE? Press its letter."
    :accusing(:coin(coin)) => "Is coin {coin_key(coin)} heavy (+) or light (-)?"
    :accusing(:ready(culprit)) =>
      "You say that {charge(culprit)}. Press Enter to end the game on that."
  }
}

fn charge(culprit: Culprit) -> Text { "coin {coin_key(culprit.coin)} is {culprit.fault.name}" }

table no_star_text(reason: NoStarReason?) -> Str {
  none               => ""
  some(:practice)    => " But practice earns no star."
  some(:added_coins) => " But a game with added coins earns no star."
}

pub fn verdict_text(game: Game, verdict: Verdict) -> Text {
  accused = charge(verdict.accused)
  shown = verdict.rebuttal else {
    no_star = no_star_text(game.no_star_reason())
    return "You win! I admit it: {accused}. Nothing else fits the record.{no_star}"
  }

  excuse = if verdict.accused.explains(game.record) {
    "It could have been true that {accused}, but you didn't prove it."
  } else {
    "The record rules out that {accused}."
  }

  "You lose. {excuse} I say {charge(shown)}, and that fits every result."
}

pub fn coin_limit_text(game: Game) -> Text {
  "No method is sure to win with {game.coins + 1} coins in {game.puzzle.weighings} weighings."
}

fn suspects_after(game: Game, done: Size) -> Text {
  suspects.count(review.statuses_after(game, done)).with_noun("suspect", "suspects")
}

fn letters_at(load: [Place], pan: Place) -> Text {
  var letters = ""
  for coin, place in load {
    if place == pan { letters.push_char(coin_key(coin)) }
  }

  letters
}

fn advice(game: Game) -> Text {
  load = review.better_load(game) else return ""
  " Weighing {letters_at(load, :left)} against {letters_at(load, :right)} would have kept it."
}

fn slip_text(game: Game, slip: Slip) -> Text {
  survivors = suspects_after(game, slip.step(game))
  reason = match slip {
    :weighing(at) => {
      left = game.puzzle.weighings - at - 1
      limit = if left == 0 {
        "no weighing was left"
      } else {
        "{left.with_noun("weighing", "weighings")} can tell only {3.pow(left)} apart"
      }

      "{survivors} survived, and {limit}."
    }
    :early_guess => "you accused while {survivors} remained."
    :wrong_name => "only one suspect was left, and you named another."
  }

  "Your sure win slipped away here: {reason}{advice(game)}"
}

pub fn replay_text(game: Game, done: Size) -> Text {
  slip = review.slip(game)
  if slip is some(found) and found.step(game) == done { return slip_text(game, found) }
  survivors = suspects_after(game, done)
  if done == 0 {
    return "Each coin may be heavy (+) or light (-), which makes {survivors}. You start with a sure win."
  }

  outlook = match slip {
    some(found) if found.step(game) < done => "The win was already gone."
    none if done == game.record.size => "You named it, and never gave me a chance."
    else => "Your win was still sure."
  }

  "Weighing {done} left {survivors}. {outlook}"
}
