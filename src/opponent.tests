import ./balance { Weighing }
import ./model

test "four against four of twelve is a three-way tie, so the roll decides" {
  roll = each(0..faces)
  load = List.filled_by(12, coin => Place.all[coin / 4])
  expect answer(suspects.at_start(12), load, roll) == Tilt.all[roll % 3]
}

test "a timid weighing comes out level, and a greedy one tips" {
  roll = each(0..faces)
  expect answer(suspects.at_start(5), [:left, :right, :aside, :aside, :aside], roll) == :level
  expect answer(suspects.at_start(5), [:left, :right, :left, :right, :aside], roll) != :level
}

test "the answer spoils a sure win whenever a search finds a result that does" {
  coins = each(3..=5)
  weighings_left = each(0..=1)
  roll = each(0..faces)
  loads = model.all_loads(coins)
  for first in loads {
    record = [Weighing { load: first, tilt: answer(suspects.at_start(coins), first, roll) }]
    culprits = model.explanations(coins, record)
    for load in loads {
      spoilers = Tilt.all.filter(tilt => {
        left = culprits.filter(culprit => model.tilt_if(culprit, load) == tilt)
        not model.can_win(left, loads, weighings_left)
      })

      chosen = answer(suspects.surviving(coins, record), load, roll)
      expect spoilers.is_empty() or spoilers.has(chosen)
    }
  }
}

test "a guess is answered with another coin, or failing that with the other fault" {
  accused = Culprit { coin: 0, fault: :heavy }
  expect rebuttal([:heavy_or_light, :genuine, :maybe_light], accused)
    == Culprit { coin: 2, fault: :light }
  expect rebuttal([:heavy_or_light, :genuine, :genuine], accused)
    == Culprit { coin: 0, fault: :light }
  expect rebuttal([:maybe_heavy, :genuine, :genuine], accused) is none
}
