import ./balance { Tilt, Weighing }
import ./model

test "the classic limits are 3, 12 and 39 coins" {
  (coins, weighings) = each((3, 2), (12, 3), (39, 4))
  expect has_sure_win(suspects.at_start(coins), weighings)
  expect not has_sure_win(suspects.at_start(coins + 1), weighings)
}

test "a sure win is what a search of every load finds, at the start and after any weighing" {
  coins = each(3..=5)
  weighings = each(0..=2)
  loads = model.all_loads(coins)
  var records: List<List<Weighing>> = [[]]
  for load in loads {
    for tilt in Tilt.all { records.push([Weighing { load, tilt }]) }
  }

  for record in records {
    expect has_sure_win(suspects.surviving(coins, record), weighings)
      == model.can_win(model.explanations(coins, record), loads, weighings)
  }
}

test "the best loads find every culprit in the fewest weighings" {
  coins = each(3..=39)
  allowed = if coins == 3 { 2 } else if coins <= 12 { 3 } else { 4 }
  for culprit in model.explanations(coins, []) {
    var record = List<Weighing>()
    for _ in 0..allowed {
      load = best_load(suspects.surviving(coins, record))
      expect balance.is_even(load)
      record.push(Weighing { load, tilt: model.tilt_if(culprit, load) })
    }

    expect model.explanations(coins, record) == [culprit]
  }
}
