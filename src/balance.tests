test "the pan with more grams in it sinks" {
  place = each(Place.all)
  fault = each(Fault.all)
  false_grams = if fault is :heavy { 11 } else { 9 }
  left = 20 + if place is :left { false_grams } else { 10 }
  right = 20 + if place is :right { false_grams } else { 10 }
  expect (tilt_for(place, fault) is :left_down) == (left > right)
  expect (tilt_for(place, fault) is :right_down) == (left < right)
}

test "a culprit has to explain every result" {
  record = [
    Weighing { load: [:left, :right, :aside], tilt: :left_down },
    Weighing { load: [:left, :aside, :right], tilt: :level },
  ]
  expect Culprit { coin: 1, fault: :light }.explains(record)
  expect Culprit { coin: 0, fault: :heavy }.explains(record[..1])
  expect not Culprit { coin: 0, fault: :heavy }.explains(record)
  expect not Culprit { coin: 3, fault: :heavy }.explains(record)
}
