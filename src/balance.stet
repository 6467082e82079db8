// How an honest balance behaves. Coins are numbered from 0.

pub table Fault | opposite: Fault {
  heavy         | :light
  light         | :heavy
}

// Where a coin is during a weighing. A *load* is a list with the place of each coin.
pub type Place = left | right | aside

pub type Tilt = left_down | right_down | level

// One explanation of the results: this coin is the false one, and it has this fault.
pub data Culprit { coin: Size, fault: Fault }

pub data Weighing { load: List<Place>, tilt: Tilt }

// How pans with equal numbers of coins tilt, if the false coin is at `place`.
pub table tilt_for(place: Place, fault: Fault) -> Tilt {
  :left  | :heavy => :left_down
  :left  | :light => :right_down
  :right | :heavy => :right_down
  :right | :light => :left_down
  :aside | _      => :level
}

pub fn count_at(load: [Place], place: Place) -> Size {
  claim result == load.count_of(place)

  load.count(other => other == place)
}

// Whether this culprit would have given every result in the record.
pub fn Culprit.explains(self, record: [Weighing]) -> Bool {
  record.all(
    weighing => weighing.load.get(@coin) is some(place) and tilt_for(place, @fault) == weighing.tilt
  )
}

// Uneven pans would tip whatever the false coin is, and so tell nothing.
pub fn is_even(load: [Place]) -> Bool { count_at(load, :left) == count_at(load, :right) }

// What a pan holds, if a genuine coin is 10 grams and the false one is a gram off.
spec fn grams_on(load: [Place], pan: Place, culprit: Culprit) -> Int {
  last = load.size - 1
  if last < 0 { return 0 }
  grams = if last != culprit.coin { 10 } else if culprit.fault is :heavy { 11 } else { 9 }
  grams_on(load[..last], pan, culprit) + if load[last] == pan { grams } else { 0 }
}

proof fn only_the_false_coin_is_off(load: [Place], pan: Place, culprit: Culprit) {
  spec is_on_pan = culprit.coin < load.size and load[culprit.coin] == pan
  spec excess = if not is_on_pan { 0 } else if culprit.fault is :heavy { 1 } else { -1 }
  claim grams_on(load, pan, culprit) == 10 * load.count_of(pan) + excess

  if load.size > 0 {
    only_the_false_coin_is_off(load[..load.size - 1], pan, culprit)
  }
}

spec fn obeys_gravity(weighing: Weighing, culprit: Culprit) -> Bool {
  (left, right) =
    (grams_on(weighing.load, :left, culprit), grams_on(weighing.load, :right, culprit))
  (weighing.tilt is :left_down) == (left > right)
    and (weighing.tilt is :right_down) == (left < right)
}

// The other claims take `explains` as given. This one ties it to a real balance, on which the pan
// with more grams sinks.
pub proof fn explains_means_the_heavier_pan_sank(culprit: Culprit, record: [Weighing]) {
  require every weighing in record { culprit.coin < weighing.load.size and is_even(weighing.load) }
  claim culprit.explains(record) == every weighing in record { obeys_gravity(weighing, culprit) }

  prove every weighing in record {
    obeys_gravity(weighing, culprit)
      == (tilt_for(weighing.load[culprit.coin], culprit.fault) == weighing.tilt)
  } by {
    only_the_false_coin_is_off(weighing.load, :left, culprit)

    // The pans differ by that coin alone.
    only_the_false_coin_is_off(weighing.load, :right, culprit)
  }
}
