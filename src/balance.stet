// How an honest balance behaves. Coins are numbered from 0.

pub table Fault | opposite: Fault {
  heavy         | :light
  light         | :heavy
}

// Where a coin is during a weighing. A *load* is a list with the place of each coin.
pub type Place = left | right | aside

pub type Tilt = left_down | right_down | level

// One explanation of the results: this coin is the false one, and it has this fault.
pub data Culprit { coin: Size, fault: Fault }

pub data Weighing { load: List<Place>, tilt: Tilt }

// How pans with equal numbers of coins tilt, if the false coin is at `place`.
pub table tilt_for(place: Place, fault: Fault) -> Tilt {
  :left  | :heavy => :left_down
  :left  | :light => :right_down
  :right | :heavy => :right_down
  :right | :light => :left_down
  :aside | _      => :level
}

pub fn count_at(load: [Place], place: Place) -> Size {
  claim result == load.count_of(place)

  load.count(other => other == place)
}

// Whether this culprit would have given every result in the record.
pub fn Culprit.explains(self, record: [Weighing]) -> Bool {
  record.all(
    weighing => weighing.load.get(@coin) is some(place) and tilt_for(place, @fault) == weighing.tilt
  )
}

// Uneven pans would tip whatever the false coin is, and so tell nothing.
pub fn is_even(load: [Place]) -> Bool { count_at(load, :left) == count_at(load, :right) }
