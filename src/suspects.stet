// What the results so far say about each coin. A list of *suspects* has the status of each coin.
import ./balance { Culprit, Fault, Place, Tilt, Weighing, tilt_for }

// Fewer coins have no solution, and more need a fifth weighing.
pub type CoinCount = Int where 3 <= it <= 39

pub type Status = heavy_or_light | maybe_heavy | maybe_light | genuine

table status_of(may_be_heavy: Bool, may_be_light: Bool) -> Status {
  true  | true  => :heavy_or_light
  true  | false => :maybe_heavy
  false | true  => :maybe_light
  false | false => :genuine
}

pub fn Status.allows(self, fault: Fault) -> Bool {
  match fault {
    :heavy => self is :heavy_or_light | :maybe_heavy
    :light => self is :heavy_or_light | :maybe_light
  }
}

pub fn Status.fault_count(self) -> Int { Int(@allows(:heavy)) + Int(@allows(:light)) }

// The status of a coin that was at `place` when the scale showed `tilt`.
pub fn Status.after(self, place: Place, tilt: Tilt) -> Status {
  claim every fault: Fault {
    result.allows(fault) == (@allows(fault) and tilt_for(place, fault) == tilt)
  }

  status_of(
    @allows(:heavy) and tilt_for(place, :heavy) == tilt,
    @allows(:light) and tilt_for(place, :light) == tilt,
  )
}

pub fn at_start(coins: Size) -> List<Status> { List.filled(coins, Status.heavy_or_light) }

pub fn after(suspects: [Status], load: [Place], tilt: Tilt) -> List<Status> {
  require load.size == suspects.size
  claim result == narrowed(suspects, load, tilt)

  List.filled_by(suspects.size, coin => suspects[coin].after(load[coin], tilt))
}

// How many explanations are left. A coin that may be heavy or light counts twice.
pub fn count(suspects: [Status]) -> Int { suspects.sum(status => status.fault_count()) }

// The suspects that survive a whole record.
pub fn surviving(coins: CoinCount, record: [Weighing]) -> List<Status> {
  claim never panics
  claim result.size == coins
  claim every coin in 0..coins {
    every fault: Fault {
      result[coin].allows(fault) == Culprit { coin, fault }.explains(record)
    }
  }

  List.filled_by(
    coins,
    coin => status_of(
      Culprit { coin, fault: :heavy }.explains(record),
      Culprit { coin, fault: :light }.explains(record),
    ),
  )
}

pub fn coins_with(suspects: [Status], status: Status) -> Size {
  claim result == suspects.count_of(status)

  suspects.count(other => other == status)
}

// `after` and `count` as terms for claims.
pub spec fn narrowed(suspects: [Status], load: [Place], tilt: Tilt) -> [Status] {
  claim result.size == min(suspects.size, load.size)
  claim every coin in 0..result.size { result[coin] == suspects[coin].after(load[coin], tilt) }

  last = min(suspects.size, load.size) - 1
  if last < 0 { return [] }
  narrowed(suspects[..last], load[..last], tilt) + [suspects[last].after(load[last], tilt)]
}

pub spec fn explanations(suspects: [Status]) -> Int { suspects.sum(status => status.fault_count()) }

// Reading a longer record gives the same as narrowing by its last weighing.
pub proof fn one_more_weighing(coins: CoinCount, record: [Weighing], longer: [Weighing]) {
  require longer.size == record.size + 1, longer[..record.size] == record
  require longer[record.size].load.size == coins

  spec last = longer[record.size]
  claim surviving(coins, longer) == narrowed(surviving(coins, record), last.load, last.tilt)
}

pub proof fn is_explained(coins: CoinCount, record: [Weighing]) {
  claim (explanations(surviving(coins, record)) > 0)
    == any culprit: Culprit { culprit.coin < coins and culprit.explains(record) }
}

pub proof fn only_explanation(coins: CoinCount, record: [Weighing], culprit: Culprit) {
  require every other: Culprit {
    if other.coin < coins and other.explains(record) { other == culprit }
  }

  claim explanations(surviving(coins, record)) <= 1
}
