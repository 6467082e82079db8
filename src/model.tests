// A slow model of the game, written from the spec's words. It weighs coins in grams and searches
// every load, and it calls nothing of the program's.
import ./balance { Culprit, Place, Tilt, Weighing }

pub fn tilt_if(culprit: Culprit, load: [Place]) -> Tilt {
  var difference = 0
  for coin, place in load {
    grams = if coin != culprit.coin { 10 } else if culprit.fault is :heavy { 11 } else { 9 }
    if place is :left { difference += grams }
    if place is :right { difference -= grams }
  }

  if difference > 0 { :left_down } else if difference < 0 { :right_down } else { :level }
}

pub fn explanations(coins: Size, record: [Weighing]) -> List<Culprit> {
  var culprits = List<Culprit>()
  for coin in 0..coins {
    culprits.extend([Culprit { coin, fault: :heavy }, Culprit { coin, fault: :light }])
  }

  culprits.filter(culprit => record.all(step => tilt_if(culprit, step.load) == step.tilt))
}

// Every load that has the same number of coins on each pan, and at least one.
pub fn all_loads(coins: Size) -> List<List<Place>> {
  var loads: List<List<Place>> = [[]]
  for _ in 0..coins {
    loads = loads.flat_map(load => Place.all.map(place => load + [place]))
  }

  loads.filter(
    load => load.has(:left)
      and load.count(place => place is :left) == load.count(place => place is :right)
  )
}

pub fn can_win(culprits: [Culprit], loads: [List<Place>], weighings: Int) -> Bool {
  if culprits.size <= 1 { return true }
  weighings > 0 and loads.any(load => Tilt.all.all(tilt => {
    can_win(culprits.filter(culprit => tilt_if(culprit, load) == tilt), loads, weighings - 1)
  }))
}

// The results of this load that leave the most of these culprits.
pub fn hardest_results(culprits: [Culprit], load: [Place]) -> List<Tilt> {
  left = Tilt.all.map(tilt => culprits.count(culprit => tilt_if(culprit, load) == tilt))
  Tilt.all.filter(tilt => left[Int(tilt)] == left.max())
}
