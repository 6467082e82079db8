// The opponent, who never picks a false coin until it has to show one.
import ./balance { Culprit, Fault, Place, Tilt }
import ./suspects { Status, explanations, narrowed }

// A roll of a die, which breaks ties. Six faces can be shared evenly among two results or three.
pub const faces = 6
pub type Roll = Int where 0 <= it < faces

// No other result of this load leaves more explanations.
pub spec fn is_hardest(statuses: [Status], load: [Place], tilt: Tilt) -> Bool {
  every other: Tilt {
    explanations(narrowed(statuses, load, other)) <= explanations(narrowed(statuses, load, tilt))
  }
}

// The results that leave the most explanations, which are also those that take the most further
// weighings to resolve.
fn hardest_results(statuses: [Status], load: [Place]) -> List<Tilt> {
  require load.size == statuses.size
  claim 1 <= result.size <= 3
  claim every tilt: Tilt {
    result.count_of(tilt) == Int(is_hardest(statuses, load, tilt))
  }

  left = suspects.count(suspects.after(statuses, load, :left_down))
  right = suspects.count(suspects.after(statuses, load, :right_down))
  level = suspects.count(suspects.after(statuses, load, :level))
  most = max(max(left, right), level)
  prove is_hardest(statuses, load, :left_down) == (left == most)
  prove is_hardest(statuses, load, :right_down) == (right == most)
  prove is_hardest(statuses, load, :level) == (level == most)
  var hardest = List<Tilt>()
  if left == most { hardest.push(:left_down) }
  if right == most { hardest.push(:right_down) }
  if level == most { hardest.push(:level) }
  hardest
}

// One of the hardest results. `roll` only breaks ties.
pub fn answer(statuses: [Status], load: [Place], roll: Roll) -> Tilt {
  require load.size == statuses.size
  claim is_hardest(statuses, load, result)

  hardest = hardest_results(statuses, load)
  hardest[roll % hardest.size]
}

// The order in which practice goes round the results.
table following(tilt: Tilt) -> Tilt {
  :left_down  => :level
  :level      => :right_down
  :right_down => :left_down
}

// The next of the hardest results after `given`. It's none if there's no other.
pub fn other_answer(statuses: [Status], load: [Place], given: Tilt) -> Tilt? {
  require load.size == statuses.size
  claim match result {
    some(tilt) => tilt != given and is_hardest(statuses, load, tilt)
    none => every tilt: Tilt { tilt == given or not is_hardest(statuses, load, tilt) }
  }

  hardest = hardest_results(statuses, load)
  [following(given), following(following(given))].first_where(tilt => hardest.has(tilt))
}

// How many of the die's faces give this result.
spec fn chances(statuses: [Status], load: [Place], tilt: Tilt) -> Int {
  range_list(0, faces).count(roll => answer(statuses, load, roll) == tilt)
}

proof fn faces_are_shared(results: [Tilt], tilt: Tilt) {
  require 1 <= results.size <= 3, results.count_of(tilt) == 1
  claim range_list(0, faces).count(roll => results[roll % results.size] == tilt)
      == faces / results.size by {
    cases results.size
  }
}

pub proof fn ties_are_even(statuses: [Status], load: [Place], one: Tilt, other: Tilt) {
  require load.size == statuses.size
  require is_hardest(statuses, load, one), is_hardest(statuses, load, other)
  claim chances(statuses, load, one) == chances(statuses, load, other)

  // So any hardest result, which is all that practice can give, can come up in a real game.
  claim chances(statuses, load, one) > 0

  faces_are_shared(hardest_results(statuses, load), one)
  faces_are_shared(hardest_results(statuses, load), other)
}

// An explanation other than the accused, with another coin if there is one.
pub fn rebuttal(statuses: [Status], accused: Culprit) -> Culprit? {
  require accused.coin < statuses.size
  claim if result is some(shown) {
    shown != accused and shown.coin < statuses.size and statuses[shown.coin].allows(shown.fault)
  }

  claim if result is none { not statuses[accused.coin].allows(accused.fault.opposite) }
  claim if result is none or result?.coin == accused.coin {
    every coin, status in statuses { coin == accused.coin or status is :genuine }
  }

  for coin, status in statuses {
    if coin != accused.coin and status is not :genuine {
      return Culprit { coin, fault: if status.allows(:heavy) { :heavy } else { :light } }
    }
  }

  fault = accused.fault.opposite
  if statuses[accused.coin].allows(fault) { Culprit { coin: accused.coin, fault } } else { none }
}
