// The opponent, who never picks a false coin until it has to show one.
import ./balance { Culprit, Fault, Place, Tilt }
import ./suspects { Status, explanations, narrowed }

// No other result of this load leaves more explanations.
pub spec fn is_hardest(statuses: [Status], load: [Place], tilt: Tilt) -> Bool {
  every other: Tilt {
    explanations(narrowed(statuses, load, other)) <= explanations(narrowed(statuses, load, tilt))
  }
}

// The result that leaves the most explanations, which is also the one that takes the most further
// weighings to resolve. `favorite` only breaks ties.
pub fn answer(statuses: [Status], load: [Place], favorite: Tilt) -> Tilt {
  require load.size == statuses.size
  claim is_hardest(statuses, load, result)
  claim if is_hardest(statuses, load, favorite) { result == favorite }

  left = suspects.count(suspects.after(statuses, load, :left_down))
  right = suspects.count(suspects.after(statuses, load, :right_down))
  level = suspects.count(suspects.after(statuses, load, :level))
  most = max(max(left, right), level)
  if suspects.count(suspects.after(statuses, load, favorite)) == most { return favorite }
  if left == most { :left_down } else if right == most { :right_down } else { :level }
}

// How many of the equally likely draws give this result.
spec fn chances(statuses: [Status], load: [Place], tilt: Tilt) -> Int {
  Tilt.all.count(favorite => answer(statuses, load, favorite) == tilt)
}

pub proof fn ties_are_even(statuses: [Status], load: [Place], one: Tilt, other: Tilt) {
  require load.size == statuses.size
  require is_hardest(statuses, load, one), is_hardest(statuses, load, other)
  claim chances(statuses, load, one) == chances(statuses, load, other)
}

// An explanation other than the accused, with another coin if there is one.
pub fn rebuttal(statuses: [Status], accused: Culprit) -> Culprit? {
  require accused.coin < statuses.size
  claim if result is some(shown) {
    shown != accused and shown.coin < statuses.size and statuses[shown.coin].allows(shown.fault)
  }

  claim if result is none { not statuses[accused.coin].allows(accused.fault.opposite) }
  claim if result is none or result?.coin == accused.coin {
    every coin, status in statuses { coin == accused.coin or status is :genuine }
  }

  for coin, status in statuses {
    if coin != accused.coin and status is not :genuine {
      return Culprit { coin, fault: if status.allows(:heavy) { :heavy } else { :light } }
    }
  }

  fault = accused.fault.opposite
  if statuses[accused.coin].allows(fault) { Culprit { coin: accused.coin, fault } } else { none }
}
