// The opponent, who never picks a false coin until it has to show one.
import ./balance { Culprit, Fault, Place, Tilt }
import ./suspects { Status }

// The result that leaves the most explanations, which is also the one that takes the most further
// weighings to resolve. `favorite` only breaks ties.
pub fn answer(statuses: [Status], load: [Place], favorite: Tilt) -> Tilt {
  require load.size == statuses.size
  claim every tilt: Tilt {
    suspects.count(suspects.after(statuses, load, tilt))
      <= suspects.count(suspects.after(statuses, load, result))
  }

  left = suspects.count(suspects.after(statuses, load, :left_down))
  right = suspects.count(suspects.after(statuses, load, :right_down))
  level = suspects.count(suspects.after(statuses, load, :level))
  most = max(max(left, right), level)
  if suspects.count(suspects.after(statuses, load, favorite)) == most { return favorite }
  if left == most { :left_down } else if right == most { :right_down } else { :level }
}

// An explanation other than the accused, with another coin if there is one.
pub fn rebuttal(statuses: [Status], accused: Culprit) -> Culprit? {
  require accused.coin < statuses.size

  for coin, status in statuses {
    if coin != accused.coin and status is not :genuine {
      return Culprit { coin, fault: if status.allows(:heavy) { :heavy } else { :light } }
    }
  }

  fault = accused.fault.opposite
  if statuses[accused.coin].allows(fault) { Culprit { coin: accused.coin, fault } } else { none }
}
