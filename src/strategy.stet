// Perfect play: whether a win is certain, and a weighing that keeps it so.
//
// A weighing has three results, so k of them can tell at most 3^k explanations apart. `best_load`
// reaches that limit by sharing the explanations among the results as evenly as it can.
import ./balance { Place }
import ./suspects { Status, coins_with }

pub type WeighingCount = Int where 0 <= it <= 4

// Whether the player can name the culprit with this many more weighings, whatever the scale shows.
pub fn has_sure_win(statuses: [Status], weighings: WeighingCount) -> Bool {
  // Until some coin is known to be genuine, an odd number of coins can't be weighed, which wastes a
  // little of the first weighing.
  waste = if coins_with(statuses, :heavy_or_light) == statuses.size { 3 } else { 0 }
  suspects.count(statuses) + waste <= 3.pow(weighings)
}

// How many coins of one status go on each pan.
data Share { left: Int = 0, right: Int = 0 }

data Plan {
  heavy_or_light: Share = Share {},
  maybe_heavy: Share = Share {},
  maybe_light: Share = Share {},
  genuine: Share = Share {},
}

fn Plan.share(self, status: Status) -> Share {
  match status {
    :heavy_or_light => @heavy_or_light
    :maybe_heavy => @maybe_heavy
    :maybe_light => @maybe_light
    :genuine => @genuine
  }
}

fn on_each_pan(coins: Int) -> Share { Share { left: coins, right: coins } }

// Before the scale has ever tipped, weigh two thirds of the suspected coins. A genuine coin can
// make up an odd number.
fn plan_before_tilt(unknown: Size, genuine: Size) -> Plan {
  if genuine == 0 {
    return Plan { heavy_or_light: on_each_pan((unknown + 2) / 3) }
  }

  weighed = (2 * unknown + 2) / 3
  Plan {
    heavy_or_light: Share { left: weighed - weighed / 2, right: weighed / 2 },
    genuine: Share { right: weighed % 2 },
  }
}

// After it has tipped, put a third of the suspected coins on each pan, each opposite one of its own
// kind. Either pan's sinking then leaves one coin of each pair.
fn plan_after_tilt(heavy: Size, light: Size) -> Plan {
  if heavy == 1 and light == 1 {
    return Plan { maybe_heavy: Share { left: 1 }, genuine: Share { right: 1 } }
  }

  pairs = (heavy + light + 1) / 3
  heavy_pairs = min(pairs, heavy / 2)
  Plan { maybe_heavy: on_each_pan(heavy_pairs), maybe_light: on_each_pan(pairs - heavy_pairs) }
}

fn plan_for(statuses: [Status]) -> Plan {
  unknown = coins_with(statuses, :heavy_or_light)
  if unknown > 0 {
    return plan_before_tilt(unknown, coins_with(statuses, :genuine))
  }

  plan_after_tilt(coins_with(statuses, :maybe_heavy), coins_with(statuses, :maybe_light))
}

// The first coins of each status go on the left, and the next on the right.
fn deal(statuses: [Status], plan: Plan) -> List<Place> {
  var load = List<Place>()
  for coin, status in statuses {
    share = plan.share(status)
    rank = coins_with(statuses[..coin], status)
    load.push(
      if rank < share.left {
        :left
      } else if rank < share.left + share.right {
        :right
      } else {
        :aside
      }
    )
  }

  load
}

// A load that keeps a sure win, if there is one. It's empty if only one explanation is left.
pub fn best_load(statuses: [Status]) -> List<Place> { deal(statuses, plan_for(statuses)) }
