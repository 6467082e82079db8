// Perfect play: whether a win is certain, and a weighing that keeps it so.
//
// A weighing has three results, so k of them can tell at most 3^k explanations apart. `best_load`
// reaches that limit by sharing the explanations among the results as evenly as it can.
import ./balance { Place, Tilt }
import ./opponent
import ./suspects { Status, coins_with, explanations, narrowed }

part strategy_proof

// What a sure win means: one explanation is left, or some fair load leads to a sure win whichever
// way the scale tips. A result that nothing explains leaves none, and so is no obstacle.
pub spec fn can_force_win(statuses: [Status], weighings: Int) -> Bool {
  decreases weighings

  if explanations(statuses) <= 1 { return true }
  weighings > 0 and any load: List<Place> {
    is_fair(load, statuses.size)
      and can_force_win(narrowed(statuses, load, :left_down), weighings - 1)
      and can_force_win(narrowed(statuses, load, :right_down), weighings - 1)
      and can_force_win(narrowed(statuses, load, :level), weighings - 1)
  }
}

pub spec fn is_fair(load: [Place], coins: Int) -> Bool {
  load.size == coins and load.count_of(:left) == load.count_of(:right)
}

// What holds of every position in a game: there are at least three coins, and once the scale has
// tipped, none of them can be both heavy and light.
pub spec fn is_reachable(statuses: [Status]) -> Bool {
  statuses.size >= 3
    and (statuses.count_of(:heavy_or_light) == 0
      or statuses.count_of(:maybe_heavy) + statuses.count_of(:maybe_light) == 0)
}

// The most items that a List has room for. `best_load` makes a List with a place for each coin, so
// the lemmas that rely on it need this limit. No game comes near it.
const max_list_size = 1 << 48

pub type WeighingCount = Int where 0 <= it <= 4

// Whether the player can name the culprit with this many more weighings, whatever the scale shows.
pub fn has_sure_win(statuses: [Status], weighings: WeighingCount) -> Bool {
  claim if is_reachable(statuses) { result == can_force_win(statuses, weighings) }

  proof limit_is_exact(statuses, weighings)

  // Until some coin is known to be genuine, an odd number of coins can't be weighed, which wastes a
  // little of the first weighing.
  waste = if coins_with(statuses, :heavy_or_light) == statuses.size { 3 } else { 0 }
  suspects.count(statuses) + waste <= 3.pow(weighings)
}

// How many coins of one status go on each pan.
data Share { left: Int = 0, right: Int = 0 }

data Plan {
  heavy_or_light: Share = Share {},
  maybe_heavy: Share = Share {},
  maybe_light: Share = Share {},
  genuine: Share = Share {},
}

fn Plan.share(self, status: Status) -> Share {
  match status {
    :heavy_or_light => @heavy_or_light
    :maybe_heavy => @maybe_heavy
    :maybe_light => @maybe_light
    :genuine => @genuine
  }
}

fn on_each_pan(coins: Int) -> Share { Share { left: coins, right: coins } }

// Before the scale has ever tipped, weigh two thirds of the suspected coins. A genuine coin can
// make up an odd number.
fn plan_before_tilt(unknown: Size, genuine: Size) -> Plan {
  if genuine == 0 {
    return Plan { heavy_or_light: on_each_pan((unknown + 2) / 3) }
  }

  weighed = (2 * unknown + 2) / 3
  Plan {
    heavy_or_light: Share { left: weighed - weighed / 2, right: weighed / 2 },
    genuine: Share { right: weighed % 2 },
  }
}

// After it has tipped, put a third of the suspected coins on each pan, each opposite one of its own
// kind. Either pan's sinking then leaves one coin of each pair.
fn plan_after_tilt(heavy: Size, light: Size) -> Plan {
  if heavy == 1 and light == 1 {
    return Plan { maybe_heavy: Share { left: 1 }, genuine: Share { right: 1 } }
  }

  pairs = (heavy + light + 1) / 3
  heavy_pairs = min(pairs, heavy / 2)
  Plan { maybe_heavy: on_each_pan(heavy_pairs), maybe_light: on_each_pan(pairs - heavy_pairs) }
}

fn plan_for(statuses: [Status]) -> Plan {
  claim if is_reachable(statuses) { is_good_plan(statuses, result) }

  proof count_by_status(statuses)
  unknown = coins_with(statuses, :heavy_or_light)
  if unknown > 0 {
    return plan_before_tilt(unknown, coins_with(statuses, :genuine))
  }

  plan_after_tilt(coins_with(statuses, :maybe_heavy), coins_with(statuses, :maybe_light))
}

// The first coins of each status go on the left, and the next on the right.
fn deal(statuses: [Status], plan: Plan) -> List<Place> {
  claim result.size == statuses.size and follows(statuses, result, plan)

  var load = List<Place>()
  for coin, status in statuses {
    invariant load.size == coin and follows(statuses[..coin], load, plan)

    share = plan.share(status)
    rank = coins_with(statuses[..coin], status)
    load.push(
      if rank < share.left {
        :left
      } else if rank < share.left + share.right {
        :right
      } else {
        :aside
      }
    )
  }

  load
}

// A load that keeps a sure win, if there is one. It's empty if only one explanation is left.
pub fn best_load(statuses: [Status]) -> List<Place> {
  claim never panics
  claim result.size == statuses.size
  claim if is_reachable(statuses) {
    is_fair(result, statuses.size) and splits_evenly(statuses, result)
  }

  plan = plan_for(statuses)
  load = deal(statuses, plan)
  prove if is_reachable(statuses) {
    is_fair(load, statuses.size) and splits_evenly(statuses, load)
  } by {
    good_plan_splits_evenly(statuses, load, plan)
  }

  load
}

// Good advice: the scale would accept this load, and every result of it leaves a sure win.
pub spec fn keeps_sure_win(statuses: [Status], load: [Place], weighings: Int) -> Bool {
  weighings > 0
    and is_fair(load, statuses.size)
    and load.has(:left)
    and every tilt: Tilt { can_force_win(narrowed(statuses, load, tilt), weighings - 1) }
}

pub proof fn best_load_keeps_a_sure_win(statuses: [Status], weighings: Int) {
  require is_reachable(statuses), statuses.size <= max_list_size
  require weighings > 0, can_force_win(statuses, weighings)
  claim every tilt: Tilt {
    can_force_win(narrowed(statuses, best_load(statuses), tilt), weighings - 1)
  }

  claim if explanations(statuses) > 1 { keeps_sure_win(statuses, best_load(statuses), weighings) }

  load = best_load(statuses)
  limit_is_exact(statuses, weighings)

  // Empty pans would leave every explanation to a level result, which isn't an even split.
  tally(statuses, load)
  count_by_status(statuses)
  prove if explanations(statuses) > 1 { load.count_of(:left) > 0 }
  prove every tilt: Tilt { can_force_win(narrowed(statuses, load, tilt), weighings - 1) } by {
    stays_reachable(statuses, load, tilt)
    best_load_stays_within_limit(statuses, load, tilt, weighings)
  }
}
