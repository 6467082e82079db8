// Why `has_sure_win` is exact. No play can beat the limit of 3^k explanations (`upper_bound`, and
// `opening_bound` for the first weighing), and `best_load` reaches it (`limit_is_reached`).
part of strategy

// Each explanation survives exactly one of the three results.
proof fn results_share_explanations(statuses: [Status], load: [Place]) {
  require load.size == statuses.size
  claim explanations(statuses)
    == explanations(narrowed(statuses, load, :left_down))
      + explanations(narrowed(statuses, load, :right_down))
      + explanations(narrowed(statuses, load, :level))

  last = statuses.size - 1
  if last >= 0 { results_share_explanations(statuses[..last], load[..last]) }
}

// No way of playing tells more than 3^k explanations apart.
proof fn upper_bound(statuses: [Status], weighings: Int) {
  decreases weighings
  claim if can_force_win(statuses, weighings) { explanations(statuses) <= 3.power(weighings) }

  if weighings > 0 {
    prove every load: List<Place> {
      if is_fair(load, statuses.size)
          and can_force_win(narrowed(statuses, load, :left_down), weighings - 1)
          and can_force_win(narrowed(statuses, load, :right_down), weighings - 1)
          and can_force_win(narrowed(statuses, load, :level), weighings - 1) {
        explanations(statuses) <= 3.power(weighings)
      }
    } by {
      results_share_explanations(statuses, load)
      upper_bound(narrowed(statuses, load, :left_down), weighings - 1)
      upper_bound(narrowed(statuses, load, :right_down), weighings - 1)
      upper_bound(narrowed(statuses, load, :level), weighings - 1)
    }
  }
}

// How many coins of this status the load puts in this place.
spec fn placed(statuses: [Status], load: [Place], status: Status, place: Place) -> Int {
  claim result >= 0

  last = min(statuses.size, load.size) - 1
  if last < 0 { return 0 }
  placed(statuses[..last], load[..last], status, place)
    + Int(statuses[last] == status and load[last] == place)
}

spec fn anywhere(statuses: [Status], load: [Place], status: Status) -> Int {
  placed(statuses, load, status, :left)
    + placed(statuses, load, status, :right)
    + placed(statuses, load, status, :aside)
}

spec fn of_any_status(statuses: [Status], load: [Place], place: Place) -> Int {
  placed(statuses, load, :heavy_or_light, place)
    + placed(statuses, load, :maybe_heavy, place)
    + placed(statuses, load, :maybe_light, place)
    + placed(statuses, load, :genuine, place)
}

proof fn count_by_status(statuses: [Status]) {
  claim statuses.size
    == statuses.count_of(:heavy_or_light)
      + statuses.count_of(:maybe_heavy)
      + statuses.count_of(:maybe_light)
      + statuses.count_of(:genuine)
  claim explanations(statuses)
    == 2 * statuses.count_of(:heavy_or_light)
      + statuses.count_of(:maybe_heavy)
      + statuses.count_of(:maybe_light)

  if statuses.size > 0 { count_by_status(statuses[..statuses.size - 1]) }
}

proof fn tally_before(statuses: [Status], load: [Place]) {
  require load.size == statuses.size
  claim every status: Status {
    statuses.count_of(status) == anywhere(statuses, load, status)
  }

  claim every place: Place { load.count_of(place) == of_any_status(statuses, load, place) }

  last = statuses.size - 1
  if last >= 0 { tally_before(statuses[..last], load[..last]) }
}

proof fn tally_level(statuses: [Status], load: [Place], status: Status) {
  require load.size == statuses.size, status != :genuine
  claim narrowed(statuses, load, :level).count_of(status) == placed(statuses, load, status, :aside)

  last = statuses.size - 1
  if last >= 0 { tally_level(statuses[..last], load[..last], status) }
}

proof fn tally_tipped(statuses: [Status], load: [Place], tilt: Tilt, down: Place, up: Place) {
  require load.size == statuses.size
  require (tilt, down, up) is (:left_down, :left, :right) | (:right_down, :right, :left)
  claim narrowed(statuses, load, tilt).count_of(:heavy_or_light) == 0
  claim explanations(narrowed(statuses, load, tilt))
    == placed(statuses, load, :heavy_or_light, down)
      + placed(statuses, load, :heavy_or_light, up)
      + placed(statuses, load, :maybe_heavy, down)
      + placed(statuses, load, :maybe_light, up)

  last = statuses.size - 1
  if last >= 0 { tally_tipped(statuses[..last], load[..last], tilt, down, up) }
}

// Everything about a weighing's results, in terms of `placed`.
proof fn tally(statuses: [Status], load: [Place]) {
  require load.size == statuses.size

  spec unknown =
    placed(statuses, load, :heavy_or_light, :left) + placed(statuses, load, :heavy_or_light, :right)
  claim explanations(narrowed(statuses, load, :left_down))
    == unknown
      + placed(statuses, load, :maybe_heavy, :left)
      + placed(statuses, load, :maybe_light, :right)
  claim explanations(narrowed(statuses, load, :right_down))
    == unknown
      + placed(statuses, load, :maybe_heavy, :right)
      + placed(statuses, load, :maybe_light, :left)
  claim explanations(narrowed(statuses, load, :level))
    == 2 * placed(statuses, load, :heavy_or_light, :aside)
      + placed(statuses, load, :maybe_heavy, :aside)
      + placed(statuses, load, :maybe_light, :aside)
  claim every status: Status {
    statuses.count_of(status) == anywhere(statuses, load, status)
  }

  claim every place: Place { load.count_of(place) == of_any_status(statuses, load, place) }

  tally_before(statuses, load)
  tally_tipped(statuses, load, :left_down, :left, :right)
  tally_tipped(statuses, load, :right_down, :right, :left)
  tally_level(statuses, load, :heavy_or_light)
  count_by_status(narrowed(statuses, load, :level))
}

// The load has each share of the plan, or as much of it as there are coins for.
spec fn follows(statuses: [Status], load: [Place], plan: Plan) -> Bool {
  every status: Status {
    share = plan.share(status)
    coins = statuses.count_of(status)
    if share.left >= 0 and share.right >= 0 {
      placed(statuses, load, status, :left) == min(coins, share.left)
        and placed(statuses, load, status, :right) == min(max(coins - share.left, 0), share.right)
    }
  }
}

spec fn is_opening(statuses: [Status]) -> Bool {
  statuses.count_of(:heavy_or_light) == statuses.size
}

// A third of the explanations, rounded up. At the opening, it's rounded up to an even number.
spec fn fair_share(statuses: [Status]) -> Int {
  if is_opening(statuses) {
    2 * ((statuses.size + 2) / 3)
  } else {
    (explanations(statuses) + 2) / 3
  }
}

spec fn splits_evenly(statuses: [Status], load: [Place]) -> Bool {
  explanations(narrowed(statuses, load, :left_down)) <= fair_share(statuses)
    and explanations(narrowed(statuses, load, :right_down)) <= fair_share(statuses)
    and explanations(narrowed(statuses, load, :level)) <= fair_share(statuses)
}

spec fn has_coins_for(share: Share, coins: Int) -> Bool {
  share.left >= 0 and share.right >= 0 and share.left + share.right <= coins
}

// There are enough coins for the plan, its pans are even, and no result gets more than its share.
spec fn is_good_plan(statuses: [Status], plan: Plan) -> Bool {
  (unknown, heavy, light) = (plan.heavy_or_light, plan.maybe_heavy, plan.maybe_light)
  left_down = unknown.left + unknown.right + heavy.left + light.right
  right_down = unknown.left + unknown.right + heavy.right + light.left
  has_coins_for(unknown, statuses.count_of(:heavy_or_light))
    and has_coins_for(heavy, statuses.count_of(:maybe_heavy))
    and has_coins_for(light, statuses.count_of(:maybe_light))
    and has_coins_for(plan.genuine, statuses.count_of(:genuine))
    and unknown.left + heavy.left + light.left + plan.genuine.left
      == unknown.right + heavy.right + light.right + plan.genuine.right
    and left_down <= fair_share(statuses)
    and right_down <= fair_share(statuses)
    and explanations(statuses) - left_down - right_down <= fair_share(statuses)
}

proof fn good_plan_splits_evenly(statuses: [Status], load: [Place], plan: Plan) {
  require load.size == statuses.size, follows(statuses, load, plan), is_good_plan(statuses, plan)
  claim is_fair(load, statuses.size) and splits_evenly(statuses, load)

  tally(statuses, load)
  count_by_status(statuses)
  prove every status: Status {
    placed(statuses, load, status, :left) == plan.share(status).left
      and placed(statuses, load, status, :right) == plan.share(status).right
  }
}

spec fn is_within_limit(statuses: [Status], weighings: Int) -> Bool {
  explanations(statuses) + (if is_opening(statuses) { 3 } else { 0 }) <= 3.power(weighings)
}

proof fn power_is_odd(n: Int) { claim 3.power(n) % 2 == 1 }

pub proof fn stays_reachable(statuses: [Status], load: [Place], tilt: Tilt) {
  require load.size == statuses.size, is_reachable(statuses)
  claim is_reachable(narrowed(statuses, load, tilt))

  tally_before(statuses, load)
  tally_tipped(statuses, load, :left_down, :left, :right)
  tally_tipped(statuses, load, :right_down, :right, :left)
  tally_level(statuses, load, :heavy_or_light)
  tally_level(statuses, load, :maybe_heavy)
  tally_level(statuses, load, :maybe_light)
}

proof fn best_load_stays_within_limit(
  statuses: [Status],
  load: [Place],
  tilt: Tilt,
  weighings: Int,
) {
  require load.size == statuses.size, is_reachable(statuses), splits_evenly(statuses, load)
  require weighings > 0, is_within_limit(statuses, weighings)
  claim is_within_limit(narrowed(statuses, load, tilt), weighings - 1)

  count_by_status(statuses)
  count_by_status(narrowed(statuses, load, tilt))
}

proof fn limit_is_reached(statuses: [Status], weighings: Int) {
  require is_reachable(statuses),
    is_within_limit(statuses, weighings),
    statuses.size <= max_list_size
  decreases weighings
  claim can_force_win(statuses, weighings)

  if weighings > 0 {
    load = best_load(statuses)

    // Every result leaves a position that's within the next smaller limit.
    prove every tilt: Tilt { can_force_win(narrowed(statuses, load, tilt), weighings - 1) } by {
      stays_reachable(statuses, load, tilt)
      best_load_stays_within_limit(statuses, load, tilt, weighings)
      limit_is_reached(narrowed(statuses, load, tilt), weighings - 1)
    }
  }
}

// A tilt leaves an even number of the opening's explanations, and so does a level result. Powers of
// three are odd, so each of the three results wastes one.
proof fn opening_bound(statuses: [Status], weighings: Int) {
  require is_opening(statuses), statuses.size >= 3
  claim if can_force_win(statuses, weighings) { explanations(statuses) + 3 <= 3.power(weighings) }

  count_by_status(statuses)
  power_is_odd(weighings - 1)
  if weighings > 0 {
    prove every load: List<Place> {
      if is_fair(load, statuses.size)
          and can_force_win(narrowed(statuses, load, :left_down), weighings - 1)
          and can_force_win(narrowed(statuses, load, :right_down), weighings - 1)
          and can_force_win(narrowed(statuses, load, :level), weighings - 1) {
        explanations(statuses) + 3 <= 3.power(weighings)
      }
    } by {
      tally(statuses, load)
      upper_bound(narrowed(statuses, load, :left_down), weighings - 1)
      upper_bound(narrowed(statuses, load, :level), weighings - 1)  // The same limit holds here.
    }
  }
}

proof fn limit_is_exact(statuses: [Status], weighings: Int) {
  require statuses.size <= max_list_size
  claim if is_reachable(statuses) {
    can_force_win(statuses, weighings) == is_within_limit(statuses, weighings)
  }

  upper_bound(statuses, weighings)
  if is_reachable(statuses) {
    if is_opening(statuses) { opening_bound(statuses, weighings) }
    if is_within_limit(statuses, weighings) { limit_is_reached(statuses, weighings) }
  }
}

pub proof fn opening_limit(statuses: [Status], weighings: Int) {
  require every status in statuses { status == :heavy_or_light }
  require 3 <= statuses.size <= max_list_size
  claim is_reachable(statuses)
  claim can_force_win(statuses, weighings) == (2 * statuses.size + 3 <= 3.power(weighings))

  limit_is_exact(statuses, weighings)
}

// If the player can still win after the result that leaves the most, they can after any result.
pub proof fn largest_result_is_hardest(
  statuses: [Status],
  load: [Place],
  largest: Tilt,
  weighings: Int,
) {
  require is_reachable(statuses), load.size == statuses.size <= max_list_size
  require every tilt: Tilt {
    explanations(narrowed(statuses, load, tilt)) <= explanations(narrowed(statuses, load, largest))
  }

  claim if explanations(statuses) > 0 { explanations(narrowed(statuses, load, largest)) > 0 }
  claim if can_force_win(narrowed(statuses, load, largest), weighings) {
    every tilt: Tilt { can_force_win(narrowed(statuses, load, tilt), weighings) }
  }

  results_share_explanations(statuses, load)
  prove every tilt: Tilt {
    if can_force_win(narrowed(statuses, load, largest), weighings) {
      can_force_win(narrowed(statuses, load, tilt), weighings)
    }
  } by {
    stays_reachable(statuses, load, tilt)
    stays_reachable(statuses, load, largest)
    limit_is_exact(narrowed(statuses, load, tilt), weighings)
    limit_is_exact(narrowed(statuses, load, largest), weighings)
    count_by_status(statuses)
    count_by_status(narrowed(statuses, load, tilt))
  }
}

// A win that's sure after the hardest result was sure before the weighing. If it isn't, there was
// more than one explanation to begin with.
pub proof fn hardest_result_decides(statuses: [Status], load: [Place], tilt: Tilt, weighings: Int) {
  require is_reachable(statuses), is_fair(load, statuses.size), statuses.size <= max_list_size
  require opponent.is_hardest(statuses, load, tilt), weighings > 0

  spec after = narrowed(statuses, load, tilt)
  claim if can_force_win(after, weighings - 1) { can_force_win(statuses, weighings) }
  claim if not can_force_win(after, weighings - 1) { explanations(statuses) > 1 }

  largest_result_is_hardest(statuses, load, tilt, weighings - 1)
  results_share_explanations(statuses, load)
}
