// This chose the seeds in site/src/dreams/year.stet, and prints that table's rows. It ran once, for
// about five minutes. It times the flame's search, so another run would choose other dreams, and
// readers' saves would then be for the wrong ones. It's here to start from if more are wanted.
import parallel
import /site/src/dreams/dice { Dice }
import /site/src/dreams/layout { Layout, Mirrors, draw_layout }
import /site/src/dreams/standards {
  connections, flaw_for_one, flaw_in, least_wax, outline, shortcut_in,
}
import /site/src/dreams/year { Seeds, dream_count, grow }
import /site/src/nights/nights { chapters }
import /site/src/rules/palace { Palace, gate_room }

const most_wax = 42
const tries_for_a_plan = 300

data Plan { seed: u32, layout: Layout, palace: Palace }

fn palace_of(mirrors: Mirrors, seeds: Seeds) -> Palace? { try grow("", mirrors, seeds)?.palace }

// Three mirrors seldom fit in fifteen rooms, so that takes many more seeds.
fn find_plans(mirrors: Mirrors) -> List<Plan> {
  per_part = [100, 5_000, 5_000_000][mirrors - 1]
  parts = parallel.map(List.filled_by(200, part => part * per_part), first => {
    var found = List<(u32, Layout)>()
    for seed in first..first + per_part {
      var dice = Dice(u32(seed))
      if draw_layout(mirrors, edit dice) is some(layout) { found.push((u32(seed), layout)) }
    }

    found
  })

  var plans = List<Plan>(), seen = Set<(List<(Int, Int, Int)>, List<u64>)>()
  for part in parts {
    for (plan, layout) in part {
      for puzzle in 0..50 {
        palace = palace_of(mirrors, Seeds { plan, puzzle: plan +% u32(puzzle), least_wax: 0 })
          else continue
        if seen.add((outline(palace), connections(palace))) {
          plans.push(Plan { seed: plan, layout, palace })
        }

        break
      }
    }
  }

  plans
}

// Plans that connect alike, but for which stairs are hidden, wait until the others have had a turn.
fn most_different_first(plans: [Plan]) -> List<Plan> {
  var counts = Map<List<u64>, Int>()
  ranked = plans.map(plan => {
    edit count = counts.get_or_insert(connections(plan.palace, sees_hidden_stairs: false), 0)
    count += 1
    (count, plan)
  })

  ranked.sorted_by(((rank, _)) => rank).map(((_, plan)) => plan)
}

// No room is too crowded for a laptop's window, and no dead end is empty.
fn is_tidy(layout: Layout, palace: Palace) -> Bool {
  for at, place in palace.places {
    deeds = palace.deeds.count(deed => deed.room == place.room)
    if deeds > 3 { return false }
    if deeds == 0 and place.room != gate_room and layout.is_dead_end(layout.cells[at]) {
      return false
    }
  }

  true
}

// A few good dreams on this plan, of which some may be too slow for the flame.
fn try_plan(mirrors: Mirrors, plan: Plan) -> List<Seeds> {
  var good = List<Seeds>(), dice = Dice(plan.seed)
  for _ in 0..tries_for_a_plan {
    draft = Seeds { plan: plan.seed, puzzle: u32(dice.below(100_000)), least_wax: most_wax - 8 }
    palace = palace_of(mirrors, draft) else continue
    if not is_tidy(plan.layout, palace) or flaw_for_one(palace) is not none { continue }
    if shortcut_in(palace) is not none { continue }
    seeds = Seeds { ..draft, least_wax: Size(least_wax(palace) else continue) }
    if flaw_in(grow("", mirrors, seeds) else continue) is none { good.push(seeds) }
    if good.size == 2 { break }
  }

  good
}

fn time_to_solve(palace: Palace) -> Duration {
  start = Clock.monotonic()
  if least_wax(palace) is none { panic("a dream that was solved has no way out") }
  Clock.monotonic() - start
}

fn choose(mirrors: Mirrors, wanted: Int) -> List<Seeds> {
  patience = time_to_solve(chapters[4].palace) * 2 / 3
  var waiting = most_different_first(find_plans(mirrors)), chosen = List<Seeds>()
  var outlines = Set<List<(Int, Int, Int)>>(), connected = Set<List<u64>>()
  while chosen.size < wanted {
    waiting.retain(plan => {
      not outlines.has(outline(plan.palace)) and not connected.has(connections(plan.palace))
    })

    Log.line("{mirrors} mirrors: {chosen.size} chosen, {waiting.size} plans left")
    if waiting.is_empty() { panic("there are too few plans") }
    batch = waiting.first_items(16).list()
    waiting.remove_range(0, batch.size)
    for good in parallel.map(batch, plan => try_plan(mirrors, plan)) {
      for seeds in good {
        palace = palace_of(mirrors, seeds) else continue
        if outlines.has(outline(palace)) or connected.has(connections(palace)) { continue }
        if time_to_solve(palace) > patience { continue }
        outlines.add(outline(palace))
        connected.add(connections(palace))
        chosen.push(seeds)
      }
    }
  }

  // The year begins with the shortest of each kind.
  chosen.truncate(wanted)
  least = chosen.map(seeds => seeds.least_wax).min()
  chosen.swap(0, chosen.find_where(seeds => seeds.least_wax == least) else 0)
  chosen
}

fn main() {
  kinds = [choose(1, 122), choose(2, 122), choose(3, 121)]
  for at in 0..dream_count {
    seeds = kinds[at % 3][at / 3]
    Console.print("({seeds.plan}, {seeds.puzzle}, {seeds.least_wax}),")
  }
}
