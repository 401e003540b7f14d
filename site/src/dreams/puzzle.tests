import ./layout { Mirrors, first_layout }

pub fn first_puzzle(mirrors: Mirrors, seed: u32) -> Puzzle {
  var dice = Dice(seed)
  loop {
    layout = first_layout(mirrors, u32(dice.below(1_000_000)))
    for _ in 0..20 {
      if draw_puzzle(layout, edit dice) is some(puzzle) { return puzzle }
    }
  }
}

test "each cell has its own room, with the right host and memory" (mirrors: Mirrors, seed: u32) {
  puzzle = first_puzzle(mirrors, seed)
  expect Set.of(puzzle.layout.cells.map(cell => puzzle.rooms[cell])).size
    == puzzle.layout.cells.size
  for deal in puzzle.deals {
    expect deal.bargain.host is none or deal.bargain.host == puzzle.rooms[deal.at]
  }

  for find in puzzle.finds {
    expect keepsakes.has(find.discovery)
      or setting_of(puzzle.rooms[find.at]).discovery == find.discovery
  }

  expect Set.of(puzzle.finds.map(find => find.discovery.memory)).size == puzzle.finds.size
  expect 2 <= puzzle.finds.size <= 5
}

test "whatever a door or a memory asks for can be had" (mirrors: Mirrors, seed: u32) {
  puzzle = first_puzzle(mirrors, seed)
  offered = puzzle.deals.map(deal => deal.bargain.tie)
  asked = puzzle.locks.values() + puzzle.finds.flat_map(find => find.needs)
  expect asked.all(tie => offered.has(tie))
  expect puzzle.layout.links.all(link => link.way != :locked or puzzle.locks.has(link))
}
