pub fn first_layout(mirrors: Mirrors, seed: u32) -> Layout {
  var dice = Dice(seed)
  loop {
    if draw_layout(mirrors, edit dice) is some(layout) { return layout }
  }
}

// The cells that can be walked to, through any door in either direction.
fn joined_to(layout: Layout, start: Cell) -> Set<Cell> {
  var found = Set.of([start])
  for _ in layout.cells {
    for link in layout.links {
      if found.has(link.inner) or found.has(link.outer) { found.extend([link.inner, link.outer]) }
    }
  }

  found
}

test "a plan's doors join neighbors, and no cell is used twice" (mirrors: Mirrors, seed: u32) {
  layout = first_layout(mirrors, seed)
  expect layout.mirrors.size == mirrors and layout.branches.size == mirrors + 1
  expect Set.of(layout.cells).size == layout.cells.size
  for link in layout.links {
    expect layout.cells.has(link.outer) and layout.cells.has(link.inner)
    expect link.outer.neighbors().has(link.inner)
  }
}

test "every wing leads to the gate, and none back to a mirror" (mirrors: Mirrors, seed: u32) {
  layout = first_layout(mirrors, seed)
  around_the_gate = joined_to(layout, layout.commons[0])
  expect layout.branches.all(branch => branch.wing.all(cell => around_the_gate.has(cell)))
  for mirror in layout.mirrors {
    expect not around_the_gate.has(mirror)
    expect layout.mirrors.count(other => joined_to(layout, mirror).has(other)) == 1
  }
}
