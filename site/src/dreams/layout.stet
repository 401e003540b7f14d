// Draws a dream's plan of doors, stairs and mirrors, before its rooms have names.
//
// Each side of a mirror leads either along a passage to another mirror, or into a wing. A wing's
// ways out lead toward the common rooms, where the selves meet and the gate is. No door leads back
// to a passage, so each mirror is passed just once, and three of them make at most four selves.
import ./dice { Dice }

pub data Cell { column: Int, floor: Int }

// A wing is left by a hidden stair or a locked door, so that the other selves can't just walk in.
pub type Way = open | hidden | locked

pub data Link { outer: Cell, inner: Cell, way: Way = :open }

// Where one of the selves goes, if every mirror is passed both ways. Its trail is the passages that
// it comes by, and `visitors` has the trail of each other self that can get into its wing.
pub data Branch { trail: List<Cell>, wing: List<Cell>, visitors: List<List<Cell>> = [] }

// Where to put something that this self can use in its wing, and no other can.
pub fn Branch.own_ground(self) -> List<Cell> {
  if @visitors.is_empty() { return @wing }
  @trail.filter(cell => not @visitors.any(trail => trail.has(cell)))
}

// The guest wakes at `start`, which has the first mirror or is next to it. The gate is in the first
// of the common rooms.
pub type Layout {
  columns: Int,
  floors: Int,
  pub readonly start: Cell,
  pub readonly cells: List<Cell> = [],
  pub readonly links: List<Link> = [],
  pub readonly mirrors: List<Cell> = [],
  pub readonly branches: List<Branch> = [],
  pub readonly commons: List<Cell> = [],
}

pub type Mirrors = Int where 1 <= it <= 3

pub fn Cell.beside(self, across: Int) -> Cell { Cell { ..self, column: @column + across } }

fn Cell.below(self) -> Cell { Cell { ..self, floor: @floor + 1 } }

fn Cell.neighbors(self) -> List<Cell> {
  [@beside(-1), @beside(1), Cell { ..self, floor: @floor - 1 }, @below()]
}

// This gives none if the dice lead it into a corner, as they mostly do.
pub fn draw_layout(mirrors: Mirrors, edit dice: Dice) -> Layout? {
  columns = min(2 + mirrors + dice.below(3), 6)
  floors = if dice.one_in(2) { 3 } else { 1 + mirrors }
  first = Cell { column: 1 + dice.below(columns - 2), floor: dice.below(floors - 1) }
  var layout = Layout { columns, floors, start: first, cells: [first] }
  if not layout.hang_mirror(first, []) { return none }
  for _ in 1..mirrors {
    if not layout.lead_to_another_mirror(edit dice) { return none }
  }

  if dice.one_in(4) and layout.build_onto([first], edit dice) is some(room) { layout.start = room }
  layout.grow_wings(edit dice)
  if not layout.add_commons(edit dice) { return none }
  if not (6 <= layout.cells.size <= 15) { return none }
  layout
}

pub fn Layout.links_at(self, cell: Cell) -> List<Link> {
  @links.filter(link => link.outer == cell or link.inner == cell)
}

// Whether there's no reason to come here, unless something is put in it.
pub fn Layout.is_dead_end(self, cell: Cell) -> Bool {
  @links_at(cell).size == 1
    and cell != @start
    and not @mirrors.any(mirror => [mirror.beside(-1), mirror, mirror.beside(1)].has(cell))
}

fn Layout.is_free(self, cell: Cell) -> Bool {
  0 <= cell.column < @columns and 0 <= cell.floor < @floors and not @cells.has(cell)
}

// Adds a room beside one of these, with a door or a stair between them.
fn Layout.build_onto(edit self, rooms: [Cell], edit dice: Dice) -> Cell? {
  links = rooms.flat_map(outer => {
    outer.neighbors().filter(inner => @is_free(inner)).map(inner => Link { outer, inner })
  })

  link = try dice.pick(links)
  @cells.push(link.inner)
  @links.push(link)
  link.inner
}

fn Layout.hang_mirror(edit self, at: Cell, trail: [Cell]) -> Bool {
  @mirrors.push(at)
  for side in [at.beside(-1), at.beside(1)] {
    if @is_free(side) {
      @cells.push(side)
    } else if not @branches.any(branch => branch.wing == [side]) {
      return false
    }

    @branches.push(Branch { trail: trail.list(), wing: [side] })
  }

  true
}

fn Layout.lead_to_another_mirror(edit self, edit dice: Dice) -> Bool {
  side = @branches.remove(dice.below(@branches.size))
  if @branches.any(branch => branch.wing == side.wing) { return false }
  var trail = side.trail + side.wing
  for _ in 0..=dice.below(5) / 2 {
    trail.push(@build_onto(trail[trail.size - 1..], edit dice) else return false)
  }

  if not @hang_mirror(trail[trail.size - 1], trail) { return false }

  // A passage may have side rooms.
  while dice.one_in(4) and @build_onto(trail[side.trail.size..], edit dice) is some(room) {
    trail.push(room)
    for edit twin in @branches[@branches.size - 2..] { twin.trail.push(room) }
  }

  true
}

// Two mirrors may open on the same wing.
fn Layout.wings(self) -> List<List<Cell>> { Set.of(@branches.map(branch => branch.wing)).keys() }

fn Layout.grow_wings(edit self, edit dice: Dice) {
  for stub in @wings() {
    var wing = copy stub
    while wing.size < 3 and dice.one_in(@mirrors.size + 1) {
      wing.push(@build_onto(wing, edit dice) else break)
    }

    for edit branch in @branches {
      if branch.wing == stub { branch.wing = wing }
    }
  }
}

// The common rooms spread out from the gate, and most that lead nowhere are then pulled down.
fn Layout.add_commons(edit self, edit dice: Dice) -> Bool {
  gate = Cell { column: dice.below(@columns), floor: dice.below(@floors) }
  if not @is_free(gate) { return false }
  @cells.push(gate)
  var commons: List<Cell> = [gate]
  for _ in 0..=dice.below(10) { commons.push(@build_onto(commons, edit dice) else break) }
  @commons = commons
  if not @let_the_wings_out(edit dice) { return false }

  // A room is built after the one that leads to it, so this can cut back a whole corridor.
  for room in commons[1..].reversed() {
    if @is_dead_end(room) and not dice.one_in(5) { @pull_down(room) }
  }

  @open_shortcuts(edit dice)
  true
}

// A wing that doesn't touch the common rooms is left through one that already has a way out. A
// cell's route has the wings that can be walked to from it.
fn Layout.let_the_wings_out(edit self, edit dice: Dice) -> Bool {
  var routes = Map.of(@commons, cell => (cell, List<Cell>()))
  for wing in dice.shuffled(@wings()) {
    ways = dice.shuffled(ways_out(wing, routes.keys()))
      .sorted_by(link => (not @commons.has(link.outer), link.way != :hidden))
    if ways.is_empty() { return false }
    var route = copy wing
    for link in ways.first_items(1 + dice.below(3) / 2) {
      @links.push(link)
      route += routes[link.outer]
    }

    for cell in wing { routes[cell] = route }
  }

  @note_visitors(routes)
  @branches.all(branch => not branch.own_ground().is_empty())
}

fn Layout.note_visitors(edit self, routes: Map<Cell, List<Cell>>) {
  others = copy @branches
  for at, edit branch in @branches {
    for other_at, other in others {
      if other_at != at and routes[other.wing[0]].has(branch.wing[0]) {
        branch.visitors.push(other.trail)
      }
    }
  }
}

fn ways_out(wing: [Cell], to: [Cell]) -> List<Link> {
  wing.flat_map(inner => {
    inner.neighbors().filter(outer => to.has(outer)).map(outer => {
      Link { outer, inner, way: if outer == inner.below() { :hidden } else { :locked } }
    })
  })
}

fn Layout.pull_down(edit self, room: Cell) {
  @cells.retain(cell => cell != room)
  @commons.retain(cell => cell != room)
  @links.retain(link => link.inner != room)
}

fn Layout.open_shortcuts(edit self, edit dice: Dice) {
  for outer in @commons {
    for inner in [outer.beside(1), outer.below()] {
      is_joined = @links_at(outer).any(link => link.outer == inner or link.inner == inner)
      if @commons.has(inner) and not is_joined and dice.one_in(3) {
        @links.push(Link { outer, inner })
      }
    }
  }
}
