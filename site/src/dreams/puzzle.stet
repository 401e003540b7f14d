// Fills a plan with rooms, bargains and memories. Each self gets a memory that only it can find,
// and the bargains that this takes are at odds with another's. That usually makes a good dream, but
// it takes a search to be sure, so the year has only seeds that passed (standards.stet).
import ../rules/memories { Memory }
import ../rules/palace { first_room, gate_room }
import ../rules/rooms { Room }
import ../rules/ties { Tie }
import ./bargains { Bargain, quarrels }
import ./dice { Dice }
import ./layout { Branch, Cell, Layout, Link }
import ./settings { Discovery, keepsakes, setting_of, settings }

// `branch` is the position in the layout of the self that it's meant for.
pub data Deal { bargain: Bargain, branch: Int, at: Cell, undone_at: List<Cell> = [] }

// A find that has no branch is for selves who have rejoined.
pub data Find {
  discovery: Discovery,
  branch: Int?,
  at: Cell,
  needs: List<Tie> = [],
  recalls: List<Memory> = [],
}

pub type Puzzle {
  pub readonly layout: Layout,
  pub readonly rooms: Map<Cell, Room> = Map(),
  pub readonly deals: List<Deal> = [],
  pub readonly finds: List<Find> = [],
  pub readonly locks: Map<Link, Tie> = Map(),
}

// A self that is to get a bargain, and the cells where that may be.
data Seat { branch: Int, ground: List<Cell> }

const most_quarrels = 3
const most_memories = 5

// This gives none if the dice lead it into a corner.
pub fn draw_puzzle(layout: Layout, edit dice: Dice) -> Puzzle? {
  var puzzle = Puzzle { layout }
  puzzle.rooms[layout.start] = first_room
  puzzle.rooms[layout.commons[0]] = gate_room
  if not puzzle.start_quarrels(edit dice) { return none }
  puzzle.lock_the_wings(edit dice)
  if not puzzle.hide_memories(edit dice) { return none }
  puzzle.lock_more_doors(edit dice)
  puzzle.allow_undoing(edit dice)

  var spare = dice.shuffled(puzzle.spare_rooms())
  for cell in layout.cells {
    if not puzzle.rooms.has(cell) { puzzle.rooms[cell] = try spare.pop() }
  }

  puzzle
}

// Leaving takes most of the memories, and more than any one self is meant to find.
pub fn Puzzle.memories_needed(self) -> Int {
  most = @finds.map(one => @finds.count(other => other.branch == one.branch)).max() else 0
  max(most + 1, (@finds.size + 2) / 2)
}

fn Puzzle.spare_rooms(self) -> List<Room> {
  settings.map(setting => setting.room).filter(room => not @rooms.values().has(room))
}

fn Puzzle.is_bare(self, cell: Cell) -> Bool {
  not @finds.any(find => find.at == cell)
    and not @deals.any(deal => deal.at == cell or deal.undone_at.has(cell))
}

// A dead end that has nothing in it comes first.
fn Puzzle.choose_cell(self, cells: [Cell], edit dice: Dice) -> Cell? {
  dice.pick(cells.filter(cell => @layout.is_dead_end(cell) and @is_bare(cell)))
    else dice.pick(cells)
}

fn locked_exits(layout: Layout, branch: Branch) -> List<Link> {
  layout.links.filter(link => link.way == :locked and branch.wing.has(link.inner))
}

// A wing that others can get into takes something from its own trail, and a locked one often has
// its own way back in. There are then more seats at random, two to a quarrel.
fn seats(layout: Layout, edit dice: Dice) -> List<Seat> {
  var found = List<Seat>()
  for at, branch in layout.branches {
    if not branch.visitors.is_empty() {
      found.push(Seat { branch: at, ground: branch.own_ground() })
    }

    if not locked_exits(layout, branch).is_empty() and (branch.trail.is_empty() or dice.one_in(2)) {
      found.push(Seat { branch: at, ground: branch.wing })
    }
  }

  wanted = 2 + 2 * ((layout.mirrors.size + dice.below(3)) / 3)
  queue = dice.shuffled(List.filled_by(layout.branches.size, at => at))
  while found.size < wanted or found.size % 2 == 1 {
    at = queue.min_by(one => found.count(seat => seat.branch == one)) else break
    branch = layout.branches[at]
    is_early = not branch.trail.is_empty() and dice.one_in(3)
    found.push(Seat { branch: at, ground: if is_early { branch.trail } else { branch.wing } })
  }

  dice.shuffled(found)
}

fn Puzzle.start_quarrels(edit self, edit dice: Dice) -> Bool {
  pairs = seats(@layout, edit dice)
  if pairs.size > 2 * most_quarrels { return false }
  for at in 0..pairs.size by 2 {
    (one, other) =
      dice.pick(quarrels.filter(((first, _)) => @has_room_for(first.tie))) else return false
    if pairs[at].branch == pairs[at + 1].branch { return false }
    if not @deal(one, pairs[at], edit dice) { return false }
    if not @deal(other, pairs[at + 1], edit dice) { return false }
  }

  true
}

// The palace lends a guest one key and never two, so the iron key is never in with the others.
fn Puzzle.has_room_for(self, tie: Tie) -> Bool {
  @deals.all(deal => {
    (dealt, wanted) = (deal.bargain.tie.matter, tie.matter)
    dealt != wanted and (dealt, wanted) is not (:keys, :iron) | (:iron, :keys)
  })
}

fn Puzzle.deal(edit self, bargain: Bargain, seat: Seat, edit dice: Dice) -> Bool {
  cells = seat.ground.filter(cell => {
    host = bargain.host else return true
    @rooms.get(cell) == host or (not @rooms.has(cell) and @spare_rooms().has(host))
  })

  at = @choose_cell(cells, edit dice) else return false
  if bargain.host is some(host) { @rooms[at] = host }
  @deals.push(Deal { bargain, branch: seat.branch, at })
  true
}

// A wing that has no bargain is locked by someone else's, which may or may not spoil the dream.
fn Puzzle.lock_the_wings(edit self, edit dice: Dice) {
  for branch in @layout.branches {
    for link in locked_exits(@layout, branch) {
      deal =
        @deals.first_where(deal => branch.wing.has(deal.at)) else @deals[dice.below(@deals.size)]
      @locks[link] = deal.bargain.tie
    }
  }
}

// A self's memory asks for its own bargains, and perhaps for others that it passes on its trail.
fn Puzzle.ties_for(self, branch: Int, edit dice: Dice) -> List<Tie> {
  trail = @layout.branches[branch].trail
  var ties = @deals.filter(deal => deal.branch == branch).map(deal => deal.bargain.tie)
  for deal in @deals {
    tie = deal.bargain.tie
    if trail.has(deal.at) and ties.all(held => held.matter != tie.matter) and dice.one_in(2) {
      ties.push(tie)
    }
  }

  ties.first_items(2).list()
}

fn Puzzle.hide_memories(edit self, edit dice: Dice) -> Bool {
  selves = @layout.branches.size
  for branch in 0..selves {
    if not @hide_for(branch, edit dice) { return false }
  }

  for _ in 0..max(dice.below(most_memories + 1 - selves) - 1, 0) {
    if not @hide_for(dice.below(selves), edit dice) { return false }
  }

  if @finds.size == most_memories or dice.one_in(2) { return true }
  @hide_for_two(edit dice)
}

// What's carried out of a wing may be for a memory in the common rooms.
fn Puzzle.hide_for(edit self, branch: Int, edit dice: Dice) -> Bool {
  wing = copy @layout.branches[branch].wing
  is_carried = @deals.any(deal => deal.branch == branch and wing.has(deal.at)) and dice.one_in(2)
  cells = if is_carried { wing + @layout.commons } else { wing }
  (at, discovery) = @make_room_for_a_memory(cells, edit dice) else return false
  @finds.push(Find { discovery, branch, at, needs: @ties_for(branch, edit dice) })
  true
}

// If this takes a tie too, it matters which side of that quarrel gives way.
fn Puzzle.hide_for_two(edit self, edit dice: Dice) -> Bool {
  recalls = dice.shuffled(@finds[..@layout.branches.size])[..2].map(find => find.discovery.memory)
  needs = dice.shuffled(@deals).first_items(dice.below(2)).map(deal => deal.bargain.tie)
  (at, discovery) = @make_room_for_a_memory(copy @layout.commons, edit dice) else return false
  @finds.push(Find { discovery, branch: none, at, needs, recalls })
  true
}

fn Puzzle.is_news(self, discovery: Discovery) -> Bool {
  @finds.all(find => find.discovery.memory != discovery.memory)
}

// The room's own discovery, if the dream doesn't have that memory yet.
fn Puzzle.news_in(self, room: Room) -> Discovery? {
  discovery = try setting_of(room).discovery
  if @is_news(discovery) { discovery } else { none }
}

// A keepsake is only brought in if none of these cells can have a memory of its own.
fn Puzzle.make_room_for_a_memory(edit self, cells: [Cell], edit dice: Dice) -> (Cell, Discovery)? {
  open = cells.filter(cell => @rooms.get(cell).map(room => @news_in(room) is not none) else true)
  at = @choose_cell(open, edit dice)
    else return (
      try dice.pick(cells),
      try dice.pick(keepsakes.filter(keepsake => @is_news(keepsake))),
    )

  if not @rooms.has(at) {
    @rooms[at] = try dice.pick(@spare_rooms().filter(room => @news_in(room) is not none))
  }

  (at, try @news_in(@rooms[at]))
}

fn Puzzle.lock_more_doors(edit self, edit dice: Dice) {
  // A memory in a dead end may ask for its tie at the door.
  for edit find in @finds {
    if not @layout.is_dead_end(find.at) or @deals.any(deal => deal.at == find.at) { continue }
    door = @layout.links_at(find.at)[0]
    if door.way == :open and not dice.one_in(3) and find.needs.pop() is some(tie) {
      @locks[door] = tie
    }
  }

  // A passage may let nobody on who hasn't struck its bargain.
  for deal in @deals {
    trail = @layout.branches[deal.branch].trail
    door = @layout.links.first_where(link => link.outer == deal.at and trail.has(link.inner))
      else continue
    if dice.one_in(2) { @locks[door] = deal.bargain.tie }
  }
}

// One side of each quarrel can always be given up, and it isn't one that the rejoined selves need.
// A coin can always be had back, since every other self has it too.
fn Puzzle.allow_undoing(edit self, edit dice: Dice) {
  kept = @finds.filter(find => find.branch is none).flat_map(find => find.needs)
  yielding = List.filled_by(@deals.size / 2, quarrel => {
    side = dice.below(2)
    quarrel * 2 + if kept.has(@deals[quarrel * 2 + side].bargain.tie) { 1 - side } else { side }
  })

  for at in 0..@deals.size {
    deal = copy @deals[at]
    is_sure = yielding.has(at) or deal.bargain.price is not none
    var cells = Set.of([deal.at] + @layout.branches[deal.branch].wing + copy @layout.commons).keys()
    for _ in 0..(if is_sure { 1 + dice.below(3) / 2 } else { dice.below(2) }) {
      cell = @choose_cell(cells, edit dice) else break
      cells.retain(other => other != cell)
      @deals[at].undone_at.push(cell)
    }
  }
}
