// What moves in the picture. It follows the night a little behind, so that nothing jumps, and it
// needs to know nothing about which turn was taken or taken back.
import ../rules/palace { Palace }
import ../rules/rooms { Room }
import ../rules/ties { Tie }
import ../story/chronicle { Chronicle }
import ../story/voices { Voice }
import ./plan { Point, stair_position }

// A spot is measured in rooms, and is where the figure's feet are. `trail` is as much of its
// self's trail as it has set out on.
pub data Figure {
  voice: Voice,
  spot: Point,
  trail: List<Room>,
  presence: F64 = 0.0,
  memories: Int = 0,
  ties: List<Tie> = [],
  faces_left: Bool = false,
}

// A ring of light, which spreads as `age` goes from 0 to 1.
pub data Ripple { spot: Point, voice: Voice, age: F64 = 0.0 }

pub data Cast {
  figures: List<Figure> = [],
  ripples: List<Ripple> = [],
  lights: Map<Room, F64> = Map(),
  wax: F64,
  // This goes from 0 to 1 once the guest is out.
  dawn: F64 = 0.0,
}

pub const elbow_room = 0.22
const rooms_a_second = 2.6
const unseen_light = 0.2
const remembered_light = 0.45

pub fn Cast.new(told: Chronicle) -> Cast { Cast { wax: F64(told.night.wax) } }

pub fn Cast.light_in(self, room: Room) -> F64 { @lights.get(room) else unseen_light }

pub fn Cast.advance(edit self, palace: Palace, told: Chronicle, seconds: F64) {
  for who in 0..told.columns.size { @follow(palace, told, who, seconds) }
  @fade_the_departed(told, seconds)
  for edit ripple in @ripples { ripple.age += seconds / 1.2 }
  @ripples.retain(ripple => ripple.age < 1.0)
  @wax = eased(@wax, F64(told.night.wax), seconds)
  @dawn = eased(@dawn, if told.night.has_left { 1.0 } else { 0.0 }, seconds * 0.3)
  for place in palace.places {
    @lights[place.room] = eased(@light_in(place.room), wanted_light(told, place.room), seconds)
  }
}

fn wanted_light(told: Chronicle, room: Room) -> F64 {
  if told.night.has_left { return 0.8 }
  if told.night.wax == 0 { return unseen_light }
  if told.night.selves.any(guest => guest.room == room) { return 1.0 }
  if told.columns.any(column => column.has_seen(room)) { remembered_light } else { unseen_light }
}

fn eased(from: F64, to: F64, seconds: F64) -> F64 { to + (from - to) * (-5.0 * seconds).exp() }

// Selves who share a room stand in a row.
pub fn standing_spot(palace: Palace, told: Chronicle, who: Int) -> Point {
  selves = told.night.selves
  room = selves[who].room
  place = palace.place(room) else panic("a self is outside the palace")
  rank = F64(selves[..who].count(guest => guest.room == room))
  crowd = F64(selves.count(guest => guest.room == room))
  Point {
    x: F64(place.column) + 0.5 + (rank - (crowd - 1.0) / 2.0) * elbow_room,
    y: F64(place.floor + 1),
  }
}

fn Cast.follow(edit self, palace: Palace, told: Chronicle, who: Int, seconds: F64) {
  (voice, trail) = (told.columns[who].voice, told.columns[who].trail)
  goal = standing_spot(palace, told, who)
  if not @figures.any(figure => figure.voice == voice) {
    // A new self comes out of the one that it divided from, who may still be on its way to the
    // mirror.
    source = copy @figures.min_by(figure => distance(figure.spot, goal))
    born = Figure { voice, spot: source?.spot else goal, trail: source?.trail else trail }
    @ripples.push(Ripple { spot: born.spot, voice })
    @figures.push(born)
  }

  edit figure = @figures.first_where(figure => figure.voice == voice) else return
  setting_out = figure.spot.x
  figure.walk_along(palace, trail, goal, seconds)

  // A figure looks where it's going, and at rest it looks toward the middle of the room.
  figure.faces_left = if figure.spot == goal {
    goal.x - goal.x.floor() > 0.55
  } else {
    figure.spot.x < setting_out
  }

  figure.presence = eased(figure.presence, if told.night.has_left { 0.0 } else { 1.0 }, seconds)
  memories = told.night.selves[who].memories.size
  if memories > figure.memories { @ripples.push(Ripple { spot: figure.spot, voice }) }
  figure.memories = memories
  figure.ties = Tie.all.filter(tie => told.night.selves[who].ties.has(tie))
}

// A self that's no longer in the night melts into the nearest one that is.
fn Cast.fade_the_departed(edit self, told: Chronicle, seconds: F64) {
  voices = told.columns.map(column => column.voice)
  staying = @figures.filter(figure => voices.has(figure.voice)).map(figure => figure.spot)
  for edit figure in @figures {
    if voices.has(figure.voice) { continue }
    here = figure.spot
    goal = staying.min_by(spot => distance(spot, here)) else here
    var stride = stride_for(distance(here, goal), seconds * 0.2)
    figure.walk_toward(goal, edit stride)
    figure.presence = eased(figure.presence, 0.0, seconds)
  }

  @figures.retain(figure => voices.has(figure.voice) or figure.presence > 0.02)
}

// A figure hurries when it has far to go.
fn stride_for(rooms_to_go: F64, seconds: F64) -> F64 {
  rooms_a_second * seconds * max(rooms_to_go, 1.0)
}

// A figure enters each room of its self's trail before it sets out for the next. If a room that it
// had set out for is taken back, it goes straight to the goal.
fn Figure.walk_along(edit self, palace: Palace, trail: [Room], goal: Point, seconds: F64) {
  if @trail.size > trail.size or @trail != trail[..@trail.size] { @trail = trail.list() }
  var stride = stride_for(max(distance(@spot, goal), F64(trail.size - @trail.size)), seconds)
  while @trail.size < trail.size {
    inside = nearest_spot_in(palace, trail[@trail.size - 1], @spot)
    @walk_toward(inside, edit stride)
    if @spot != inside { return }
    @trail.push(trail[@trail.size])
  }

  @walk_toward(goal, edit stride)
}

// The spot is on the room's floor, and no nearer to a wall than the stairs are.
fn nearest_spot_in(palace: Palace, room: Room, from: Point) -> Point {
  place = palace.place(room) else panic("a self is outside the palace")
  left = F64(place.column)
  Point {
    x: from.x.clamp(left + 1.0 - stair_position, left + stair_position),
    y: F64(place.floor + 1),
  }
}

// To change floors, a figure first crosses to the stairs. This takes what it used from `stride`.
fn Figure.walk_toward(edit self, goal: Point, edit stride: F64) {
  if @spot.y != goal.y {
    slide(edit @spot.x, goal.x.floor() + stair_position, edit stride)
    slide(edit @spot.y, goal.y, edit stride)
  }

  slide(edit @spot.x, goal.x, edit stride)
}

// Moves `value` toward `goal` by at most `stride`, and takes what it used from that.
fn slide(edit value: F64, goal: F64, edit stride: F64) {
  gap = goal - value
  value = if gap.abs() <= stride {
    goal
  } else if gap > 0.0 {
    value + stride
  } else {
    value - stride
  }

  stride = max(stride - gap.abs(), 0.0)
}

fn distance(from: Point, to: Point) -> F64 { (to.x - from.x).abs() + (to.y - from.y).abs() }
