part of search

spec fn is_by_row(places: [Place]) -> Bool {
  every i in 0..places.size {
    every j in i..places.size { places[i].y <= places[j].y }
  }
}

spec fn lists_every_place(space: World, places: [Place]) -> Bool {
  is_by_row(places)
    and (every place in places { space.is_place(place) })
    and (every place: Place {
      if space.is_place(place) { places.has(place) }
    })
}

// The start costs no jumps. Any other place that has a cost is linked by a legal move to one whose
// cost accounts for it.
spec fn are_sound(space: World, start: Place, places: [Place], labels: Labels) -> Bool {
  labels.costs.size == places.size
    and labels.links.size == places.size
    and (every i in 0..places.size {
      if places[i] == start { is_within(labels.costs[i], 0) }
    })
    and (every i in 0..places.size { is_linked(space, start, places, labels, i) })
}

spec fn is_within(cost: Cost?, jumps: Int) -> Bool { cost is some(known) and known.jumps <= jumps }

spec fn is_linked(space: World, start: Place, places: [Place], labels: Labels, i: Int) -> Bool {
  if not (0 <= i < places.size == labels.costs.size and i < labels.links.size) { return false }
  cost = labels.costs[i] else return true
  link = labels.links[i] else return places[i] == start
  link.from < places.size
    and is_legal(space, Move { from: places[link.from], to: places[i], gait: link.gait })
    and is_within(labels.costs[link.from], cost.jumps - link.gait.jumps())
}

// No move from `from`, which took `jumps` to reach, would get to `to` with fewer than `cost` says.
spec fn is_tried(space: World, from: Place, jumps: Int, to: Place, cost: Cost?) -> Bool {
  every gait: Gait {
    if is_legal(space, Move { from, to, gait }) { is_within(cost, jumps + gait.jumps()) }
  }
}

spec fn is_expanded(space: World, places: [Place], costs: [Cost?], i: Int) -> Bool {
  if not (0 <= i < places.size == costs.size) { return false }
  cost = costs[i] else return true
  every to in 0..places.size {
    is_tried(space, places[i], cost.jumps, places[to], costs[to])
  }
}

spec fn is_queued(queue: [Task], costs: [Cost?], i: Int) -> Bool {
  0 <= i < costs.size < 1 << 56
    and costs[i] is some(cost)
    and queue.has(Task { place: i, cost, is_far: true })
}

// Each cost is as it was, or else it has no more jumps and its place is queued again.
spec fn are_improved(before: [Cost?], after: [Cost?], queue: [Task]) -> Bool {
  before.size == after.size and every i in 0..after.size {
    after[i] == before[i]
      or (is_queued(queue, after, i)
        and if before[i] is some(was) { is_within(after[i], was.jumps) })
  }
}

spec fn is_near(from: Place, to: Place, range: Int) -> Bool {
  -range <= to.x - from.x <= range and -range <= to.y - from.y <= range
}

proof fn far_places_need_no_try(space: World, from: Place, jumps: Int, to: Place, cost: Cost?) {
  claim is_near(from, to, max(space.jump_length / square_cm, 1))
    or is_tried(space, from, jumps, to, cost)

  prove every gait: Gait {
    if is_legal(space, Move { from, to, gait }) {
      is_near(from, to, max(space.jump_length / square_cm, 1))
    }
  }
}

proof fn stays_expanded(
  space: World,
  places: [Place],
  before: [Cost?],
  after: [Cost?],
  queue: [Task],
  i: Int,
) {
  require are_improved(before, after, queue), is_expanded(space, places, before, i)
  claim is_queued(queue, after, i) or is_expanded(space, places, after, i)
}

// If every place is expanded, then no path gets anywhere with fewer jumps than its cost says.
proof fn no_path_is_cheaper(reach: Reach, path: [Move], end: Int) {
  require 0 <= end < reach.places.size, is_path(reach.space, reach.start, path, reach.places[end])
  claim is_within(reach.labels.costs[end], jumps_in(path))
  decreases path.size

  if path.last() is some(last) {
    if reach.places.find(last.from) is some(before) {
      no_path_is_cheaper(reach, path[..path.size - 1], before)
      prove is_expanded(reach.space, reach.places, reach.labels.costs, before)
    }
  }
}
