// Finds every place that the rabbit can get to, and the way there with the fewest jumps.
part proofs/search

import ./area { square_cm }
import ./moves { Gait, Move, are_neighbours, gait_between, is_legal }
import ./plan { Position, max_squares }
import ./world { Place, World }

// Whether these are legal moves that take him from `start` to `end`, each beginning where the one
// before it ended.
pub spec fn is_path(space: World, start: Place, path: [Move], end: Place) -> Bool {
  if path.size == 0 { return start == end }
  path[0].from == start
    and path[path.size - 1].to == end
    and (every move in path { is_legal(space, move) })
    and (every i in 1..path.size { path[i - 1].to == path[i].from })
}

pub spec fn jumps_in(path: [Move]) -> Int { path.count(move => move.gait is not :step) }

// Fewer jumps always win. Effort only breaks ties, in favour of short walks and short jumps.
pub data Cost { jumps: Size, effort: Int }

const no_cost = Cost { jumps: 0, effort: 0 }

pub fn Cost.is_below(self, other: Cost) -> Bool {
  @jumps < other.jumps or (@jumps == other.jumps and @effort < other.effort)
}

fn Cost.after(self, from: Place, to: Place, is_jump: Bool) -> Cost {
  across = (to.x - from.x).abs()
  down = (to.y - from.y).abs()
  distance = 10 * max(across, down) + 4 * min(across, down)
  if is_jump {
    Cost { jumps: @jumps + 1, effort: @effort + 3 * distance }
  } else {
    Cost { jumps: @jumps, effort: @effort + distance }
  }
}

// The last move of the best way to a place. `from` is a position in the list of places.
data Link { from: Size, gait: Gait }

// `costs` and `links` have an item for each place. A place that he hasn't reached has neither, and
// the start has no link.
data Labels { costs: List<Cost?>, links: List<Link?> }

pub type Reach {
  pub readonly space: World,
  pub readonly start: Place,
  pub readonly places: List<Place>,
  labels: Labels,
}
  claim @space.is_place(@start) and lists_every_place(@space, @places)
  claim are_sound(@space, @start, @places, @labels)
  claim every i in 0..@places.size { is_expanded(@space, @places, @labels.costs, i) }

fn all_places(space: World) -> List<Place> {
  claim lists_every_place(space, result)

  var places = List<Place>()
  for y in 0..max_squares {
    invariant every place in places { space.is_place(place) and place.y < y }
    invariant every place: Place {
      if space.is_place(place) and place.y < y { places.has(place) }
    }

    if y < space.floor.bottom { places.append(places_in_row(space, y)) }
  }

  places
}

fn places_in_row(space: World, y: Position) -> List<Place> {
  claim every place in result { space.is_place(place) and place.y == y }
  claim every place: Place {
    if space.is_place(place) and place.y == y { result.has(place) }
  }

  var places = List<Place>()
  for x in 0..max_squares {
    invariant every place: Place {
      if space.is_place(place) and place.y == y and place.x < x { places.has(place) }
    }

    places.append(space.places_at(x, y))
  }

  places
}

// A place whose moves have yet to be tried. Each is queued twice: first for the rows next to it,
// and then for all that a jump can cover. Putting off the second until the walking is done saves
// trying long jumps to places that he can walk to.
data Task { place: Size, cost: Cost, is_far: Bool }

fn Task.is_before(self, other: Task) -> Bool { @rank().is_below(other.rank()) }

fn Task.rank(self) -> Cost {
  if @is_far { Cost { ..@cost, jumps: @cost.jumps + 1 } } else { @cost }
}

fn enqueue(edit queue: Heap<Task>, place: Size, cost: Cost) {
  claim queue.items().has(Task { place, cost, is_far: true })
  claim every task in (old queue).items() { queue.items().has(task) }

  queue.push(Task { place, cost, is_far: false }, (a, b) => a.is_before(b))
  queue.push(Task { place, cost, is_far: true }, (a, b) => a.is_before(b))
}

// Records the move from place `from` to place `to`, if there's one that's a better way there.
fn try_move(
  space: World,
  start: Place,
  places: [Place],
  edit labels: Labels,
  edit queue: Heap<Task>,
  from: Size,
  cost: Cost,
  to: Size,
) {
  proved require from < places.size and to < places.size
  proved require space.is_place(places[from]) and space.is_place(places[to])
  proved require are_sound(space, start, places, labels)
    and is_within(labels.costs[from], cost.jumps)
  claim are_sound(space, start, places, labels)
  claim are_improved(old labels.costs, labels.costs, queue.items())
  claim every task in (old queue).items() { queue.items().has(task) }
  claim is_tried(space, places[from], cost.jumps, places[to], labels.costs[to])

  known = labels.costs[to]
  at_best = cost.after(places[from], places[to], not are_neighbours(places[from], places[to]))
  if known is some(best) and not at_best.is_below(best) { return }

  gait = gait_between(space, places[from], places[to]) else return
  offer = cost.after(places[from], places[to], gait is not :step)
  if known is some(best) and not offer.is_below(best) { return }

  labels.costs[to] = offer
  labels.links[to] = Link { from, gait }
  enqueue(edit queue, to, offer)
}

// Tries the moves from a place to those that are up to `range` squares away.
fn expand(
  space: World,
  start: Place,
  places: [Place],
  edit labels: Labels,
  edit queue: Heap<Task>,
  from: Size,
  cost: Cost,
  range: Size,
) {
  proved require from < places.size and lists_every_place(space, places)
  proved require are_sound(space, start, places, labels)
    and is_within(labels.costs[from], cost.jumps)
  claim are_sound(space, start, places, labels)
  claim are_improved(old labels.costs, labels.costs, queue.items())
  claim every task in (old queue).items() { queue.items().has(task) }
  claim every to in 0..places.size {
    if is_near(places[from], places[to], range) {
      is_tried(space, places[from], cost.jumps, places[to], labels.costs[to])
    }
  }

  here = places[from]
  first = places.partition_point(place => place.y < here.y - range)
  end = places.partition_point(place => place.y <= here.y + range)
  for to in first..end {
    invariant are_improved(old labels.costs, labels.costs, queue.items())

    if (places[to].x - here.x).abs() <= range {
      try_move(space, start, places, edit labels, edit queue, from, cost, to)
    }
  }
}

// This is Dijkstra's algorithm.
pub fn explore(space: World, start: Place) -> Reach {
  proved require space.is_place(start)
  claim result.space == space and result.start == start

  places = all_places(space)
  var labels = Labels {
    costs: List.filled(places.size, none),
    links: List.filled(places.size, none),
  }

  var queue = Heap<Task>()
  for at, place in places {
    invariant every i in 0..places.size {
      if i < at and places[i] == start {
        labels.costs[i] == no_cost and is_queued(queue.items(), labels.costs, i)
      } else {
        labels.costs[i] is none
      }
    }

    if place == start {
      labels.costs[at] = no_cost
      enqueue(edit queue, at, no_cost)
    }
  }

  jump_range = max(space.jump_length / square_cm, 1)
  while queue.pop((a, b) => a.is_before(b)) is some(task) {
    // Every cost comes from a real path, and once the queue is empty no move can lower one.
    invariant are_sound(space, start, places, labels)
    invariant every i in 0..places.size {
      is_queued(queue.items(), labels.costs, i) or is_expanded(space, places, labels.costs, i)
    }

    if labels.costs[task.place] == task.cost {
      range = if task.is_far { jump_range } else { 1 }
      spec before = labels.costs
      expand(space, start, places, edit labels, edit queue, task.place, task.cost, range)
      prove every i in 0..places.size {
        if is_expanded(space, places, before, i) {
          is_queued(queue.items(), labels.costs, i) or is_expanded(space, places, labels.costs, i)
        }
      } by {
        stays_expanded(space, places, before, labels.costs, queue.items(), i)
      }

      prove if task.is_far {
        every to in 0..places.size {
          is_tried(space, places[task.place], task.cost.jumps, places[to], labels.costs[to])
        }
      } by {
        prove every to in 0..places.size {
          is_tried(space, places[task.place], task.cost.jumps, places[to], labels.costs[to])
        } by {
          far_places_need_no_try(
            space,
            places[task.place],
            task.cost.jumps,
            places[to],
            labels.costs[to],
          )
        }
      }
    }
  }

  Reach { space, start, places, labels }
}

// The cost of the best way to `@places[index]`, or none if he can't get there.
pub fn Reach.cost(self, index: Size) -> Cost? {
  proved require index < @places.size
  claim every path: List<Move> {
    if is_path(@space, @start, path, @places[index]) {
      result is some(cost) and cost.jumps <= jumps_in(path)
    }
  } by {
    no_path_is_cheaper(self, path, index)
  }

  @labels.costs[index]
}

pub fn Reach.path_to(self, index: Size) -> List<Move> {
  proved require index < @places.size and @cost(index) is not none
  claim is_path(@space, @start, result, @places[index])
  claim @cost(index) is some(cost) and jumps_in(result) <= cost.jumps

  // The links lead backwards, so this starts with the last move.
  var path = List<Move>(), at = index
  while @labels.links[at] is some(link) {
    invariant at < @places.size and is_path(@space, @places[at], path.reversed(), @places[index])
    invariant @labels.costs[index] is some(cost)
      and is_within(@labels.costs[at], cost.jumps - jumps_in(path))

    path.push(Move { from: @places[link.from], to: @places[at], gait: link.gait })
    at = link.from
  }

  path.reversed()
}

// The fewest jumps to each place that he can get to.
pub fn Reach.jumps_by_place(self) -> Map<Place, Size> {
  claim every path: List<Move>, end: Place {
    if is_path(@space, @start, path, end) {
      result.get(end) is some(count) and count <= jumps_in(path)
    }
  }

  var jumps = Map<Place, Size>()
  for index, place in @places {
    invariant every done in @places[..index] {
      every path: List<Move> {
        if is_path(@space, @start, path, done) {
          jumps.get(done) is some(count) and count <= jumps_in(path)
        }
      }
    }

    if @cost(index) is some(cost) { jumps[place] = cost.jumps }
  }

  jumps
}
