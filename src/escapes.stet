// The rabbit's route to each hazard.
part proofs/escapes

import ./finishes { Finish, finish_from, gets_at }
import ./moves { Move }
import ./plan { Piece }
import ./search { Cost, Reach, is_path, jumps_in }
import ./world { Place, World }

// `path` leads from where he starts to `end`.
pub data Route { path: List<Move>, end: Place, finish: Finish }

// `piece` is the hazard's position in the plan's list. It has no route if it's safe.
pub data Finding { piece: Size, route: Route? }

pub fn Route.jumps(self) -> Int {
  claim result == jumps_in(@path) + @finish.jumps()

  @path.count(move => move.gait is not :step) + @finish.jumps()
}

pub spec fn leads_to(space: World, start: Place, route: Route, hazard: Piece) -> Bool {
  is_path(space, start, route.path, route.end) and gets_at(space, route.end, route.finish, hazard)
}

// An answer is a real route that no other beats for jumps, or else none because there's no route.
pub spec fn is_best(space: World, start: Place, answer: Route?, hazard: Piece) -> Bool {
  (if answer is some(route) { leads_to(space, start, route, hazard) }) and every other: Route {
    if leads_to(space, start, other, hazard) {
      answer is some(route)
        and jumps_in(route.path) + route.finish.jumps()
          <= jumps_in(other.path) + other.finish.jumps()
    }
  }
}

// A place from which he gets at a hazard. `cost` includes the finish.
data Approach { place: Size, finish: Finish, cost: Cost }

// Fewer jumps always win. Then comes the easier finish, and then the easier way there.
fn Approach.is_better_than(self, other: Approach) -> Bool {
  if @cost.jumps == other.cost.jumps and @finish.strain() != other.finish.strain() {
    return @finish.strain() < other.finish.strain()
  }

  @cost.is_below(other.cost)
}

fn approach_from(reach: Reach, place: Size, hazard: Piece) -> Approach? {
  proved require place < reach.places.size
  claim if result is some(found) { is_approach(reach, found, hazard) }
  claim beats_routes_to(reach, reach.places[place], result, hazard)

  cost = try reach.cost(place)
  finish = try finish_from(reach.space, reach.places[place], hazard)
  Approach { place, finish, cost: Cost { ..cost, jumps: cost.jumps + finish.jumps() } }
}

fn route_to(reach: Reach, hazard: Piece) -> Route? {
  claim is_best(reach.space, reach.start, result, hazard)

  var best: Approach? = none
  for place in 0..reach.places.size {
    invariant if best is some(found) { is_approach(reach, found, hazard) }
    invariant every done in 0..place { beats_routes_to(reach, reach.places[done], best, hazard) }

    found = approach_from(reach, place, hazard) else continue
    if best is not some(known) or found.is_better_than(known) { best = found }
  }

  prove every other: Route {
    if leads_to(reach.space, reach.start, other, hazard) { reach.places.has(other.end) }
  }

  chosen = try best
  Route {
    path: reach.path_to(chosen.place),
    end: reach.places[chosen.place],
    finish: chosen.finish,
  }
}

// A finding for each hazard among `pieces`, in their order.
pub fn find_escapes(reach: Reach, pieces: [Piece]) -> List<Finding> {
  claim are_right(reach.space, reach.start, pieces, result)

  var findings = List<Finding>()
  for index, piece in pieces {
    if piece.kind.is_hazard {
      findings.push(Finding { piece: index, route: route_to(reach, piece) })
    }
  }

  findings
}

// Each hazard is listed once, with the best answer, and nothing else is listed. This is about
// solids, as the search is. agreement.stet needs it to prove the same of the drawn pieces, which is
// `rules.are_right_findings`.
pub spec fn are_right(space: World, start: Place, pieces: [Piece], findings: [Finding]) -> Bool {
  (every i in 0..pieces.size {
    findings.count(finding => finding.piece == i) == if pieces[i].kind.is_hazard { 1 } else { 0 }
  })
    and every finding in findings {
      finding.piece < pieces.size and is_best(space, start, finding.route, pieces[finding.piece])
    }
}
