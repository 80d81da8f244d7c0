// Proofs that the rules which the search follows among solids are those of rules.stet.
import ./escapes { Finding, Route, are_right, is_best, leads_to }
import ./moves { Instant, Move, can_cross, is_in_the_way, is_legal }
import ./plan { Piece, Plan }
import ./rules {
  are_right_findings, crossing, is_escape, is_right_answer, jumps_on, may_cross, may_move, may_rest,
  may_rise, may_take,
}
import ./search { is_path, jumps_in }
import ./world { Place, World }

proof fn headroom_agrees(space: World, drawn: Plan, place: Place, peak: Int) {
  require space.is_of(drawn)
  claim space.has_headroom(place, peak) == may_rise(drawn, place, peak)
}

pub proof fn places_agree(space: World, drawn: Plan, place: Place) {
  require space.is_of(drawn)
  claim space.is_place(place) == may_rest(drawn, place)
}

proof fn crossings_agree(space: World, drawn: Plan, from: Place, to: Place, height: Int) {
  require space.is_of(drawn)
  claim can_cross(space, from, to, height) == may_cross(drawn, from, to, height)

  prove every solid in space.solids {
    is_in_the_way(space, solid, from, to, height) == any at: Instant {
      at.is_in_slide() and solid.is_hit_by(crossing(drawn, from, to, height, at))
    }
  }
}

// The search may make every move that he can, and no other.
pub proof fn moves_agree(space: World, drawn: Plan, move: Move) {
  require space.is_of(drawn)
  claim is_legal(space, move) == may_move(drawn, move)

  // Both ends are places, and a jump also has to rise and come down clear of everything.
  places_agree(space, drawn, move.from)
  places_agree(space, drawn, move.to)
  match move.gait {
    :step => crossings_agree(space, drawn, move.from, move.to, move.from.z)
    :jump(peak) => {
      headroom_agrees(space, drawn, move.from, peak)           // up
      crossings_agree(space, drawn, move.from, move.to, peak)  // across
      headroom_agrees(space, drawn, move.to, peak)             // down
    }
  }
}

pub proof fn paths_agree(space: World, drawn: Plan, start: Place, path: [Move], end: Place) {
  require space.is_of(drawn)
  claim is_path(space, start, path, end) == may_take(drawn, start, path, end)

  prove every move in path { is_legal(space, move) == may_move(drawn, move) } by {
    moves_agree(space, drawn, move)
  }
}

proof fn routes_agree(space: World, drawn: Plan, start: Place, route: Route, hazard: Piece) {
  require space.is_of(drawn)
  claim leads_to(space, start, route, hazard) == is_escape(drawn, start, route, hazard)
  claim jumps_in(route.path) + route.finish.jumps() == jumps_on(route)

  paths_agree(space, drawn, start, route.path, route.end)
}

proof fn answers_agree(space: World, drawn: Plan, start: Place, answer: Route?, hazard: Piece) {
  require space.is_of(drawn), is_best(space, start, answer, hazard)
  claim is_right_answer(drawn, start, answer, hazard)

  if answer is some(route) { routes_agree(space, drawn, start, route, hazard) }
}

pub proof fn findings_agree(space: World, drawn: Plan, start: Place, findings: [Finding]) {
  require space.is_of(drawn), are_right(space, start, drawn.pieces, findings)
  claim are_right_findings(drawn, start, findings)

  prove every finding in findings {
    is_right_answer(drawn, start, finding.route, drawn.pieces[finding.piece])
  } by {
    answers_agree(space, drawn, start, finding.route, drawn.pieces[finding.piece])
  }
}
