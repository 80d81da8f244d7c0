// All that the program works out about the rabbit in a plan.
import ./agreement
import ./area { Area }
import ./escapes { Finding, find_escapes }
import ./moves { Move }
import ./plan { Cm, Plan, Position }
import ./rules { are_right_findings, may_start, may_take }
import ./runs { Run, longest_run }
import ./search { jumps_in }
import ./world { Place, World }

pub data Survey {
  space: World,
  start: Place,
  findings: List<Finding>,
  // The fewest jumps to each place that he can get to.
  jumps: Map<Place, Size>,
  // His longest run where he can get without a jump, and his longest anywhere that he can get to.
  home_run: Run,
  longest_run: Run,
}

// All that's promised about the rabbit in a plan.
pub spec fn is_survey_of(survey: Survey?, drawn: Plan) -> Bool {
  opaque
  found = survey else return every place: Place { not may_start(drawn, place) }
  found.space.is_of(drawn)
    and may_start(drawn, found.start)
    and (every place: Place {
      if may_start(drawn, place) { found.start.z <= place.z }
    })
    and are_right_findings(drawn, found.start, found.findings)
    and misses_no_place(drawn, found.start, found.jumps)
}

// `jumps` has each place that he can get to, with no more jumps than it takes.
pub spec fn misses_no_place(drawn: Plan, start: Place, jumps: Map<Place, Size>) -> Bool {
  every path: List<Move>, end: Place {
    if may_take(drawn, start, path, end) {
      jumps.get(end) is some(count) and count <= jumps_in(path)
    }
  }
}

// This is none if there's no place for him where he was put.
pub fn Survey.of(drawn: Plan) -> Survey? {
  claim is_survey_of(result, drawn)

  space = World.of(drawn)
  prove every place: Place { space.is_place(place) == rules.may_rest(drawn, place) }
  prove every place: Place { space.is_grounded(place) == rules.is_grounded(drawn, place) }

  start = try space.start_at(drawn.rabbit.x, drawn.rabbit.y)
  reach = search.explore(space, start)
  jumps = reach.jumps_by_place()
  prove every path: List<Move>, end: Place {
    if may_take(drawn, start, path, end) {
      jumps.get(end) is some(count) and count <= jumps_in(path)
    }
  } by {
    agreement.paths_agree(space, drawn, start, path, end)
  }

  findings = find_escapes(reach, drawn.pieces)
  proof agreement.findings_agree(space, drawn, start, findings)
  home = Set.of(jumps.filter_map((place, count) => if count == 0 { place } else { none }))
  Survey {
    space,
    start,
    findings,
    jumps,
    home_run: longest_run(space, start, home),
    longest_run: longest_run(space, start, Set.of(jumps.keys())),
  }
}

// The fewest jumps that put some part of him on a square, with his feet at height `z`.
pub fn Survey.jumps_onto(self, x: Position, y: Position, z: Cm) -> Size? {
  spread = @space.body_width - 1
  corners = Area { left: max(x - spread, 0), top: max(y - spread, 0), right: x + 1, bottom: y + 1 }
  corners.squares().filter_map(((left, top)) => @jumps.get(Place { x: left, y: top, z })).min()
}
