// All that the program works out about the rabbit in a plan.
import ./area { Area }
import ./escapes { Finding, are_right, find_escapes }
import ./plan { Cm, Plan, Position }
import ./runs { Run, longest_run }
import ./search
import ./world { Place, World }

pub data Survey {
  space: World,
  start: Place,
  findings: List<Finding>,
  // The fewest jumps to each place that he can get to.
  jumps: Map<Place, Size>,
  // His longest run where he can get without a jump, and his longest anywhere that he can get to.
  home_run: Run,
  longest_run: Run,
}

// He starts at the lowest place on his square. This is none if there's no place for him there.
pub fn Survey.of(drawn: Plan) -> Survey? {
  spec x = drawn.rabbit.x
  spec y = drawn.rabbit.y
  claim (result is none) == World.of(drawn).places_at(x, y).is_empty()
  claim if result is some(found) {
    found.start.x == x
      and found.start.y == y
      and are_right(World.of(drawn), found.start, drawn.pieces, found.findings)
  }

  space = World.of(drawn)
  start = try space.places_at(drawn.rabbit.x, drawn.rabbit.y).first()
  reach = search.explore(space, start)
  jumps = reach.jumps_by_place()
  home = Set.of(jumps.filter_map((place, count) => if count == 0 { place } else { none }))
  Survey {
    space,
    start,
    findings: find_escapes(reach, drawn.pieces),
    jumps,
    home_run: longest_run(space, start, home),
    longest_run: longest_run(space, start, Set.of(jumps.keys())),
  }
}

// The fewest jumps that put some part of him on a square, with his feet at height `z`.
pub fn Survey.jumps_onto(self, x: Position, y: Position, z: Cm) -> Size? {
  spread = @space.body_width - 1
  corners = Area { left: max(x - spread, 0), top: max(y - spread, 0), right: x + 1, bottom: y + 1 }
  corners.squares().filter_map(((left, top)) => @jumps.get(Place { x: left, y: top, z })).min()
}
