part of escapes

spec fn is_approach(reach: Reach, approach: Approach, hazard: Piece) -> Bool {
  approach.place < reach.places.size
    and gets_at(reach.space, reach.places[approach.place], approach.finish, hazard)
    and reach.cost(approach.place) is some(cost)
    and approach.cost.jumps == cost.jumps + approach.finish.jumps()
}

// No route that ends at `end` has fewer jumps than `best`.
spec fn beats_routes_to(reach: Reach, end: Place, best: Approach?, hazard: Piece) -> Bool {
  every route: Route {
    if route.end == end and leads_to(reach.space, reach.start, route, hazard) {
      best is some(found) and found.cost.jumps <= jumps_in(route.path) + route.finish.jumps()
    }
  }
}
