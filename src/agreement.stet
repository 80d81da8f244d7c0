// Proofs that the rules which the search follows among solids are those of rules.stet.
import ./moves { Instant, Move, can_cross, is_in_the_way, is_legal, overlaps_midway }
import ./plan { Plan }
import ./rules { crossing, hits_nothing, may_cross, may_move, may_rest, may_rise, rising }
import ./world { Place, Solid, World }

proof fn headroom_agrees(space: World, drawn: Plan, place: Place, peak: Int) {
  require space.is_of(drawn)
  claim space.has_headroom(place, peak) == may_rise(drawn, place, peak)

  spec body = rising(drawn, place, peak)
  prove body.has_size()
  prove hits_nothing(drawn, body) == not any solid in space.solids { solid.is_hit_by(body) }
}

pub proof fn places_agree(space: World, drawn: Plan, place: Place) {
  require space.is_of(drawn)
  claim space.is_place(place) == may_rest(drawn, place)

  headroom_agrees(space, drawn, place, place.z)
  spec body = rising(drawn, place, place.z)
  prove (any solid in space.solids { solid.holds_up(body) })
    == any piece in drawn.pieces { body.stands_on(piece) }
}

proof fn obstacles_agree(
  space: World,
  drawn: Plan,
  solid: Solid,
  from: Place,
  to: Place,
  height: Int,
) {
  require space.is_of(drawn), space.solids.has(solid)
  claim is_in_the_way(space, solid, from, to, height) == any at: Instant {
    at.is_in_slide() and solid.is_hit_by(crossing(drawn, from, to, height, at))
  }

  prove every at: Instant {
    solid.is_hit_by(crossing(drawn, from, to, height, at))
      == (solid.low < height + space.body_height
        and height < solid.high
        and overlaps_midway(
          space.footprint(from),
          to.x - from.x,
          to.y - from.y,
          solid.area,
          at.part,
          at.whole,
        ))
  }
}

proof fn crossings_agree(space: World, drawn: Plan, from: Place, to: Place, height: Int) {
  require space.is_of(drawn)
  claim can_cross(space, from, to, height) == may_cross(drawn, from, to, height)

  prove every solid in space.solids {
    is_in_the_way(space, solid, from, to, height) == any at: Instant {
      at.is_in_slide() and solid.is_hit_by(crossing(drawn, from, to, height, at))
    }
  } by {
    obstacles_agree(space, drawn, solid, from, to, height)
  }

  prove every at: Instant {
    if at.is_in_slide() {
      hits_nothing(drawn, crossing(drawn, from, to, height, at))
        == not any solid in space.solids { solid.is_hit_by(crossing(drawn, from, to, height, at)) }
    }
  } by {
    prove crossing(drawn, from, to, height, at).has_size()
  }
}

// The search may make every move that he can, and no other.
pub proof fn moves_agree(space: World, drawn: Plan, move: Move) {
  require space.is_of(drawn)
  claim is_legal(space, move) == may_move(drawn, move)

  places_agree(space, drawn, move.from)
  places_agree(space, drawn, move.to)
  match move.gait {
    :step => crossings_agree(space, drawn, move.from, move.to, move.from.z)
    :jump(peak) => {
      headroom_agrees(space, drawn, move.from, peak)
      crossings_agree(space, drawn, move.from, move.to, peak)
      headroom_agrees(space, drawn, move.to, peak)
    }
  }
}
