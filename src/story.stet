// Places and routes, in words.
import ./area { square_cm }
import ./escapes { Route }
import ./finishes { Nose }
import ./moves { Move, sweeps_into }
import ./plan { Piece }
import ./world { Place, Solid, World }

// One line of a route. Jumps are numbered from 1, and walks aren't.
pub data Line { jump: Int?, text: Text }

// What he's standing on.
fn surface(space: World, pieces: [Piece], place: Place) -> Text {
  body = space.footprint(place)
  support = space.solids.first_where(solid => {
    solid.can_stand_on and solid.high == place.z and solid.area.overlaps(body)
  })

  if support is some(solid) { pieces[solid.piece].name } else { "the floor" }
}

// The nearest thing over his head, as in "under Sofa".
fn shelter(space: World, pieces: [Piece], place: Place) -> Text? {
  roof = pieces[(try space.roof_over(place)).piece]
  if roof.kind is :furniture { "under {roof.name}" } else { "in {roof.name}" }
}

// Such as "Sofa" or "the floor under Sofa".
pub fn place_name(space: World, pieces: [Piece], place: Place) -> Text {
  ground = surface(space, pieces, place)
  if shelter(space, pieces, place) is some(cover) { "{ground} {cover}" } else { ground }
}

fn length_cm(move: Move) -> F64 {
  F64((move.to.x - move.from.x).pow(2) + (move.to.y - move.from.y).pow(2)).sqrt() * F64(square_cm)
}

fn walk_text(space: World, pieces: [Piece], steps: [Move]) -> Text {
  var covers = List<Text>()
  for step in steps {
    if shelter(space, pieces, step.to) is some(cover) { covers.push_unique(cover) }
  }

  distance = "Walks {steps.sum(length_cm).to_fixed(0)} cm"
  if covers.is_empty() { distance } else { "{distance}, going {covers.join(" and ")}" }
}

// The names of what he clears between taking off and landing.
fn obstacles(space: World, pieces: [Piece], move: Move, peak: Int) -> List<Text> {
  body = space.footprint(move.from)
  landing = space.footprint(move.to)
  at_ends = space.solids.filter(solid => solid.area.overlaps(body) or solid.area.overlaps(landing))
  var names = List<Text>()
  for solid in space.solids {
    if min(move.from.z, move.to.z) < solid.high <= peak
        and not at_ends.any(other => other.piece == solid.piece)
        and sweeps_into(body, move.to.x - move.from.x, move.to.y - move.from.y, solid.area) {
      names.push_unique(pieces[solid.piece].name)
    }
  }

  names
}

fn jump_text(space: World, pieces: [Piece], move: Move, peak: Int) -> Text {
  cleared = obstacles(space, pieces, move, peak)
  var text = "Jumps ", sizes = List<Text>()
  if not cleared.is_empty() { text.add("over {cleared.join(" and ")} ") }
  if peak > move.from.z { sizes.push("{peak - move.from.z} cm up") }
  sizes.push("{length_cm(move).to_fixed(0)} cm across")
  if peak > move.to.z { sizes.push("{peak - move.to.z} cm down") }
  "{text}onto {place_name(space, pieces, move.to)}: {sizes.join(", ")}"
}

// The bars that his nose passes, as in " through Pen".
fn through(space: World, pieces: [Piece], is_passed: fn(Solid) -> Bool) -> Text {
  var fences = List<Text>()
  for solid in space.solids {
    if is_passed(solid) { fences.push_unique(pieces[solid.piece].name) }
  }

  if fences.is_empty() { "" } else { " through {fences.join(" and ")}" }
}

fn stretch_texts(space: World, pieces: [Piece], nose: Nose, hazard: Piece) -> List<Text> {
  across = through(space, pieces, solid => nose.meets(solid))
  stretch = "Stretches {nose.squares() * square_cm} cm{across}"
  if nose.lowered_by == 0 { return ["{stretch} to {hazard.name}"] }
  down = through(space, pieces, solid => nose.is_lowered_into(solid) and not nose.meets(solid))
  [stretch, "Lowers his nose {nose.lowered_by} cm{down} to {hazard.name}"]
}

pub fn tell(space: World, pieces: [Piece], route: Route, hazard: Piece) -> List<Line> {
  start = route.path.first()?.from else route.end
  var lines: List<Line> = [
    Line { jump: none, text: "Starts on {place_name(space, pieces, start)}" },
  ]
  var jumps = 0
  for moves in route.path.chunks_by(move => move.gait is :step) {
    if moves[0].gait is :step {
      lines.push(Line { jump: none, text: walk_text(space, pieces, moves) })
    }

    for move in moves {
      :jump(peak) = move.gait else continue
      jumps += 1
      lines.push(Line { jump: jumps, text: jump_text(space, pieces, move, peak) })
    }
  }

  nose = route.finish.nose
  goal: Text = if nose is none { " to {hazard.name}" } else { "" }
  match route.finish.pose {
    :lie => if nose is none { lines.push(Line { jump: none, text: "Chews {hazard.name}" }) }
    :stand(head) => lines.push(Line { jump: none, text: "Stands up {head - route.end.z} cm{goal}" })
    :leap(peak) =>
      lines.push(Line { jump: jumps + 1, text: "Leaps {peak - route.end.z} cm up{goal}" })
  }

  if nose is some(stretch) {
    for text in stretch_texts(space, pieces, stretch, hazard) {
      lines.push(Line { jump: none, text })
    }
  }

  lines
}
