import ./driver { Driver, has_row }
import ./escapes
import ./helpers { cable_at, dividing_fence, piece, solid, usual_room, without_craning }
import ./plan { Cm, Plan }
import ./story
import ./survey { Survey }

// What the screen says beside the last piece, which is a hazard.
fn verdict(drawn: Plan) -> Text {
  var user = Driver(drawn)
  screen = user.press("")
  name = drawn.pieces[drawn.pieces.size - 1].name
  ["no jumps", "1 jump", "safe", "buried?"].first_where(words => has_row(screen, name, words))
    else panic("{screen}")
}

// The last `count` lines of the route to the only hazard.
fn ending(drawn: Plan, count: Size = 1) -> List<Text> {
  found = Survey.of(drawn) else panic("he fits")
  [escapes.Finding { piece: hazard, route: some(route) }] = found.findings else panic("one route")
  story.tell(found.space, drawn.pieces, route, drawn.pieces[hazard])
    .last_items(count)
    .map(line => line.text)
}

fn hanging_from(low: Cm) -> Piece { piece(:plant, (10, 4, 2, 2), low, 120) }

test "he stands up to a hanging plant with no jump, and a leap goes no higher for it" {
  expect verdict(usual_room([hanging_from(39)])) == "no jumps"
  expect ending(usual_room([hanging_from(39)])) == ["Stands up 40 cm to Plant"]
  expect verdict(usual_room([hanging_from(each(40, 68))])) == "1 jump"
  expect verdict(usual_room([hanging_from(69)])) == "safe"
  expect verdict(usual_room([hanging_from(15)])) == "no jumps"
  expect verdict(without_craning(usual_room([hanging_from(15)]))) == "1 jump"
}

test "standing lower than his smallest gap takes nothing away" {
  var drawn = usual_room([hanging_from(8)])
  drawn.rabbit.standing_height = each(0, 5, 9)
  expect ending(drawn) == ["Chews Plant"]
}

test "he stands up only until something is over any part of him" {
  // He's 20 cm wide, and only his east half is ever clear of the shelf.
  shelf = piece(:furniture, (0, 0, 19, 10), 30, 200)
  for (low, expected) in [(29, "no jumps"), (30, "safe")] {
    var drawn = usual_room([shelf, piece(:plant, (19, 4, 1, 1), Cm(low), 50)])
    (drawn.rabbit.smallest_gap, drawn.rabbit.stretch_length) = (11, 0)
    expect verdict(drawn) == expected
  }
}

test "he stands up from a top, as far as the ceiling" {
  stool = piece(:furniture, (10, 4, 2, 2), 0, 50)
  for (low, expected) in [(79, "1 jump"), (80, "safe")] {
    var drawn = usual_room([stool, piece(:cable, (10, 4, 1, 1), Cm(low), 80)])
    drawn.room.ceiling = 80
    expect verdict(drawn) == expected
  }
}

fn stretching(cm: plan.StretchCm, pieces: [Piece]) -> Plan {
  var drawn = usual_room(pieces)
  drawn.rabbit.stretch_length = cm
  drawn
}

test "he stretches through bars, as far as he can and no farther" {
  drawn = usual_room([dividing_fence(), cable_at(11, 4)])
  expect verdict(drawn) == "no jumps"
  expect ending(drawn) == ["Stretches 20 cm through Fence to Cable"]
  expect Survey.of(drawn).map(found => (found.home_run.cm, found.longest_run.cm)) == (137, 137)
  expect verdict(stretching(19, [dividing_fence(), cable_at(11, 4)])) == "safe"
  expect verdict(usual_room([dividing_fence(), cable_at(12, 4)])) == "safe"
  expect verdict(stretching(30, [dividing_fence(), cable_at(12, 4)])) == "no jumps"
}

test "his nose doesn't go through a solid fence or a wall" {
  barrier = each(solid(dividing_fence()), Piece { ..dividing_fence(), kind: :wall })
  expect verdict(stretching(each(20, 50), [barrier, cable_at(11, 4)])) == "safe"
}

test "he stands up or leaps to stretch over a board, but doesn't stretch down behind it" {
  fences = [dividing_fence(), solid(Piece { ..dividing_fence(), high: 30 })]
  expect verdict(usual_room(fences + [cable_at(11, 4)])) == "safe"
  expect verdict(usual_room(fences + [piece(:plant, (11, 4, 1, 1), 0, 29)])) == "safe"

  var drawn = usual_room(fences + [piece(:plant, (11, 4, 1, 1), 0, 50)])
  drawn.rabbit.standing_height = each(40, 33)
  expect verdict(drawn) == "no jumps"
  expect ending(drawn, 2) == ["Stands up 33 cm", "Stretches 20 cm through Fence to Plant"]
  drawn.rabbit.standing_height = 32
  expect verdict(drawn) == "1 jump"
  expect ending(drawn, 2) == ["Leaps 24 cm up", "Stretches 20 cm through Fence to Plant"]
}

test "he stretches under a bench if his nose fits, and no farther than he has to" {
  bench = piece(:furniture, (10, 0, 10, 10), each(7, 3), 45)
  for (x, cm) in [(10, 10), (11, 20)] {
    expect verdict(usual_room([bench, cable_at(x, 4)])) == "no jumps"
    expect ending(usual_room([bench, cable_at(x, 4)])) == ["Stretches {cm} cm to Cable"]
  }

  expect verdict(usual_room([bench, cable_at(12, 4)])) == "safe"
  expect verdict(usual_room([Piece { ..bench, low: 2 }, cable_at(each(10, 11, 12), 4)])) == "safe"
}

fn plant_on_stand(height: Cm) -> Plan {
  usual_room([
    piece(:furniture, (10, 4, 2, 2), 0, height),
    piece(:plant, (10, 4, 2, 2), height, height + 40),
  ])
}

test "he gets a plant that fills its stand if his nose clears the top" {
  expect [37, 38, 66, 67].map(height => verdict(plant_on_stand(height)))
    == ["no jumps", "1 jump", "1 jump", "safe"]
  expect ending(plant_on_stand(66), 2) == ["Leaps 60 cm up", "Stretches 10 cm to Plant"]

  // A stretch would save no jump here.
  expect ending(plant_on_stand(38)) == ["Chews Plant"]
}

test "he gets a cable on a sofa from the floor beside it, but not from under it" {
  sofa = piece(:furniture, (10, 0, 10, 10), 12, 30)
  expect verdict(usual_room([sofa, cable_at(11, 4, 30)])) == "no jumps"
  expect ending(usual_room([sofa, cable_at(11, 4, 30)]), 2)
    == ["Stands up 33 cm", "Stretches 20 cm to Cable"]
  expect verdict(usual_room([sofa, cable_at(each(12, 15), 4, 30)])) == "1 jump"

  var drawn = usual_room([sofa, cable_at(15, 4, 30)])
  drawn.rabbit.jump_height = 0
  expect verdict(drawn) == "safe"
}

test "his nose only gets into a hideout by its door" {
  hideout = Piece { ..piece(:hideout, (17, 3, 3, 3), 20, 22), opening: :east }
  expect verdict(stretching(each(20, 50), [hideout, cable_at(17, 4)])) == "safe"
  expect ending(usual_room([Piece { ..hideout, low: 3, opening: :west }, cable_at(17, 4)]))
    == ["Stretches 10 cm to Cable"]
}

test "he stretches along a tunnel that's too low for him, and names only the bars that he passes" {
  tunnel = Piece { ..piece(:tunnel, (10, 4, 1, 1), 5, 7), opening: :east }
  expect ending(usual_room([
    each(dividing_fence(), solid(dividing_fence())),
    tunnel,
    cable_at(11, 4),
  ])) == ["Stretches 20 cm to Cable"]
  expect ending(stretching(30, [
    piece(:pen, (0, 0, 9, 10), 0, 100),
    dividing_fence(),
    cable_at(11, 4),
  ])) == ["Stretches 30 cm through Pen and Fence to Cable"]
}

test "he doesn't stretch diagonally" {
  pen = piece(:pen, (0, 0, 5, 5), 0, 100)
  expect verdict(stretching(50, [pen, cable_at(6, 5)])) == "safe"
  expect verdict(stretching(50, [pen, cable_at(6, 4)])) == "no jumps"
}

test "a cable that's drawn among the bars is only called buried if his nose can't get it" {
  expect ending(usual_room([dividing_fence(), cable_at(10, 4)]))
    == ["Stretches 10 cm through Fence to Cable"]
  expect verdict(stretching(9, [dividing_fence(), cable_at(10, 4)])) == "buried?"
  expect verdict(usual_room([solid(dividing_fence()), cable_at(10, 4)])) == "buried?"
}

test "a rabbit who's lower than his nose has to stand up or leap to stretch" {
  var drawn = usual_room([dividing_fence(), cable_at(11, 4)])
  (drawn.rabbit.smallest_gap, drawn.rabbit.standing_height) = (2, 3)
  expect ending(drawn, 2) == ["Stands up 3 cm", "Stretches 20 cm through Fence to Cable"]
  drawn.rabbit.standing_height = 2
  expect verdict(drawn) == "1 jump"
  drawn.rabbit.jump_height = 0
  expect verdict(drawn) == "safe"
}

fn small_pen() -> Piece { piece(:pen, (0, 0, 6, 6), 0, 100) }
fn mat(height: Cm = 1) -> Piece { piece(:furniture, (0, 0, 6, 6), 0, height) }

test "from a mat in his pen, he gets a cable that's up to 10 cm below his feet" {
  expect verdict(usual_room([small_pen(), mat(each(1, 10)), cable_at(7, 2)])) == "no jumps"
  expect verdict(usual_room([small_pen(), mat(11), cable_at(7, 2)])) == "safe"
  expect verdict(usual_room([solid(small_pen()), mat(), cable_at(7, 2)])) == "safe"
  expect ending(usual_room([small_pen(), cable_at(7, 2)]))
    == ["Stretches 20 cm through Pen to Cable"]
}

test "lowering his nose makes a stretch no longer and no shorter" {
  expect verdict(stretching(19, [small_pen(), mat(), cable_at(7, 2)])) == "safe"
  expect verdict(usual_room([small_pen(), mat(), cable_at(8, 2)])) == "safe"
  expect verdict(stretching(30, [small_pen(), mat(), cable_at(8, 2)])) == "no jumps"
}

test "his nose has to get under a bench before he lowers it" {
  for (gap, expected) in [(4, "no jumps"), (3, "safe")] {
    bench = piece(:furniture, (7, 0, 4, 6), Cm(gap), 45)
    expect verdict(usual_room([small_pen(), mat(), bench, cable_at(7, 2)])) == expected
  }
}

test "he doesn't lower his nose into or through the top that he stands on" {
  expect verdict(usual_room([small_pen(), Piece { ..mat(), width: 10 }, cable_at(7, 2)]))
    == "buried?"

  drawn = usual_room([piece(:furniture, (5, 0, 10, 10), 2, 8), cable_at(7, 2)])
  expect verdict(drawn) == "safe"
  expect (Survey.of(drawn) else panic("he fits")).jumps_onto(7, 2, 8) == 1
}

test "the route says how far he lowers his nose, and names the bars that it passes" {
  expect ending(usual_room([small_pen(), mat(), cable_at(7, 2)]), 2)
    == ["Stretches 20 cm through Pen", "Lowers his nose 1 cm to Cable"]

  edging = piece(:fence, (7, 0, 1, 6), 0, 5)
  expect ending(usual_room([small_pen(), mat(9), edging, Piece { ..cable_at(7, 2), high: 2 }]), 2)
    == ["Stretches 20 cm through Pen", "Lowers his nose 7 cm through Fence to Cable"]
}

test "he lowers his nose to a plant that ends below his mat's top, but not to one that's as high" {
  plant = piece(:plant, (7, 2, 1, 1), 0, 4)
  drawn = usual_room([small_pen(), mat(5), plant])
  expect verdict(drawn) == "no jumps"
  expect ending(drawn, 2) == ["Stretches 20 cm through Pen", "Lowers his nose 1 cm to Plant"]
  expect ending(usual_room([small_pen(), mat(5), Piece { ..plant, high: 5 }]))
    == ["Stretches 20 cm through Pen to Plant"]
}

test "he only lowers his nose if that saves a jump" {
  // Getting off the mat would be one.
  expect ending(usual_room([mat(), cable_at(7, 2)])) == ["Lowers his nose 1 cm to Cable"]

  // One jump takes him to the cable, or to a second mat right beside it.
  expect ending(usual_room([mat(), Piece { ..mat(), x: 7, width: 3 }, cable_at(10, 2)]))
    == ["Chews Cable"]
}

test "he gets the end of a cable that sticks out from under his mat" {
  expect ending(usual_room([mat(), piece(:cable, (0, 2, 7, 1), 0, 0)]), 2)
    == ["Stretches 10 cm", "Lowers his nose 1 cm to Cable"]
}

test "he doesn't lower his nose during a leap, so a cable behind bars and a 5 cm board is safe" {
  board = solid(Piece { ..small_pen(), high: 5 })
  expect verdict(usual_room([small_pen(), board, cable_at(7, 2)])) == "safe"
}

test "he lowers his nose behind a board only if he rests as high as its top" {
  board = solid(Piece { ..small_pen(), high: 5 })
  expect verdict(usual_room([small_pen(), board, mat(5), cable_at(7, 2)])) == "no jumps"
  expect verdict(usual_room([small_pen(), board, mat(4), cable_at(7, 2)])) == "safe"
}
