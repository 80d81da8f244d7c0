import ./driver { Driver, has_row }
import ./escapes
import ./helpers { piece, usual_room, without_reach }
import ./plan { Cm, Plan }
import ./story
import ./survey { Survey }

// What the screen says beside the last piece, which is a hazard.
fn verdict(drawn: Plan) -> Text {
  var user = Driver(drawn)
  screen = user.press("")
  name = drawn.pieces[drawn.pieces.size - 1].name
  ["no jumps", "1 jump", "safe", "buried?"].first_where(words => has_row(screen, name, words))
    else panic("{screen}")
}

// The last `count` lines of the route to the only hazard.
fn ending(drawn: Plan, count: Size = 1) -> List<Text> {
  found = Survey.of(drawn) else panic("he fits")
  [escapes.Finding { piece: hazard, route: some(route) }] = found.findings else panic("one route")
  story.tell(found.space, drawn.pieces, route, drawn.pieces[hazard])
    .last_items(count)
    .map(line => line.text)
}

fn hanging_from(low: Cm) -> Piece { piece(:plant, (10, 4, 2, 2), low, 120) }

test "he stands up to a hanging plant with no jump, and a leap goes no higher for it" {
  expect verdict(usual_room([hanging_from(39)])) == "no jumps"
  expect ending(usual_room([hanging_from(39)])) == ["Stands up 40 cm to Plant"]
  expect verdict(usual_room([hanging_from(each(40, 68))])) == "1 jump"
  expect verdict(usual_room([hanging_from(69)])) == "safe"
  expect verdict(usual_room([hanging_from(15)])) == "no jumps"
  expect verdict(without_reach(usual_room([hanging_from(15)]))) == "1 jump"
}

test "standing lower than his smallest gap takes nothing away" {
  var drawn = usual_room([hanging_from(8)])
  drawn.rabbit.standing_height = each(0, 5, 9)
  expect ending(drawn) == ["Chews Plant"]
}

test "he stands up only until something is over any part of him" {
  // He's 20 cm wide, and only his east half is ever clear of the shelf.
  shelf = piece(:furniture, (0, 0, 19, 10), 30, 200)
  for (low, expected) in [(29, "no jumps"), (30, "safe")] {
    var drawn = usual_room([shelf, piece(:plant, (19, 4, 1, 1), Cm(low), 50)])
    drawn.rabbit.smallest_gap = 11
    expect verdict(drawn) == expected
  }
}

test "he stands up from a top, as far as the ceiling" {
  stool = piece(:furniture, (10, 4, 2, 2), 0, 50)
  for (low, expected) in [(79, "1 jump"), (80, "safe")] {
    var drawn = usual_room([stool, piece(:cable, (10, 4, 1, 1), Cm(low), 80)])
    drawn.room.ceiling = 80
    expect verdict(drawn) == expected
  }
}
