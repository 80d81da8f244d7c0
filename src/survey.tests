import random
import ./escapes
import ./helpers { matted_plan, piece, random_plan, room_with, uneven_plan, without_craning }
import ./model { Model, Way }

test "he starts under a sofa if he fits there, or else on it, and never in a wall" {
  expect Survey.of(room_with(5, 5, [piece(:furniture, (0, 0, 2, 2), 10, 45)]))?.start.z == 0
  expect Survey.of(room_with(5, 5, [piece(:furniture, (0, 0, 2, 2), 9, 45)]))?.start.z == 45
  expect Survey.of(room_with(5, 5, [piece(:wall, (0, 0, 2, 2), 0, 0)])) is none
}

test "a wide rabbit who's put on the floor beside a bookcase doesn't start on top of it" {
  var drawn = room_with(9, 9, [piece(:furniture, (1, 0, 4, 8), 0, 200)])
  expect Survey.of(drawn)?.start.z == 0
  drawn.rabbit.smallest_gap = 11
  expect Survey.of(drawn)?.start.z is none

  // On its edge, he does.
  drawn.rabbit.x = 4
  expect Survey.of(drawn)?.start.z == 200
}

fn way_of(route: escapes.Route) -> Way {
  stretch_cm = route.finish.nose.map(nose => 10 * nose.squares()) else 0
  Way {
    jumps: route.jumps(),
    needs_craning: route.finish.pose is :stand(_) or stretch_cm > 0,
    lowers_nose: route.finish.nose is some(nose) and nose.lowered_by > 0,
    stretch_cm,
  }
}

// Compares the survey of each of `count` plans with the slow model's, with craning and without
// it. Some hazard among them has to take each number of jumps up to `most_jumps`.
fn expect_same_as_model(count: Size, most_jumps: Size, plan_from: fn(u64) -> Plan) {
  var answers = Set<Int?>()
  for seed in 0..count {
    drawn = plan_from(u64(seed))
    drawn.check()
    slow = Model.new(drawn)
    expected = slow.jumps()
    some(found) = Survey.of(drawn) else {
      expect expected.is_empty()
      continue
    }

    expect found.jumps.size == expected.size
    for place, least in found.jumps { expect expected.get((place.x, place.y, place.z)) == least }

    plain = Survey.of(without_craning(drawn)) else panic("he still fits")
    expect Survey { ..plain, space: found.space, findings: found.findings } == found
    hazards = drawn.pieces.filter(part => part.kind.is_hazard)
    for (survey, model) in [(found, slow), (plain, Model.new(without_craning(drawn)))] {
      ways = survey.findings.map(finding => finding.route.map(way_of))
      expect ways == hazards.map(hazard => model.best_way(hazard, expected))
      answers.extend(ways.map(way => way?.jumps))
    }

    // Craning only changes a route if it saves a jump.
    for index, finding in plain.findings {
      route = finding.route else continue
      better = found.findings[index].route else panic("craning made it safe")
      expect better == route or better.jumps() < route.jumps()
    }

    expect found.home_run.cm == slow.longest_run(expected, 0)
    expect found.longest_run.cm == slow.longest_run(expected, 999)
  }

  // The rooms have to be varied enough to mean something.
  expect answers.has(none)
  for jumps in 0..=most_jumps { expect answers.has(jumps) }
}

test "the slow model agrees on random rooms" {
  set_time_limit(120s)
  expect_same_as_model(600, 4, random_plan)
}

test "the slow model agrees on rooms that are measured to the centimetre" {
  set_time_limit(120s)
  expect_same_as_model(2000, 4, seed => uneven_plan(seed))
}

test "the slow model agrees on tall rooms, with a rabbit who jumps up to 142 cm" {
  set_time_limit(120s)
  expect_same_as_model(600, 3, seed => uneven_plan(seed, scale: 4))
}

test "the slow model agrees on rooms in which most pieces are tunnels, fences and pens" {
  set_time_limit(120s)
  kinds = [plan.Kind.tunnel, :fence, :pen, :tunnel]
  expect_same_as_model(800, 3, seed => {
    var drawn = uneven_plan(seed)
    for index, edit part in drawn.pieces {
      if part.kind.is_hazard or index >= 5 { continue }
      part.kind = kinds[(index + Int(seed)) % kinds.size]
      if part.kind is :fence { part.width = 1 }
    }

    drawn
  })
}

test "the slow model agrees on rooms with low furniture, a fence across them and many small hazards" {
  set_time_limit(120s)
  var finishes = Set<(Text, Bool)>()
  rooms = List.filled_by(400, seed => fenced_off(u64(seed)))
  expect_same_as_model(rooms.size, 2, seed => rooms[Int(seed)])

  // He has to get hazards in each pose, both with a stretch and without one.
  for drawn in rooms {
    found = Survey.of(drawn) else continue
    for route in found.findings.filter_map(finding => finding.route) {
      pose: Text = match route.finish.pose {
        :lie => "lie"
        :stand(_) => "stand"
        :leap(_) => "leap"
      }

      finishes.add((pose, route.finish.nose is none))
    }
  }

  expect finishes.size == 6
}

// A random room with a tall fence across it, gaps about as high as his nose, and a rabbit who fits
// through anything from 1 to 25 cm.
fn fenced_off(seed: u64) -> Plan {
  var rng = random.new(seed + 1), drawn = uneven_plan(seed)
  drawn.rabbit.smallest_gap = 1 + rng.below(25)
  drawn.pieces.truncate(4)
  for edit part in drawn.pieces {
    if part.low < 15 and not part.kind.is_hazard { part.low = min(rng.below(6), part.high - 1) }
  }

  drawn.pieces.push(
    if seed % 2 == 0 {
      piece(:fence, (4, 0, 1, 6), 0, 65)
    } else {
      piece(:fence, (0, 3, 8, 1), 0, 65)
    }
  )
  for _ in 0..8 {
    low = max(rng.below(70) - 20, 0)
    drawn.pieces.push(piece(:cable, (rng.below(8), rng.below(6), 1, 1), low, low + rng.below(10)))
  }

  drawn
}

test "the slow model agrees on rooms with mats and low platforms, and hazards below their tops" {
  set_time_limit(120s)
  expect_same_as_model(600, 2, matted_plan)

  // He has to lower his nose after a stretch of each length.
  var lengths = Set<Int>()
  for seed in 0..600 {
    found = Survey.of(matted_plan(u64(seed))) else continue
    for way in found.findings.filter_map(finding => finding.route.map(way_of)) {
      if way.lowers_nose { lengths.add(way.stretch_cm) }
    }
  }

  expect lengths.keys().sorted() == [10, 20, 30, 40, 50]
}

// His longest run at home, and anywhere.
fn runs_in(drawn: Plan) -> (Int, Int) {
  found = Survey.of(drawn) else panic("he fits")
  (found.home_run.cm, found.longest_run.cm)
}

test "his run is the length of his pen, until he can jump out of it" {
  expect runs_in(room_with(40, 12, [piece(:pen, (0, 0, 18, 10), 0, 80)])) == (180, 180)
  expect runs_in(room_with(40, 12, [piece(:pen, (0, 0, 18, 10), 0, 50)])) == (180, 400)
}

test "a run may be diagonal, or go under a sofa" {
  expect runs_in(room_with(11, 11, [])) == (151, 151)
  expect runs_in(room_with(30, 1, [piece(:furniture, (10, 0, 5, 1), 10, 40)])) == (300, 300)
  expect runs_in(room_with(30, 1, [piece(:furniture, (10, 0, 5, 1), 9, 40)])) == (100, 150)
}
