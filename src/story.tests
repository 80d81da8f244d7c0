import ./example
import ./helpers { piece, room_with }
import ./plan { Plan }
import ./survey { Survey }

fn story_of(drawn: Plan, name: Str) -> List<Text> {
  found = Survey.of(drawn) else panic("he fits")
  finding = found.findings.first_where(one => drawn.pieces[one.piece].name == name)
    else panic("it's listed")
  route = finding.route else return []
  tell(found.space, drawn.pieces, route, drawn.pieces[finding.piece]).map(line => {
    if line.jump is some(number) { "{number} {line.text}" } else { line.text }
  })
}

test "the example's rabbit gets out by his hideout, and up by the chair" {
  expect story_of(example.living_room(), "Monstera") == [
    "Starts on the floor",
    "Walks 105 cm",
    "1 Jumps onto Hideout: 28 cm up, 10 cm across",
    "Walks 52 cm",
    "2 Jumps over Pen onto the floor: 52 cm up, 40 cm across, 80 cm down",
    "Walks 166 cm",
    "3 Jumps onto Chair: 46 cm up, 10 cm across",
    "4 Jumps onto Desk: 28 cm up, 30 cm across",
    "Walks 48 cm",
    "5 Jumps onto Stand: 36 cm up, 40 cm across",
    "Walks 28 cm",
    "Chews Monstera",
  ]
  expect story_of(example.living_room(), each("Ivy", "TV cable")) == []
}

test "a route names what he goes through and under, and ends with any leap" {
  tunnel = Piece { ..piece(:tunnel, (2, 0, 3, 1), 15, 17), opening: :east }
  desk = piece(:furniture, (6, 0, 4, 1), 70, 74)
  expect story_of(room_with(10, 1, [tunnel, desk, piece(:cable, (8, 0, 1, 1), 30, 74)]), "Cable")
    == [
      "Starts on the floor",
      "Walks 80 cm, going in Tunnel and under Furniture",
      "1 Leaps 21 cm up to Cable",
    ]
}
