// Forms for typing in measurements. Everything is typed in centimetres.
import ./area { Area, square_cm }
import ./plan {
  Fencing, Invalid, Kind, Piece, Plan, Rabbit, Room, max_cm, max_squares, max_standing_cm,
  max_stretch_cm,
}
import ./sketch

// What a measurement sets. It's a multiple of `unit`, from `least` to `most` of those.
table Slot        | unit: Int | least: Int | most: Int {
  width           | square_cm | 1          | max_squares
  depth           | square_cm | 1          | max_squares
  low             | 1         | 0          | max_cm
  high            | 1         | 0          | max_cm
  jump_height     | 1         | 0          | max_cm
  jump_length     | 1         | 0          | max_cm
  smallest_gap    | 1         | 1          | max_cm
  standing_height | 1         | 0          | max_standing_cm
  stretch_length  | 1         | 0          | max_stretch_cm
  room_width      | square_cm | 1          | max_squares
  room_depth      | square_cm | 1          | max_squares
  ceiling         | 1         | 1          | max_cm
  panel_width     | 1         | 1          | max_cm
}

type Question = name | fencing | measurement(Slot)

pub type Field {
  question: Question,
  pub readonly label: Text,
  pub readonly text: Text,
  is_typed: Bool = false,
}

// What's shown after the answer.
pub fn Field.hint(self) -> Str {
  match @question {
    :name => ""
    :fencing => "(type b or s)"
    :measurement(_) => "cm"
  }
}

// What a form is for.
type Subject = rabbit | room | piece(index: Size) | new_piece(offered: Piece, is_on_floor: Bool)

pub type Form {
  pub readonly title: Text,
  pub readonly fields: List<Field>,
  pub readonly current: Size = 0,
  // Typing replaces a field's text, until it has been edited.
  pub readonly is_fresh: Bool = true,
  subject: Subject,
  // The plan that the answers go into.
  draft: Plan,
}

fn field(slot: Slot, label: Str, value: Int) -> Field {
  Field { question: :measurement(slot), label, text: "{value * slot.unit}" }
}

table height_labels(kind: Kind) -> (Str?, Str?) {
  :furniture          => ("Gap beneath", "Height of the top")
  :hideout or :tunnel => ("Height inside", "Height of the roof")
  :pen or :fence      => (none, "Height")
  :wall               => (none, none)
  :cable or :plant    => ("Lowest point", "Highest point")
}

fn piece_fields(piece: Piece) -> List<Field> {
  var fields: List<Field> = [Field { question: :name, label: "Name", text: piece.name }]
  (low, high) = height_labels(piece.kind)
  if low is some(label) { fields.push(field(:low, label, piece.low)) }
  if high is some(label) { fields.push(field(:high, label, piece.high)) }
  fields.push(field(:width, "Size across the map", piece.width))
  fields.push(field(:depth, "Size down the map", piece.depth))
  if piece.kind is :pen | :fence {
    fields.push(Field { question: :fencing, label: "Bars or solid", text: piece.fencing.name })
  }

  fields
}

pub fn Form.for_piece(draft: Plan, index: Size) -> Form {
  piece = draft.pieces[index]
  Form { title: piece.kind.title, fields: piece_fields(piece), subject: :piece(index), draft }
}

pub fn Form.for_new_piece(draft: Plan, kind: Kind, part: Area, is_on_floor: Bool) -> Form {
  offered = sketch.new_piece(draft, kind, part, is_on_floor)
  fields = piece_fields(offered)
  Form { title: kind.title, fields, subject: :new_piece(offered, is_on_floor), draft }
}

pub fn Form.for_rabbit(draft: Plan) -> Form {
  fields: List<Field> = [
    field(:jump_height, "How high he jumps", draft.rabbit.jump_height),
    field(:jump_length, "How far he jumps", draft.rabbit.jump_length),
    field(:smallest_gap, "Smallest gap he fits", draft.rabbit.smallest_gap),
    field(:standing_height, "How tall he stands", draft.rabbit.standing_height),
    field(:stretch_length, "How far he stretches", draft.rabbit.stretch_length),
  ]
  Form { title: "Rabbit", fields, subject: :rabbit, draft }
}

pub fn Form.for_room(draft: Plan) -> Form {
  fields: List<Field> = [
    field(:room_width, "Size across the map", draft.room.width),
    field(:room_depth, "Size down the map", draft.room.depth),
    field(:ceiling, "Height of the ceiling", draft.room.ceiling),
    field(:panel_width, "Width of a fence panel", draft.panel_width),
  ]
  Form { title: "Room", fields, subject: :room, draft }
}

pub fn Form.go_to_next(edit self, direction: Int) {
  @current = (@current + direction).floor_mod(@fields.size)
  @is_fresh = true
}

pub fn Form.type_char(edit self, char: Char) {
  if char.is_unsafe_to_print() { return }
  if @is_fresh { @fields[@current].text.clear() }
  @fields[@current].text.push_char(char)
  @fields[@current].is_typed = true
  @is_fresh = false
}

pub fn Form.erase_char(edit self) {
  _ = @fields[@current].text.pop()
  @fields[@current].is_typed = true
  @is_fresh = false
}

// A height that's typed counts even if it's the one that was offered.
fn Form.has_typed_height(self) -> Bool {
  @fields.any(entry => entry.is_typed and entry.question is :measurement(:low | :high))
}

// The position of the piece that's being edited, if one of its heights was typed.
pub fn Form.piece_with_typed_height(self) -> Size? {
  if @subject is :piece(index) and @has_typed_height() { index } else { none }
}

fn measurement(entry: Field, slot: Slot) -> Int {
  (least, most) = (slot.least * slot.unit, slot.most * slot.unit)
  if entry.text.trim().to_int() is some(cm) and least <= cm <= most and cm % slot.unit == 0 {
    return cm / slot.unit
  }

  kind = if slot.unit == 1 { "a whole number" } else { "a multiple of {slot.unit}" }
  fail Invalid { message: "\"{entry.label}\" has to be {kind} from {least} to {most}." }
}

// The first letters of either word will do.
fn fencing(entry: Field) -> Fencing {
  typed = entry.text.trim().lower_ascii()
  Fencing.all.first_where(one => not typed.is_empty() and one.name.starts_with(typed))
    else fail Invalid { message: "\"{entry.label}\" has to be bars or solid." }
}

// This has only what the form asked for.
data Answers { name: Text? = none, fencing: Fencing? = none, measurements: Map<Slot, Int> = Map() }

// This fails at the first field that's wrong.
fn Form.answers(self) -> Answers {
  var answers = Answers {}
  for entry in @fields {
    match entry.question {
      :name => answers.name = entry.text.trim()
      :fencing => answers.fencing = fencing(entry)
      :measurement(slot) => answers.measurements[slot] = measurement(entry, slot)
    }
  }

  answers
}

fn Answers.applied_to(self, piece: Piece) -> Piece {
  sketch.open_lengthwise(Piece {
    ..piece,
    name: @name else piece.name,
    width: @measurements[:width],
    depth: @measurements[:depth],
    low: @measurements.get(:low) else piece.low,
    high: @measurements.get(:high) else piece.high,
    fencing: @fencing else piece.fencing,
  })
}

// The draft with the answers in it. It still has to pass `Plan.check`.
pub fn Form.filled_in(self) -> Plan {
  answers = @answers()
  measured = answers.measurements
  var drawn = @draft
  match @subject {
    :rabbit => drawn.rabbit = Rabbit {
      ..drawn.rabbit,
      jump_height: measured[:jump_height],
      jump_length: measured[:jump_length],
      smallest_gap: measured[:smallest_gap],
      standing_height: measured[:standing_height],
      stretch_length: measured[:stretch_length],
    }
    :room => {
      drawn.room = Room {
        width: measured[:room_width],
        depth: measured[:room_depth],
        ceiling: measured[:ceiling],
      }

      drawn.panel_width = measured[:panel_width]
    }
    :piece(index) => drawn.pieces[index] = answers.applied_to(drawn.pieces[index])
    :new_piece(offered, is_on_floor) => {
      var piece = answers.applied_to(offered)

      // The heights that were offered only suit the size that was drawn.
      if piece.area() != offered.area() and not @has_typed_height() {
        piece = sketch.at_usual_height(drawn, piece, is_on_floor)
      }

      drawn.pieces.push(piece)
    }
  }

  drawn
}
