// Forms for typing in measurements. Everything is typed in centimetres.
import ./area { square_cm }
import ./plan { Fencing, Invalid, Kind, Plan, max_cm, max_squares, max_standing_cm, max_stretch_cm }
import ./sketch

// What a measurement sets. It's a multiple of `unit`, from `least` to `most` of those.
table Slot        | unit: Int | least: Int | most: Int {
  width           | square_cm | 1          | max_squares
  depth           | square_cm | 1          | max_squares
  low             | 1         | 0          | max_cm
  high            | 1         | 0          | max_cm
  jump_height     | 1         | 0          | max_cm
  jump_length     | 1         | 0          | max_cm
  smallest_gap    | 1         | 1          | max_cm
  standing_height | 1         | 0          | max_standing_cm
  stretch_length  | 1         | 0          | max_stretch_cm
  room_width      | square_cm | 1          | max_squares
  room_depth      | square_cm | 1          | max_squares
  ceiling         | 1         | 1          | max_cm
  panel_width     | 1         | 1          | max_cm
}

type Question = name | fencing | measurement(Slot)

pub type Field {
  question: Question,
  pub readonly label: Text,
  pub readonly text: Text,
  is_typed: Bool = false,
}

// What's shown after the answer.
pub fn Field.hint(self) -> Str {
  match @question {
    :name => ""
    :fencing => "(type b or s)"
    :measurement(_) => "cm"
  }
}

pub type Form {
  pub readonly title: Text,
  pub readonly fields: List<Field>,
  pub readonly current: Size = 0,
  // Typing replaces a field's text, until it has been edited.
  pub readonly is_fresh: Bool = true,
  // The plan that the answers go into, and which of its pieces they're about.
  draft: Plan,
  piece: Size = 0,
}

fn field(slot: Slot, label: Str, value: Int) -> Field {
  Field { question: :measurement(slot), label, text: "{value * slot.unit}" }
}

table height_labels(kind: Kind) -> (Str?, Str?) {
  :furniture          => ("Gap beneath", "Height of the top")
  :hideout or :tunnel => ("Height inside", "Height of the roof")
  :pen or :fence      => (none, "Height")
  :wall               => (none, none)
  :cable or :plant    => ("Lowest point", "Highest point")
}

pub fn Form.for_piece(draft: Plan, index: Size) -> Form {
  piece = draft.pieces[index]
  var fields: List<Field> = [Field { question: :name, label: "Name", text: piece.name }]
  (low, high) = height_labels(piece.kind)
  if low is some(label) { fields.push(field(:low, label, piece.low)) }
  if high is some(label) { fields.push(field(:high, label, piece.high)) }
  fields.push(field(:width, "Size across the map", piece.width))
  fields.push(field(:depth, "Size down the map", piece.depth))
  if piece.kind is :pen | :fence {
    fields.push(Field { question: :fencing, label: "Bars or solid", text: piece.fencing.name })
  }

  Form { title: piece.kind.title, fields, draft, piece: index }
}

pub fn Form.for_rabbit(draft: Plan) -> Form {
  fields: List<Field> = [
    field(:jump_height, "How high he jumps", draft.rabbit.jump_height),
    field(:jump_length, "How far he jumps", draft.rabbit.jump_length),
    field(:smallest_gap, "Smallest gap he fits", draft.rabbit.smallest_gap),
    field(:standing_height, "How tall he stands", draft.rabbit.standing_height),
    field(:stretch_length, "How far he stretches", draft.rabbit.stretch_length),
  ]
  Form { title: "Rabbit", fields, draft }
}

pub fn Form.for_room(draft: Plan) -> Form {
  fields: List<Field> = [
    field(:room_width, "Size across the map", draft.room.width),
    field(:room_depth, "Size down the map", draft.room.depth),
    field(:ceiling, "Height of the ceiling", draft.room.ceiling),
    field(:panel_width, "Width of a fence panel", draft.panel_width),
  ]
  Form { title: "Room", fields, draft }
}

pub fn Form.go_to_next(edit self, direction: Int) {
  @current = (@current + direction).floor_mod(@fields.size)
  @is_fresh = true
}

pub fn Form.type_char(edit self, char: Char) {
  if char.is_unsafe_to_print() { return }
  if @is_fresh { @fields[@current].text.clear() }
  @fields[@current].text.push_char(char)
  @fields[@current].is_typed = true
  @is_fresh = false
}

pub fn Form.erase_char(edit self) {
  _ = @fields[@current].text.pop()
  @fields[@current].is_typed = true
  @is_fresh = false
}

// Whether a height of the piece at `index` was typed, even if it's the one that was offered.
pub fn Form.has_typed_height_of(self, index: Size) -> Bool {
  index == @piece
    and @fields.any(entry => entry.is_typed and entry.question is :measurement(:low | :high))
}

fn measurement(entry: Field, slot: Slot) -> Int {
  (least, most) = (slot.least * slot.unit, slot.most * slot.unit)
  if entry.text.trim().to_int() is some(cm) and least <= cm <= most and cm % slot.unit == 0 {
    return cm / slot.unit
  }

  kind = if slot.unit == 1 { "a whole number" } else { "a multiple of {slot.unit}" }
  fail Invalid { message: "\"{entry.label}\" has to be {kind} from {least} to {most}." }
}

// The first letters of either word will do.
fn fencing(entry: Field) -> Fencing {
  typed = entry.text.trim().lower_ascii()
  Fencing.all.first_where(one => not typed.is_empty() and one.name.starts_with(typed))
    else fail Invalid { message: "\"{entry.label}\" has to be bars or solid." }
}

// The draft with the answers in it. It still has to pass `Plan.check`.
pub fn Form.filled_in(self) -> Plan {
  var drawn = @draft
  for entry in @fields {
    :measurement(slot) = entry.question else {
      if entry.question is :name { drawn.pieces[@piece].name = entry.text.trim() }
      if entry.question is :fencing { drawn.pieces[@piece].fencing = fencing(entry) }
      continue
    }

    value = measurement(entry, slot)
    match slot {
      :width => drawn.pieces[@piece].width = value
      :depth => drawn.pieces[@piece].depth = value
      :low => drawn.pieces[@piece].low = value
      :high => drawn.pieces[@piece].high = value
      :jump_height => drawn.rabbit.jump_height = value
      :jump_length => drawn.rabbit.jump_length = value
      :smallest_gap => drawn.rabbit.smallest_gap = value
      :standing_height => drawn.rabbit.standing_height = value
      :stretch_length => drawn.rabbit.stretch_length = value
      :room_width => drawn.room.width = value
      :room_depth => drawn.room.depth = value
      :ceiling => drawn.room.ceiling = value
      :panel_width => drawn.panel_width = value
    }
  }

  if @fields.any(entry => entry.question is :measurement(:width)) {
    drawn.pieces[@piece] = sketch.open_lengthwise(drawn.pieces[@piece])
  }

  drawn
}
