// The plan as the user drew it, and as it's saved. Positions and sizes on the floor are in squares.
// Heights, abilities and the width of a panel are in centimetres.
import json { Json }
import ./area { Area, Side }

// These ranges are far beyond any apartment and any rabbit.
pub const max_squares = 300
pub const max_cm = 500

pub const max_standing_cm = 100
pub const max_stretch_cm = 50

pub type Position = Int where 0 <= it < max_squares
pub type Squares = Int where 1 <= it <= max_squares
pub type Cm = Int where 0 <= it <= max_cm
pub type PositiveCm = Int where 1 <= it <= max_cm
pub type StandingCm = Int where 0 <= it <= max_standing_cm
pub type StretchCm = Int where 0 <= it <= max_stretch_cm

pub data Room { width: Squares, depth: Squares, ceiling: PositiveCm }

pub data Rabbit {
  x: Position,
  y: Position,
  jump_height: Cm,
  jump_length: Cm,
  smallest_gap: PositiveCm,
  standing_height: StandingCm = 40,
  stretch_length: StretchCm = 20,
}

pub table Kind | title: Str  | is_hazard: Bool {
  furniture    | "Furniture" | false
  hideout      | "Hideout"   | false
  tunnel       | "Tunnel"    | false
  pen          | "Pen"       | false
  fence        | "Fence"     | false
  wall         | "Wall"      | false
  cable        | "Cable"     | true
  plant        | "Plant"     | true
}

// What a pen or a fence is made of. That only matters to his nose, and to the list of panels.
pub table Fencing | adjective: Str {
  bars            | "barred"
  solid           | "solid"
}

// What `low` and `high` mean depends on the kind:
// - Furniture, and the roof of a hideout or a tunnel, is solid between them.
// - A pen or a fence stands on the floor and is `high` tall. A pen's area is its inside.
// - A wall goes from the floor to the ceiling, and uses neither.
// - A hazard can be chewed anywhere between them.
pub data Piece {
  name: Text,
  kind: Kind,
  x: Position,
  y: Position,
  width: Squares,
  depth: Squares,
  low: Cm = 0,
  high: Cm = 0,
  // A hideout is open on this side, and a tunnel on this one and its opposite.
  opening: Side = :south,
  // Only a pen or a fence uses this.
  fencing: Fencing = :bars,
}

pub data Plan { room: Room, rabbit: Rabbit, panel_width: PositiveCm, pieces: List<Piece> }

pub Plan is Json { is_saved = true }

// Why a plan can't be used, in words for the user.
pub data Invalid { message: Text }

pub fn Room.area(self) -> Area { Area { left: 0, top: 0, right: @width, bottom: @depth } }

pub fn Piece.area(self) -> Area {
  Area { left: @x, top: @y, right: @x + @width, bottom: @y + @depth }
}

pub fn Piece.is_solid_fence(self) -> Bool { @kind is :pen | :fence and @fencing is :solid }

// The squares that a pen's or a fence's panels stand on. A pen's may be outside the room.
pub fn Piece.fence_strips(self) -> List<Area> {
  match @kind {
    :pen => @area().ring()
    :fence => [@area()]
    else => []
  }
}

pub fn Piece.has_fence_at(self, square: Area) -> Bool {
  @fence_strips().any(strip => strip.contains(square))
}

fn Piece.problem(self, room: Room) -> Str? {
  if not room.area().contains(@area()) { return "would stick out of the room" }
  if @high > room.ceiling { return "would be higher than the ceiling" }
  match @kind {
    :furniture | :hideout | :tunnel if @high <= @low =>
      "needs a top that's above the gap beneath it"
    :pen | :fence if @high == 0 => "needs a height"
    :fence if @width > 1 and @depth > 1 => "has to be a straight line"
    :cable | :plant if @high < @low => "has its highest point below its lowest"
    else => none
  }
}

pub fn Plan.new() -> Plan {
  Plan {
    room: Room { width: 40, depth: 32, ceiling: 300 },
    rabbit: Rabbit { x: 2, y: 2, jump_height: 60, jump_length: 90, smallest_gap: 9 },
    panel_width: 60,
    pieces: [],
  }
}

// Every plan that's loaded or edited has to pass this.
pub fn Plan.check(self) {
  if not @room.area().contains(Area.square(@rabbit.x, @rabbit.y)) {
    fail Invalid { message: "The rabbit would be outside the room." }
  }

  for piece in @pieces {
    if piece.name.is_blank() { fail Invalid { message: "Every piece needs a name." } }
    if piece.problem(@room) is some(problem) { fail Invalid { message: "{piece.name} {problem}." } }
  }
}

pub fn Plan.to_json(self) -> Text { json.pretty(json.encode(self)) + "\n" }

pub fn Plan.from_json(saved: [u8]) -> Plan {
  plan = json.decode_saved<Plan>(saved) catch e { fail Invalid { message: "{e}" } }
  plan.check()
  plan
}
