// The things that stand on the bench. Every length is a whole number of millimeters, which is as
// finely as anyone can set a holder on a classroom rail.
import json { Json }

pub const longest_rail = 2000
pub const widest = 100
pub const shortest_focal = 20
pub const longest_focal = 1000
pub const tallest = 50
pub const steepest = 100

pub type Position = Int where 0 <= it <= longest_rail
pub type Diameter = Int where 1 <= it <= widest
pub type Height = Int where 1 <= it <= tallest

// A diverging lens has a negative focal length.
pub type Focal = Int
  where -longest_focal <= it <= -shortest_focal or shortest_focal <= it <= longest_focal

// This is in tenths of a degree.
pub type Angle = Int where 1 <= it <= steepest

// The object stands on the axis. A distant one has only an angle, but it remembers its position
// and height for when it's brought back to the rail.
pub data Object {
  position: Position = 100,
  height: Height = 20,
  is_distant: Bool = false,
  angle: Angle = 20,
}

// Where on the rail the light sets out from.
pub fn Object.start(self) -> Position {
  if @is_distant { 0 } else { @position }
}

// A near object's height, or the slope of the line to a distant one's tip.
pub fn Object.extent(self) -> F64 {
  if @is_distant { (F64(@angle) / 10.0).to_radians().tan() } else { F64(@height) }
}

// `stock` is how many of the kind there are to put on the bench.
pub table Kind | stock: Int {
  lens         | 6
  opening      | 4
  screen       | 1
}

pub type Shape = lens(focal: Focal, diameter: Diameter) | opening(diameter: Diameter) | screen

pub fn Shape.kind(self) -> Kind {
  match self {
    :lens(_, _) => :lens
    :opening(_) => :opening
    :screen => :screen
  }
}

// A part keeps its id, and so its name, wherever it's moved to.
pub data Id { kind: Kind, number: Int }

// The letter or digit that's painted on the part's carrier.
pub fn Id.mark(self) -> Text {
  match @kind {
    :lens => "{Char(u8(64 + @number))}"
    :opening => "{@number}"
    :screen => "S"
  }
}

pub fn Id.name(self) -> Text {
  match @kind {
    :lens => "Lens {@mark()}"
    :opening => "Opening {@mark()}"
    :screen => "Screen"
  }
}

pub data Part { number: Int, position: Position, shape: Shape }
  where 1 <= number <= shape.kind().stock

pub fn Part.id(self) -> Id { Id { kind: @shape.kind(), number: @number } }
pub fn Part.name(self) -> Text { @id().name() }
pub fn Part.is_lens(self) -> Bool { @shape is :lens(_, _) }

// A reader can tell any two parts of a bench apart by their names.
pub proof fn names_differ(one: Part, other: Part) {
  claim (one.name() == other.name()) == (one.id() == other.id())
}

pub fn Part.focal(self) -> Focal? {
  if @shape is :lens(focal, _) { focal } else { none }
}

// The width of the hole that light can pass through. A screen has none.
pub fn Part.diameter(self) -> Diameter? {
  match @shape {
    :lens(_, diameter) | :opening(diameter) => diameter
    :screen => none
  }
}

// A lens by itself, whether it's on the rail or in the box.
pub data Lens { number: Int, focal: Focal, diameter: Diameter } where 1 <= number <= Kind.lens.stock

pub fn Lens.id(self) -> Id { Id { kind: :lens, number: @number } }

pub fn Lens.at(self, position: Position) -> Part {
  Part { number: @number, position, shape: :lens(@focal, @diameter) }
}

pub fn Part.lens(self) -> Lens? {
  if @shape is :lens(focal, diameter) { Lens { number: @number, focal, diameter } } else { none }
}

pub Lens is Json
pub Object is Json
pub Shape is Json
pub Part is Json
