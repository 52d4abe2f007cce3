// The lie of the land. There's a fence around it, and nothing else gets in a child's way.
import ./rule { Surface }

pub const width = 78
pub const height = 40

type X = Int where 0 <= it < width
type Y = Int where 0 <= it < height

pub data Spot { x: X, y: Y }

// A diagonal step counts as one.
pub fn Spot.steps_to(self, other: Spot) -> Int {
  claim every steps: Int {
    (result <= steps) == (-steps <= @x - other.x <= steps and -steps <= @y - other.y <= steps)
  }

  max((@x - other.x).abs(), (@y - other.y).abs())
}

// The square of the distance as the crow flies.
pub fn Spot.gap_squared(self, other: Spot) -> Int { (@x - other.x).pow(2) + (@y - other.y).pow(2) }

pub fn Spot.steps_to_fence(self) -> Int { min(min(@x, width - 1 - @x), min(@y, height - 1 - @y)) }

pub table Direction | short: Str | dx: Int | dy: Int {
  north             | "n"        | 0       | -1
  south             | "s"        | 0       | 1
  east              | "e"        | 1       | 0
  west              | "w"        | -1      | 0
  northeast         | "ne"       | 1       | -1
  northwest         | "nw"       | -1      | -1
  southeast         | "se"       | 1       | 1
  southwest         | "sw"       | -1      | 1
}

// Returns none if the fence is in the way.
pub fn Spot.step(self, direction: Direction) -> Spot? {
  Spot { x: try X.of(@x + direction.dx), y: try Y.of(@y + direction.dy) }
}

// The nearest point of the compass, which always leads closer. Returns none if it's the same spot.
pub fn Spot.direction_to(self, goal: Spot) -> Direction? {
  across = goal.x - @x
  down = goal.y - @y
  dx = if 2 * across.abs() < down.abs() { 0 } else { across.sign() }
  dy = if 2 * down.abs() < across.abs() { 0 } else { down.sign() }
  Direction.all.first_where(each => each.dx == dx and each.dy == dy)
}

pub fn Spot.bearing_of(self, other: Spot) -> Text {
  direction = @direction_to(other) else return "right here"
  "{@steps_to(other).with_noun("step", "steps")} {direction.name}"
}

pub fn Spot.step_toward(self, goal: Spot) -> Spot? { @step(try @direction_to(goal)) }

// Each place is an oval, and the rest of the playground is tarmac.
pub table Place | surface: Surface | x: X | y: Y | half_width: Int | half_height: Int {
  meadow        | :grass           | 13   | 7    | 12              | 6
  lawn          | :grass           | 40   | 5    | 7               | 3
  sandpit       | :sand            | 65   | 7    | 10              | 5
  dunes         | :sand            | 20   | 21   | 6               | 3
  yard          | :tarmac          | 39   | 20   | 5               | 2
  slide         | :climbing_frame  | 58   | 19   | 5               | 2
  castle        | :climbing_frame  | 11   | 33   | 8               | 4
  gate          | :tarmac          | 39   | 37   | 4               | 2
  orchard       | :grass           | 65   | 32   | 11              | 6
}

pub fn Place.middle(self) -> Spot { Spot { x: @x, y: @y } }

pub fn Place.covers(self, spot: Spot) -> Bool {
  across = (spot.x - @x) * @half_height
  down = (spot.y - @y) * @half_width
  across.pow(2) + down.pow(2) < (@half_width * @half_height).pow(2)
}

pub fn Spot.surface(self) -> Surface {
  Place.all.first_where(place => place.covers(self))?.surface else :tarmac
}

// The most that so many steps can do is to bring each coordinate that much closer to the middle's.
fn Spot.can_reach(self, place: Place, steps: Int) -> Bool {
  place.covers(Spot {
    x: place.x.clamp(@x - steps, @x + steps),
    y: place.y.clamp(@y - steps, @y + steps),
  })
}

// The place that takes the fewest steps to set foot in. A tie goes to the one that's listed first.
pub fn Spot.nearest_place(self) -> Place {
  var steps = 0
  loop {
    if Place.all.first_where(place => @can_reach(place, steps)) is some(place) { return place }
    steps += 1
  }
}

test "stepping toward a spot gets there by a shortest way" (start: Spot, goal: Spot) {
  var spot = start
  for _ in 0..start.steps_to(goal) { spot = spot.step_toward(goal) else panic("it's stuck") }
  expect spot == goal and spot.step_toward(goal) is none
}

test "from every spot, the nearest place is the first that takes the fewest steps to set foot in" {
  spots = List.filled_by(width * height, i => Spot { x: i % width, y: i / width })
  grounds = Place.all.map(place => spots.filter(spot => place.covers(spot)))
  for spot in spots {
    steps = grounds.map(inside => inside.map(other => spot.steps_to(other)).min())
    fewest = steps.filter_map(count => count).min()
    expect Int(spot.nearest_place()) == steps.find(fewest)
  }
}

test "places don't overlap" (spot: Spot) {
  expect Place.all.count(place => place.covers(spot)) <= 1
}

test "each place has its surface, and the ground between is tarmac" {
  for (place, surface) in [
    (Place.meadow, Surface.grass),
    (Place.lawn, Surface.grass),
    (Place.orchard, Surface.grass),
    (Place.sandpit, Surface.sand),
    (Place.dunes, Surface.sand),
    (Place.slide, Surface.climbing_frame),
    (Place.castle, Surface.climbing_frame),
    (Place.yard, Surface.tarmac),
    (Place.gate, Surface.tarmac),
  ] {
    expect place.middle().surface() == surface
  }

  expect Spot { x: 30, y: 14 }.surface() == :tarmac
}
