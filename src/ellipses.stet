// Fits an ellipse to the sums of powers. Magnetized iron moves its center away from the origin, and
// soft iron stretches it, so mapping it back to a circle undoes both.
import ./powers { Powers }

pub data Point { x: F64, y: F64 }

// The points at (dx, dy) from the center for which xx dx² + 2 xy dx dy + yy dy² = size.
pub type Ellipse {
  pub readonly center: Point,
  pub readonly xx: F64,
  pub readonly xy: F64,
  pub readonly yy: F64,
  pub readonly size: F64,
}
  // The curve is closed, and it's more than one point.
  claim @xx * @yy - @xy * @xy > 0.0 and @xx > 0.0 and @size > 0.0
  claim @center.x.is_finite() and @center.y.is_finite() and @size.is_finite()

// The scatter is about the samples' root mean square distance from the curve, as a share of its
// radius.
pub data Fit { ellipse: Ellipse, scatter: F64 }

// Rounding or noise could turn a parabola or two lines into a very long ellipse. At this value of
// xx yy - xy², it's 19.95 times as long as it's wide.
const min_determinant = 0.01

// A pivot that has shrunk to this share of its first value is mostly rounding error. A covered
// swing within the limits can bring one down to about 2e-8, and src/cards.tests tries those.
const min_pivot_share = 1e-10

data Term { factor: F64 = 1.0, x: Exponent = 0, y: Exponent = 0 }
type Exponent = Int where 0 <= it <= 2

// The fit is the curve a(x² - y²) + b(2xy) + cx + dy + e = x² + y² with the least squared error.
// This form favors no heading. It can come out as a hyperbola, where a fit that's forced to be an
// ellipse would hide bad readings.
const unknowns = 5

const polynomials: List<List<Term>> = [
  [Term { x: 2 }, Term { factor: -1.0, y: 2 }],
  [Term { factor: 2.0, x: 1, y: 1 }],
  [Term { x: 1 }],
  [Term { y: 1 }],
  [Term {}],
  [Term { x: 2 }, Term { y: 2 }],
]

fn sum_of_products(powers: Powers, first: [Term], second: [Term]) -> F64 {
  var total = 0.0
  for a in first {
    for b in second {
      total += a.factor * b.factor * powers.sum(a.x + b.x, a.y + b.y)
    }
  }

  total
}

// Returns the unknowns and the sum of the squared errors, or none if no one curve fits best.
fn least_squares(powers: Powers) -> ([F64; unknowns], F64)? {
  var products = [[0.0; unknowns + 1]; unknowns + 1]
  for row in 0..=unknowns {
    for column in 0..=unknowns {
      products[row][column] = sum_of_products(powers, polynomials[row], polynomials[column])
    }
  }

  // Gaussian elimination needs no row swaps here, since the matrix is positive semidefinite.
  var reduced = copy products
  for step in 0..unknowns {
    pivot = reduced[step][step]
    if not (pivot > min_pivot_share * products[step][step]) { return none }
    for row in step + 1..=unknowns {
      share = reduced[row][step] / pivot
      for column in step..=unknowns { reduced[row][column] -= share * reduced[step][column] }
    }
  }

  var solution = [0.0; unknowns]
  for row in reverse 0..unknowns {
    var rest = reduced[row][unknowns]
    for column in row + 1..unknowns { rest -= reduced[row][column] * solution[column] }
    solution[row] = rest / reduced[row][row]
  }

  // The last pivot is the squared error, which can round to just under zero for a perfect fit.
  (solution, max(reduced[unknowns][unknowns], 0.0))
}

// Returns none unless the curve that fits best is an ellipse.
pub fn fit(powers: Powers) -> Fit? {
  ([a, b, c, d, e], squared_error) = try least_squares(powers)
  (xx, xy, yy) = (1.0 - a, -b, 1.0 + a)
  determinant = xx * yy - xy * xy
  if not (determinant >= min_determinant and xx > 0.0) { return none }

  center = Point {
    x: (yy * c - xy * d) / (2.0 * determinant),
    y: (xx * d - xy * c) / (2.0 * determinant),
  }

  size = e + (c * center.x + d * center.y) / 2.0
  if not (size > 0.0 and size.is_finite() and center.x.is_finite() and center.y.is_finite()) {
    return none
  }

  // A sample at r radii from the center has an error of size (r² - 1), or about 2 size (r - 1).
  scatter = (squared_error / powers.sum(0, 0)).sqrt() / (2.0 * size)
  Fit { ellipse: Ellipse { center, xx, xy, yy, size }, scatter }
}

// Returns the longest radius and the shortest.
pub fn Ellipse.radii(self) -> (F64, F64) {
  middle = (@xx + @yy) / 2.0
  spread = ((@xx - @yy) / 2.0).hypot(@xy)
  ((@size / (middle - spread)).sqrt(), (@size / (middle + spread)).sqrt())
}

// Many matrices map the ellipse to the unit circle. This is the symmetric one, which adds no
// rotation.
fn Ellipse.rounding_matrix(self) -> (F64, F64, F64) {
  root = (@xx * @yy - @xy * @xy).sqrt()
  scale = (@size * (@xx + @yy + 2.0 * root)).sqrt()
  ((@xx + root) / scale, @xy / scale, (@yy + root) / scale)
}

// Removes the yacht's distortion from a reading. A point on the ellipse goes to the unit circle.
pub fn Ellipse.to_circle(self, point: Point) -> Point {
  (a, b, c) = @rounding_matrix()
  (dx, dy) = (point.x - @center.x, point.y - @center.y)
  Point { x: a * dx + b * dy, y: b * dx + c * dy }
}

pub fn Ellipse.from_circle(self, point: Point) -> Point {
  (a, b, c) = @rounding_matrix()
  determinant = a * c - b * b
  Point {
    x: @center.x + (c * point.x - b * point.y) / determinant,
    y: @center.y + (a * point.y - b * point.x) / determinant,
  }
}

// This is 0 at the center, and 1 on the curve.
pub fn Ellipse.radii_to(self, point: Point) -> F64 {
  corrected = @to_circle(point)
  corrected.x.hypot(corrected.y)
}

// At 1 or more, the iron outweighs the earth's field, and the compass can't show some headings.
pub fn Ellipse.radii_to_origin(self) -> F64 { @radii_to(Point { x: 0.0, y: 0.0 }) }

pub fn Ellipse.compass_heading(self, magnetic: F64) -> F64 {
  @from_circle(Point.at(magnetic)).degrees()
}

// Follows the ray at this compass heading from the origin out to the curve. It's still a ray after
// `to_circle`, where finding that point is a quadratic equation.
pub fn Ellipse.magnetic_heading(self, compass: F64) -> F64 {
  require @radii_to_origin() < 1.0

  (a, b, c) = @rounding_matrix()
  ray = Point.at(compass)
  (dx, dy) = (a * ray.x + b * ray.y, b * ray.x + c * ray.y)
  start = @to_circle(Point { x: 0.0, y: 0.0 })
  from_center = start.x.hypot(start.y)
  along = start.x * dx + start.y * dy
  squared = dx * dx + dy * dy
  reach = ((along * along + squared * (1.0 - from_center * from_center)).sqrt() - along) / squared
  Point { x: start.x + reach * dx, y: start.y + reach * dy }.degrees()
}

// Returns the point of the unit circle that's at this heading.
pub fn Point.at(degrees: F64) -> Point {
  Point { x: degrees.to_radians().cos(), y: degrees.to_radians().sin() }
}

// Returns the point's heading, from -180 to 180.
pub fn Point.degrees(self) -> F64 { @y.atan2(@x).to_degrees() }
