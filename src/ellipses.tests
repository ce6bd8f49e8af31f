import random
import ./powers { Adder }
import ./samples { Sample }
import ./yachts { Iron, Yacht, with_noise }

fn fit_of(drawn: [Sample]) -> Fit? {
  var adder = Adder()
  adder.add(drawn.map(s => s.x), drawn.map(s => s.y), List.filled(drawn.size, u8(0)), 0, 0)
  fit(adder.powers())
}

fn curve(point_at: fn(F64) -> (F64, F64)) -> List<Sample> {
  List.filled_by(200, index => {
    (x, y) = point_at(F64(index - 100) / 50.0)
    Sample { x, y, tilt: 0.0 }
  })
}

test "the fit undoes the iron, even if the yacht lingers on some headings" (iron: Iron) {
  yacht = iron.yacht()
  found = fit_of(yacht.turn() + yacht.turn(40, 90)) else panic("no fit")
  expect found.scatter < 1e-6
  for degrees in 0..360 by 40 {
    read = yacht.sample(F64(degrees))
    wanted = Point.at(F64(degrees))
    corrected = found.ellipse.to_circle(Point { x: read.x, y: read.y })
    expect (corrected.x - wanted.x).hypot(corrected.y - wanted.y) < 1e-9
    distorted = found.ellipse.from_circle(wanted)
    expect (distorted.x - read.x).hypot(distorted.y - read.y) < 1e-9
  }
}

test "the field can be in any unit" {
  unit = each(1e-6, 0.01, 1000.0, 1e20)
  drawn = Yacht { offset_x: 2.0, stretch: 0.12, skew: 0.16 }.turn()
  found = fit_of(drawn.map(s => Sample { ..s, x: s.x * unit, y: s.y * unit })) else panic("no fit")
  (longest, shortest) = found.ellipse.radii()
  expect (found.ellipse.center.x / unit).is_near(2.0, 1e-9)
  expect (longest / unit).is_near(12.0, 1e-9) and (shortest / unit).is_near(8.0, 1e-9)
}

test "the scatter is the noise as a share of the radius" {
  var rng = random.new(7)
  drawn = with_noise(Yacht { offset_y: 3.0 }.turn(0, 3600), 0.3, edit rng)
  found = fit_of(drawn) else panic("no fit")
  expect found.scatter.is_near(0.03, 0.002)
}

test "other curves aren't ellipses" {
  expect fit_of(curve(t => (t.cosh(), t.sinh() * 2.0))) is none
  expect fit_of(curve(t => (t, t * t - 1.0))) is none
  expect fit_of(curve(t => (t, 0.3 * t + 1.0))) is none
  expect fit_of(curve(t => (t, 1.0)) + curve(t => (t, -1.0))) is none
  expect fit_of(curve(_ => (3.1, 4.7))) is none
}

test "it takes five points to fix an ellipse" {
  yacht = Yacht { offset_x: 1.0, skew: 0.1 }
  size = each(0..=5)
  drawn = List.filled_by(size, index => yacht.sample(F64(index) * 70.0))
  expect (fit_of(drawn) is not none) == (size == 5)
}

test "a curve that's over 19.95 times as long as it's wide isn't an ellipse, whichever way it lies" {
  (length, is_ellipse) = each((19.94, true), (19.96, false))
  axis = Point.at(each(0.0, 30.0, 90.0))
  drawn = curve(t => {
    (along, across) = (length * (2.0 * t).cos(), (2.0 * t).sin())
    (along * axis.x - across * axis.y, along * axis.y + across * axis.x)
  })

  expect (fit_of(drawn) is not none) == is_ellipse
}
