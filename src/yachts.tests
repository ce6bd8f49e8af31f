// A simulated yacht, whose iron distorts a field of strength 10 in a known way, and its swings.
import random { Rng }
import ./batches { Batch }
import ./cards { Card, Standard }
import ./samples { Sample }
import ./swings { Swing }

pub data Yacht { offset_x: F64 = 0.0, offset_y: F64 = 0.0, stretch: F64 = 0.0, skew: F64 = 0.0 }

pub type Tenths = Int where -30 <= it <= 30
pub type Percent = Int where -20 <= it <= 20

// The distortions that tests generate.
pub data Iron { offset_x: Tenths, offset_y: Tenths, stretch: Percent, skew: Percent }

pub fn Iron.yacht(self) -> Yacht {
  Yacht {
    offset_x: F64(@offset_x) / 10.0,
    offset_y: F64(@offset_y) / 10.0,
    stretch: F64(@stretch) / 100.0,
    skew: F64(@skew) / 100.0,
  }
}

pub fn Yacht.sample(self, magnetic: F64) -> Sample {
  (x, y) = (10.0 * magnetic.to_radians().cos(), 10.0 * magnetic.to_radians().sin())
  Sample {
    x: @offset_x + (1.0 + @stretch) * x + @skew * y,
    y: @offset_y + @skew * x + (1.0 - @stretch) * y,
    tilt: 0.0,
  }
}

// Takes a sample in the middle of each degree of magnetic heading.
pub fn Yacht.turn(self, from: Int = 0, to: Int = 360) -> List<Sample> {
  List.filled_by(to - from, degree => @sample(F64(from + degree) + 0.5))
}

// `noise` is the standard deviation that's added to each of x and y.
pub fn with_noise(drawn: [Sample], noise: F64, edit rng: Rng) -> List<Sample> {
  drawn.map(s => Sample { ..s, x: s.x + noise * rng.normal(), y: s.y + noise * rng.normal() })
}

pub fn swing_of(drawn: [Sample]) -> Swing {
  var swing = Swing(10.0)
  swing.add(Batch.of(drawn, 10.0), index => "sample {index}")
  swing
}

pub const usual = Standard { min_samples: 5, max_scatter: 0.1 }

pub fn card_of(drawn: [Sample]) -> Card { cards.issue(swing_of(drawn), usual) }
