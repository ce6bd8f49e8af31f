// Decides whether a swing earns a correction card, and works the card out.
import ./directions { Direction }
import ./ellipses { Ellipse, Fit, Point }
import ./headings { Heading, Turn }
import ./refusals { Refusal }
import ./swings { Strongest, Swing }

// `max_scatter` is a share of the ellipse's radius.
pub data Standard { min_samples: Int, max_scatter: F64 }

// A direction's strongest sample is a spike if it's further outside the ellipse than this many
// times `max_scatter`. No other sample is tested.
const spike_factor = 5.0

// The weakest field on any heading has to be this many times the scatter.
const noise_margin = 3.0

// Only `issue` can make one. The offset is added to every correction.
pub type Card { pub readonly fit: Fit, pub readonly offset: Turn = 0 }
  // The compass can show every heading.
  claim @fit.ellipse.radii_to_origin() < 1.0 - 3.0 * @fit.scatter

// What every report needs of a swing before it gives any correction.
pub spec fn is_complete(swing: Swing, standard: Standard) -> Bool {
  (every count in swing.counts { count >= standard.min_samples })
    and ellipses.fit(swing.powers()) is not none
}

// The rules in NOTES.md, with their own numbers, so that they don't move with the code's.
pub spec fn earns_card(swing: Swing, standard: Standard) -> Bool {
  (every count in swing.counts { count >= standard.min_samples })
    and ellipses.fit(swing.powers()) is some(fit)
    and fit.scatter <= standard.max_scatter
    and fit.ellipse.radii_to_origin() < 1.0 - 3.0 * fit.scatter
    and every found in swing.strongest_toward {
      not (found is some(strongest)
        and fit.ellipse.radii_to(strongest.point) > 1.0 + 5.0 * standard.max_scatter)
    }
}

pub fn issue(swing: Swing, standard: Standard) -> Card {
  claim succeeds == earns_card(swing, standard)
  claim if succeeds {
    ellipses.fit(swing.powers()) is some(fit) and identical(result.fit, fit)
  }

  // Of all the samples that were read, no direction's strongest is a spike.
  claim if succeeds {
    every direction in 0..directions.count {
      every at, sample in swing.samples {
        if directions.is_strongest(swing.samples, at, swing.max_tilt, direction) {
          radii = result.fit.ellipse.radii_to(Point { x: sample.x, y: sample.y })
          not (radii > 1.0 + 5.0 * standard.max_scatter)
        }
      }
    }
  }

  // A tilted sample is never named as a glitch.
  claim if fails :not_an_ellipse(some(named))
      | :scattered(named, _)
      | :spike(named, _)
      | :overpowered(named)
      | :weaker_spike(named) {
    swing.has_within_limit(named)
  }

  // Gaps are reported before any other fault, and a swing with none is never sent around again.
  claim (fails :lacks_coverage) == any count in swing.counts { count < standard.min_samples }

  if swing.counts.any(count => count < standard.min_samples) { fail Refusal.lacks_coverage }
  strongest = swing.strongest()
  fit = ellipses.fit(swing.powers()) else fail Refusal.not_an_ellipse(strongest)
  is_scattered = not (fit.scatter <= standard.max_scatter)
  spike_radii = 1.0 + spike_factor * standard.max_scatter
  if strongest is some(reading) and fit.ellipse.radii_to(reading.point) > spike_radii {
    fail Refusal.spike(reading, if is_scattered { fit.scatter } else { none })
  }

  if is_scattered or is_overpowered(fit) {
    reading = strongest else panic("nothing fits readings with no strength")
    if is_scattered { fail Refusal.scattered(reading, fit.scatter) }
    fail Refusal.overpowered(reading)
  }

  if furthest_beyond(spike_radii, fit.ellipse, swing) is some(furthest) {
    fail Refusal.weaker_spike(furthest)
  }

  Card { fit }
}

// Of the directions' strongest samples that are over so many radii from the center, returns the
// furthest. The lowest direction wins a tie.
fn furthest_beyond(radii: F64, ellipse: Ellipse, swing: Swing) -> Strongest? {
  claim (result is not none) == any found in swing.strongest_toward {
    found is some(strongest) and ellipse.radii_to(strongest.point) > radii
  }

  swing.strongest_toward
    .filter_map(found => found)
    .filter(found => ellipse.radii_to(found.point) > radii)
    .max_by(found => ellipse.radii_to(found.point))
}

// Whether the iron cancels the earth's field on some heading, or leaves no more of it than noise.
fn is_overpowered(fit: Fit) -> Bool {
  not (fit.ellipse.radii_to_origin() < 1.0 - noise_margin * fit.scatter)
}

// Whether the gaps in a swing may be headings that the compass can't show at all. This is only a
// hint, since a short arc can be fitted by the wrong ellipse.
pub fn seems_overpowered(swing: Swing, standard: Standard) -> Bool {
  ellipses.fit(swing.powers()) is some(fit)
    and fit.scatter <= standard.max_scatter
    and is_overpowered(fit)
}

pub fn Card.with_offset(self, offset: Turn) -> Card { Card { fit: @fit, offset } }

// Returns the ellipse's magnetic heading for a compass reading. Both are in tenths of a degree.
pub fn Card.fitted_heading(self, compass: Int) -> Int {
  nearest(10.0 * @fit.ellipse.magnetic_heading(F64(compass) / 10.0))
}

// A card has a line for the start of each direction.
pub fn heading_of(line: Direction) -> Heading { Heading(line * directions.degrees_each) }

// Returns what to add to this compass heading to get the magnetic heading.
pub fn Card.correction(self, compass: Heading) -> Turn {
  claim headings.apart(
    10 * compass.degrees + result,
    @fitted_heading(10 * compass.degrees) + @offset,
  ) == 0

  reading = 10 * compass.degrees
  headings.shortest_turn(@fitted_heading(reading) - reading + @offset)
}

pub proof fn offset_turns_every_correction(card: Card, offset: Turn, compass: Heading) {
  claim if card.with_offset(0).correction(compass) returns plain {
    if card.with_offset(offset).correction(compass) returns turned {
      (turned - plain - offset) % 3600 == 0
    }
  }
}

// Returns the compass heading that puts the yacht on this magnetic heading.
pub fn Card.steer(self, magnetic: Heading) -> Heading {
  course = @course(10 * magnetic.degrees)

  // Only an offset makes halfway courses likely, so a card without one takes no margin.
  Heading(nearest(if @offset == 0 { course } else { course + halfway_margin }))
}

// Rounds only once, so it doesn't start from the card's whole magnetic heading.
pub fn Card.true_heading(self, compass: Heading, variation: Turn) -> Heading {
  claim (
    10 * result.degrees - 10 * compass.degrees - @correction(compass) - variation + 4
  ).floor_mod(3600) <= 9

  compass.after(headings.shortest_turn(@correction(compass) + variation))
}

// Returns the compass heading that puts the yacht on this true heading.
pub fn Card.steer_true(self, wanted: Heading, variation: Turn) -> Heading {
  Heading(nearest(@course(10 * wanted.degrees - variation) + halfway_margin))
}

// In degrees. If the compass has no deviation, turning it by 4.5 puts every course halfway between
// two degrees. Adding this sends them all clockwise, whichever way the fit's last bits fell.
const halfway_margin = 1e-9

// Returns the unrounded compass heading for a magnetic heading that's in tenths of a degree.
fn Card.course(self, magnetic: Int) -> F64 {
  @fit.ellipse.compass_heading(F64(magnetic - @offset) / 10.0)
}

fn nearest(angle: F64) -> Int {
  angle.round().to_int() else panic("every point of an ellipse has an angle")
}
