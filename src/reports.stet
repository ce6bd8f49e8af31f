// Words what the crew reads.
import unicode
import ./alignments { Alignment, align, can_align }
import ./arcs { Arc }
import ./cards { Card, Standard }
import ./comparisons
import ./directions
import ./headings { Turn }
import ./option_values { Variation }
import ./refusals { Refusal }
import ./spreads { Offsets }
import ./swings { Strongest, Swing }
import ./warnings

pub data Report { text: Text, is_issued: Bool }

spec fn was_aligned(card: Card, alignment: Alignment) -> Bool {
  any align(_, given) returned aligned { given == alignment and identical(aligned, card) }
}

// If an offset was given, the card is the swing's own with that offset, whatever the bearings are.
spec fn keeps_offset(card: Card, swing: Swing, standard: Standard, alignment: Alignment) -> Bool {
  if alignment.offset is some(offset) {
    cards.issue(swing, standard) returns plain
      and identical(card.fit, plain.fit)
      and card.offset == offset
  } else {
    true
  }
}

pub fn card_report(
  swing: Swing,
  standard: Standard,
  alignment: Alignment = Alignment {},
  variation: Variation? = none,
) -> Report {
  claim result.is_issued
    == (cards.earns_card(swing, standard) and can_align(cards.issue(swing, standard), alignment))
  claim if result.is_issued { cards.is_complete(swing, standard) }
  claim if not result.is_issued {
    card_text never called and true_text never called and warnings.of never called
  }

  claim before card_text(card) { was_aligned(card, alignment) }
  claim before true_text(card, _) { was_aligned(card, alignment) }
  claim before card_text(card) { keeps_offset(card, swing, standard, alignment) }
  claim before true_text(card, _) { keeps_offset(card, swing, standard, alignment) }

  summary = "{samples_line(swing)}\n{coverage_table(swing, standard)}\n"
  card = align(cards.issue(swing, standard), alignment) catch refusal {
    reason = refusal_text(refusal, swing, standard)
    return Report { text: "{summary}NO CARD: {reason}", is_issued: false }
  }

  var text = "{summary}{findings(card, swing, alignment)}\n{card_text(card)}{reminder(alignment)}"
  if variation is some(given) { text.add("\n{true_text(card, given)}") }
  Report { text, is_issued: true }
}

// Compares two swings only if each earns a card. It reports on both either way, so that the crew
// can repeat all that's needed in one go. The alignment is for the swing with the equipment off,
// and the other takes the same offset.
pub fn comparison_report(
  off: Swing,
  on: Swing,
  standard: Standard,
  alignment: Alignment = Alignment {},
) -> Report {
  claim result.is_issued
    == (cards.earns_card(off, standard)
      and cards.earns_card(on, standard)
      and can_align(cards.issue(off, standard), alignment))
  claim if result.is_issued {
    cards.is_complete(off, standard) and cards.is_complete(on, standard)
  }

  claim if not result.is_issued { comparison_text never called }
  claim before comparison_text(first, second) {
    was_aligned(first, alignment) and second.offset == first.offset
  }

  claim before comparison_text(first, second) {
    keeps_offset(first, off, standard, alignment) and keeps_offset(second, on, standard, alignment)
  }

  var text = ""
  off_card = add_section(edit text, "EQUIPMENT OFF", off, standard, alignment)
  on_card = add_section(edit text, "EQUIPMENT ON", on, standard, Alignment {})
  (some(before), some(after)) = (off_card, on_card)
    else return Report { text: "{text}NO COMPARISON: both swings need a card.\n", is_issued: false }

  Report {
    text: "{text}{comparison_text(before, after.with_offset(before.offset))}",
    is_issued: true,
  }
}

fn add_section(
  edit text: Text,
  title: Str,
  swing: Swing,
  standard: Standard,
  alignment: Alignment,
) -> Card? {
  text.add("{title}\n{samples_line(swing)}")
  card = align(cards.issue(swing, standard), alignment) catch refusal {
    text.add("NO CARD: {refusal_text(refusal, swing, standard)}\n")
    return none
  }

  text.add("{findings(card, swing, alignment)}\n")
  card
}

fn comparison_text(off: Card, on: Card) -> Text {
  var rows: List<List<Text>> = [["Compass reads", "Correction off", "Correction on", "Change"]]
  for line in 0..directions.count {
    heading = cards.heading_of(line)
    rows.push([
      heading.figures(),
      headings.signed_text(off.correction(heading)),
      headings.signed_text(on.correction(heading)),
      headings.signed_text(comparisons.change(off, on, heading)),
    ])
  }

  worst = cards.heading_of(comparisons.most_changed_line(off, on))
  change = comparisons.change(off, on, worst)
  advice = if comparisons.one_will_do(off, on) {
    "One card will do for both."
  } else {
    "Keep a card for each."
  }

  "COMPARISON\n{right_aligned(rows)}\n"
    + "The largest change is {headings.signed_text(change)} degrees, at {worst.figures()}. {advice}\n"
}

fn samples_line(swing: Swing) -> Text {
  used = swing.samples_used()
  "Samples: {used} used, {swing.samples_read - used} left out "
    + "(tilted over {swing.max_tilt} degrees, or no field)\n"
}

// Each quadrant has a column.
fn coverage_table(swing: Swing, standard: Standard) -> Text {
  per_quadrant = directions.count / 4
  width = swing.counts.map(count => "{count}".size).max() else 0
  var text = "Samples by compass heading (each arc needs {standard.min_samples}):\n"
  for row in 0..per_quadrant {
    var line = ""
    for quadrant in 0..4 {
      direction = quadrant * per_quadrant + row
      count = swing.counts[direction]
      arc = arc_text(Arc { first: direction, last: direction })
      mark = if count < standard.min_samples { "!" } else { " " }
      line.add("  {arc}  {"{count}".pad_start(width)} {mark}")
    }

    text.add("{line.trim_end()}\n")
  }

  text
}

fn arc_text(arc: Arc) -> Text { "{arc.start().figures()}-{arc.end().figures()}" }

fn findings(card: Card, swing: Swing, alignment: Alignment) -> Text {
  fit_line(card) + warnings.of(swing) + offset_line(card, alignment)
}

fn fit_line(card: Card) -> Text {
  ellipse = card.fit.ellipse
  (longest, shortest) = ellipse.radii()
  off_center = ellipse.center.x.hypot(ellipse.center.y) / (longest * shortest).sqrt()
  "Ellipse: {percent(off_center)} off center, {percent(longest / shortest - 1.0)} out of round, "
    + "{percent(card.fit.scatter)} scatter\n"
}

fn offset_line(card: Card, alignment: Alignment) -> Text {
  start = "Offset: {headings.signed_text(card.offset)}"
  is_given = alignment.offset is not none
  if alignment.bearings.is_empty() {
    return if is_given { "{start}, as given\n" } else { "" }
  }

  listed = offsets_text(alignments.offsets_from(card, alignment.bearings))
  "{start}, {if is_given { "as given, with" } else { "from" }} bearings that give {listed}\n"
}

fn offsets_text(offsets: Offsets) -> Text {
  offsets.map(offset => headings.signed_text(offset)).join(", ")
}

fn percent(share: F64, places: Int = 1) -> Text { "{(100.0 * share).to_fixed(places)}%" }

fn card_text(card: Card) -> Text {
  var rows: List<List<Text>> = [
    ["Compass reads", "Correction", "Magnetic", "|", "For magnetic", "Steer"],
  ]
  for line in 0..directions.count {
    heading = cards.heading_of(line)
    correction = card.correction(heading)
    rows.push([
      heading.figures(),
      headings.signed_text(correction),
      heading.after(correction).figures(),
      "|",
      heading.figures(),
      card.steer(heading).figures(),
    ])
  }

  "CORRECTION CARD\n{right_aligned(rows)}\n"
    + "Magnetic = compass + correction, so + is easterly deviation and - is westerly.\n"
}

fn reminder(alignment: Alignment) -> Str {
  match alignment.bearings.size {
    0 if alignment.offset is none =>
      "Circling can't show a sensor that's askew to the keel. Check one known bearing.\n"
    1 => "Nothing checks a single bearing. Take another, on a different heading.\n"
    else => ""
  }
}

fn true_text(card: Card, variation: Variation) -> Text {
  var rows: List<List<Text>> = [["Compass reads", "True", "|", "For true", "Steer"]]
  for line in 0..directions.count {
    heading = cards.heading_of(line)
    rows.push([
      heading.figures(),
      card.true_heading(heading, variation.turn()).figures(),
      "|",
      heading.figures(),
      card.steer_true(heading, variation.turn()).figures(),
    ])
  }

  "TRUE HEADINGS (only where the variation is {variation})\n{right_aligned(rows)}"
}

fn right_aligned(rows: [List<Text>]) -> Text {
  unicode.format_table(rows, List.filled(rows[0].size, unicode.Align.right))
}

fn refusal_text(refusal: Refusal, swing: Swing, standard: Standard) -> Text {
  match refusal {
    :lacks_coverage => arcs_text(swing, standard)
    :not_an_ellipse(none) => not_an_ellipse_text
    :not_an_ellipse(some(strongest)) => not_an_ellipse_text + strongest_hint(strongest)
    :scattered(strongest, scatter) => scatter_text(scatter, standard) + strongest_hint(strongest)
    :spike(strongest, none) => spike_text + strongest_hint(strongest)

    // One spike can cause the scatter, but a scattered swing has far readings of its own.
    :spike(strongest, some(scatter)) =>
      "{spike_text}{strongest_hint(strongest)}Otherwise, {scatter_text(scatter, standard)}"
    :weaker_spike(furthest) =>
      "{spike_text}If this reading is a glitch, delete it: {furthest.place}\n"
    :overpowered(strongest) => "the field seems too weak on some headings.\n"
      + strongest_hint(strongest)
      + "Otherwise, the yacht's iron may cancel the earth's field. "
      + "Move the sensor, and swing again.\n"
    :disagreeing(offsets, max_spread) => disagreement_text(offsets, max_spread)
    :contradicted(given, offsets, max_spread) => contradiction_text(given, offsets, max_spread)
  }
}

const repeat_advice =
  "Repeat the whole swing in calm water, away from steel, and switch nothing on or off.\n"

const not_an_ellipse_text = "the readings don't lie on an ellipse.\n" + repeat_advice
const spike_text = "a reading is far outside the ellipse.\n"

const max_places = 6

// Gives the fewest decimals that tell the scatter from its limit.
fn scatter_text(scatter: F64, standard: Standard) -> Text {
  var places = 1
  while places < max_places and percent(scatter, places) == percent(standard.max_scatter, places) {
    places += 1
  }

  "the readings scatter by {percent(scatter, places)} around the ellipse, and the limit is "
    + "{percent(standard.max_scatter, places)}.\n{repeat_advice}"
}

fn disagreement_text(offsets: Offsets, max_spread: Int) -> Text {
  "the bearings disagree by {headings.unsigned_text(spreads.of(offsets).width)} degrees, "
    + "and the limit is {headings.unsigned_text(max_spread)}.\n"
    + "They give {offsets_text(offsets)}. Take them again, or repeat the swing.\n"
}

fn contradiction_text(given: Turn, offsets: Offsets, max_spread: Int) -> Text {
  "a bearing disagrees with the offset of {headings.signed_text(given)} "
    + "by {headings.unsigned_text(spreads.furthest_from(given, offsets))} degrees, "
    + "and the limit is {headings.unsigned_text(max_spread)}.\n"
    + "The bearings give {offsets_text(offsets)}. "
    + "Check them and --offset, or leave it out for a new card.\n"
}

fn strongest_hint(strongest: Strongest) -> Text {
  "If the strongest reading is a glitch, delete it: {strongest.place}\n"
}

fn arcs_text(swing: Swing, standard: Standard) -> Text {
  var text = "some directions have too few samples.\n"
    + "Repeat these arcs, slowly and level, by the compass as it reads now:\n"
  for arc in arcs.to_repeat(swing.counts, standard.min_samples) { text.add("  {arc_text(arc)}\n") }
  text.add("Then give the new log along with the old.\n")
  if cards.seems_overpowered(swing, standard) {
    text.add("If a slow, level circle still misses them, the yacht's iron may outweigh the\n")
    text.add("earth's field. Only then, move the sensor and swing again.\n")
  }

  text
}
