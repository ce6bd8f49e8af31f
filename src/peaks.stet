// Finds the strongest usable sample in each direction, which is the one that's tested as a spike.
import masks
import cpu/simd512
import ./directions
import ./samples { strength }

// Any sample is stronger than this.
pub const no_strength = -1.0

// A sample's `strength` and its index
pub data Peak { strength: F64 = no_strength, index: Size = 0 }
pub type Peaks = [Peak; directions.count]

pub const unset: Peaks = [Peak {}; directions.count]

// Whether these are the peaks of the first `size` samples, with the earliest in a tie
pub spec fn are_of(peaks: Peaks, xs: [F64], ys: [F64], labels: [u8], size: Int) -> Bool {
  require 0 <= size <= labels.size, xs.size == labels.size, ys.size == labels.size

  (every direction, peak in peaks {
    identical(peak, Peak {})
      or (peak.index < size
        and labels[peak.index] == direction
        and identical(peak.strength, strength(xs[peak.index], ys[peak.index]))
        and peak.strength >= 0.0)
  })
    and every at in 0..size {
      if labels[at] < directions.count {
        (peak, found) = (peaks[labels[at]], strength(xs[at], ys[at]))
        not (found > peak.strength or (at < peak.index and found >= peak.strength))
      }
    }
}

// Takes in the sample at `index`.
pub inline fn add_one(edit peaks: Peaks, xs: [F64], ys: [F64], labels: [u8], index: Size) {
  require index < labels.size, xs.size == labels.size, ys.size == labels.size
  proved require are_of(peaks, xs, ys, labels, index)
  claim are_of(peaks, xs, ys, labels, index + 1)

  (label, found) = (Int(labels[index]), strength(xs[index], ys[index]))
  if label < directions.count and found > peaks[label].strength {
    peaks[label] = Peak { strength: found, index }
  }
}

// In a slow turn, most spans of this many samples have one direction, and don't beat its peak.
const span = 32

// Takes in the samples from `start` up to `end`.
pub simd fn add(edit peaks: Peaks, xs: [F64], ys: [F64], labels: [u8], start: Size, end: Size) {
  require start <= end <= labels.size, xs.size == labels.size, ys.size == labels.size
  proved require are_of(peaks, xs, ys, labels, start)
  claim are_of(peaks, xs, ys, labels, end)

  simd512.enable()
  var at = start
  while at < end {
    next = min(at + span, end)
    if next < at + span or not is_outdone(peaks, xs[at..next], ys[at..next], labels[at..next]) {
      for index in at..next { add_one(edit peaks, xs, ys, labels, index) }
    }

    at = next
  }
}

// Whether a span has just one label, and no sample that would be a new peak
inline fn is_outdone(peaks: Peaks, xs: [F64], ys: [F64], labels: [u8]) -> Bool {
  require labels.size == span, xs.size == span, ys.size == span

  label = labels[0]
  if masks.bitmask_x32(k => labels[k] != label) != 0 { return false }
  peak = peaks.get(Int(label)) else return true
  masks.bitmask_x32(k => strength(xs[k], ys[k]) > peak.strength) == 0
}
