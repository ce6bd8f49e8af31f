// Why what's worked out from a batch's columns is what its samples would give one at a time.
part of swings

proof fn labels_give_plain_count(
  batch: Batch,
  start: Int,
  end: Int,
  size: Int,
  max_tilt: F64,
  direction: Int,
) {
  require 0 <= start, 0 <= size, start + size <= end <= batch.size
  require batch.max_tilt == max_tilt, 0 <= direction < directions.count
  decreases size

  spec found = directions.samples_toward(batch.labels[start..end], size, direction)
  claim found == directions.plain_count(batch.samples[start..start + size], max_tilt, direction)
  claim found
    == directions.samples_toward(batch.labels, start + size, direction)
      - directions.samples_toward(batch.labels, start, direction)

  if size > 0 {
    labels_give_plain_count(batch, start, end, size - 1, max_tilt, direction)
  }
}
