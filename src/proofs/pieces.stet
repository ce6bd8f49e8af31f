// Why a piece that starts where the last one ended adds just the rows between them.
part of pieces

proof fn piece_follows(
  before: Progress,
  after: Progress,
  scanned: Scanned,
  bodies: [Body],
  files: [List<u8>],
) {
  spec log = before.log

  require log < bodies.size, files.size == bodies.size, is_inside(before, bodies, files)
  require scanned.start == before.at, scanned.is_from(files[log])
  require (after.log == log and after.at == scanned.end)
    or (after.log == log + 1
      and scanned.end == bodies[log].end
      and (after.log == bodies.size or after.at == bodies[after.log].start))

  claim is_inside(after, bodies, files)
  claim rows_before(after, bodies, files) == rows_before(before, bodies, files) + scanned.batch.size

  lines.parts_add_up(files[log], bodies[log].start, before.at, scanned.end)
}
