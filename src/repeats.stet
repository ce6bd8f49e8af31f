// Refuses a log that's given twice, which would double its coverage, or be compared with itself.
import io
import ./logs { BadLog }
import ./sources { Source }

// What the system says a log is. Standard input has a `FileId` if it's redirected from a file.
type Identity = stdin(FileId?) | file(FileId) | missing | unknown(io.Error)

data FileId { device: Int, inode: Int }

fn FileId.new(stat: io.Stat) -> FileId { FileId { device: stat.device, inode: stat.inode } }

// `redirected` is the file that standard input comes from, if any. The system is asked about each
// log just once.
pub fn refuse(sources: [Source], redirected: io.File?) {
  identities = sources.map(source => identity_of(source, redirected))
  for at, identity in identities {
    if identities[..at].any(earlier => is_same(identity, earlier)) {
      fail BadLog { message: "{sources[at].name}: the log is given twice" }
    }
  }
}

fn identity_of(source: Source, redirected: io.File?) -> Identity {
  // A failure with standard input is met again when it's read.
  path =
    source.path else return :stdin(redirected.map(file => FileId(file.stat())) catch _ { none })
  stat = io.stat(path) catch e { return :unknown(e) }
  :file(FileId(stat else return :missing))
}

// A missing log repeats nothing, and is reported in its turn to be read. Otherwise, this fails if
// it's given two paths, and can't tell what one of them is.
fn is_same(later: Identity, earlier: Identity) -> Bool {
  match (later, earlier) {
    (:file(a), :file(b)) => a == b
    (:stdin(_), :stdin(_)) => true
    (:file(a), :stdin(b)) | (:stdin(b), :file(a)) => b == a
    (:stdin(_) | :missing, _) | (_, :stdin(_)) => false
    (:unknown(failure), _) | (_, :unknown(failure)) => fail failure
    (:file(_), :missing) => false
  }
}
