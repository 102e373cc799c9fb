// Keeps a career in a file, which only one game may have open.
//
// The file is one disk sector, and a save overwrites it in a single write, which neither a kill nor
// a power cut can split. `io.save` would put a new file at that name, and leave the lock behind on
// the old one.
import bytes
import crc { crc32 }
import io
import ./app { Progress }

// The file has the heading, the progress, zeros, and then a checksum of all of those.
const heading = "The Chair Testing Machine: a career\n"
const file_size = 512
const checksum_at = file_size - 4

pub table Problem | message: LogLine {
  not_a_career    | "the file isn't a career"
  damaged         | "the file is damaged"
  in_use          | "the file is in use by another game"
  already_started | "the file exists already, and --seed is only for a new career"
  replaced        | "the file has been replaced"
  changed         | "the file has been changed since this game saved it"
}

pub Problem is Shown {
  fn text(self) -> LogLine { @message }
}

fn encode(progress: Progress) -> List<u8> {
  var contents = concat([heading, bytes.encode(progress)])
  if contents.size > checksum_at { panic("a career fits in one sector") }
  contents.grow_to(checksum_at, 0)
  contents.put_be32(crc32(0, contents))
  contents
}

fn decode(contents: [u8]) -> Progress {
  if not contents.starts_with(heading) { fail Problem.not_a_career }
  if contents.size != file_size or contents.be32(checksum_at) != crc32(0, contents[..checksum_at]) {
    fail Problem.damaged
  }

  var at = heading.size
  bytes.try_decode_at<Progress>(contents[..checksum_at], edit at) else fail Problem.damaged
}

// Reads just enough to tell whether the file is too long.
fn read_start(file: io.File) -> List<u8> {
  stat = file.stat()
  if stat.kind is not :file { fail Problem.not_a_career }
  file.read_exact(0, min(stat.size, file_size + 1)) else fail file.error(:changed)
}

// `locked` keeps other games out until it's dropped.
pub type CareerFile { path: Path, locked: io.File }

// Fails if anything has that name already.
pub fn create(path: Path, progress: Progress) { io.save_new(path, encode(progress), wait: 0s) }

pub fn open(path: Path) -> (CareerFile, Progress) {
  locked = io.open_to_write(path, create: false)
  locked.lock(0s) catch io.Error { reason: :busy, .. } { fail Problem.in_use }
  contents = read_start(locked)
  progress = decode(contents)
  file = CareerFile { path, locked }

  // This shows that saving works, and syncs anything that a killed game wrote but didn't sync.
  file.replace(contents, encode(progress))
  (file, progress)
}

// Fails unless the file is still at its name, and holds just this progress. It writes nothing.
pub fn CareerFile.check(self, progress: Progress) {
  @expect_contents(io.open(@path), encode(progress))
}

fn CareerFile.expect_contents(self, named: io.File, contents: [u8]) {
  if not named.stat().is_same_file(@locked.stat()) { fail Problem.replaced }
  if read_start(named) != contents { fail Problem.changed }
}

// `last` is what this game last saved, and nothing else is ever written over. The progress is on
// the disk when this returns. If it fails, the file keeps what it had.
pub fn CareerFile.save(self, last: Progress, progress: Progress) {
  @replace(encode(last), encode(progress))
}

fn CareerFile.replace(self, last_good: [u8], contents: [u8]) {
  // Writing through `locked` would succeed even if the file had been removed.
  file = io.open_to_write(@path, create: false)
  @expect_contents(file, last_good)

  overwrite(file, contents) catch e {
    // Some of it may have been written, so put that back, by a handle that hasn't failed. A disk
    // can take long to fail, so someone else may have written since. The first failure is the one
    // to report.
    is_ours = is_mix_of(read_start(@locked), last_good, contents) catch _ { true }
    if is_ours {
      overwrite(@locked, last_good) catch _ {}
    }

    fail e
  }
}

// Whether writing part of one save over another could have left these bytes.
fn is_mix_of(found: [u8], before: [u8], after: [u8]) -> Bool {
  if found.size != file_size { return false }
  for at, byte in found {
    if byte != before[at] and byte != after[at] { return false }
  }

  true
}

fn overwrite(file: io.File, contents: [u8]) {
  file.write_at(0, contents)
  file.sync()
}
