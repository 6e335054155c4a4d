// Keeps a server's answers in a private file, which one run uses at a time.
import file_details
import io
import system
import ./cache_rows { Damage, Row }
import ./label { Label }
import ./position { Position }

const private_mode = 0o600

// An open cache file. Other runs are kept out until it's dropped. `added` counts this run's rows.
pub unique type CacheFile {
  pub readonly server: Text,
  pub readonly added: Int = 0,
  path: Path,
  log: io.Appender,
}

pub data Refusal { path: Path, problem: Problem }

pub type Problem = same_as(Path) | in_use | damaged(Damage)

pub Refusal is Shown {
  fn text(self) -> LogLine {
    name = system.unquoted_line(@path.display())
    match @problem {
      :same_as(other) => "{name} is the same file as {system.unquoted_line(other.display())}, so choose another --cache"
      :in_use => "{name} is being used by another run"
      :damaged(:other_header) => "{name} isn't a cache, so move it or choose another --cache"
      :damaged(:bad_row(line)) => "{name}: line {line} can't be read, so mend it or remove it"
    }
  }
}

// Opens the file for `server`'s answers, and returns it with the rows of any server that it has.
// It can't be one of `others`, even one that's missing. A file that's refused is left as it was.
pub fn open(path: Path, server: Str, others: [Path]) -> (CacheFile, List<Row>) {
  // It's private from the start, since whoever opened it meanwhile could read it ever after.
  is_new = io.stat(path) is none
  if is_new { file_details.append(path, [], private_mode) }

  // Only a file that exists shows which other names lead to it.
  for other in others {
    if io.is_same_file(path, other) {
      if is_new { io.remove(file_details.resolve_link(path)) }
      fail Refusal { path, problem: :same_as(other) }
    }
  }

  var log = lock(path) catch io.Error { reason: :denied, .. } {
    // It may only be read-only.
    _ = read_contents(path, file_details.open_regular_file(path))
    file_details.chmod(file_details.resolve_link(path), private_mode)
    lock(path)
  }

  contents = read_contents(path, log.file)
  make_private(path, log.file)
  log.cut_to(contents.size)
  if log.size == 0 { log.add(cache_rows.header) }
  log.sync()
  io.sync_parent(file_details.resolve_link(path))  // The appender only syncs a link's own folder.
  (CacheFile { server, path, log }, contents.rows)
}

// Adds a row for an answer that has just come, and returns once that's safely on disk.
pub fn CacheFile.add(edit self, spot: Position, answer: Label) {
  require answer.is_answer()

  row = Row { server: @server, spot, answered: Clock.now(), answer }
  make_private(@path, @log.file)

  // A power cut can keep the end of a write and lose its start, so the line end has to come later.
  @log.add(row.line().trim_suffix("\n"))
  @log.sync()
  @log.add("\n")
  @log.sync()
  @added += 1
}

fn lock(path: Path) -> io.Appender {
  io.open_appender(path, wait: 0s) catch io.Error { reason: :busy, .. } {
    fail Refusal { path, problem: :in_use }
  }
}

fn read_contents(path: Path, file: io.File) -> cache_rows.Contents {
  cache_rows.parse(file.read_all()) catch Damage(damage) {
    fail Refusal { path, problem: :damaged(damage) }
  }
}

fn make_private(path: Path, file: io.File) {
  held = file_details.metadata_of(file)
  if held.mode == private_mode { return }

  // An appender's handle can't change a mode, and by now the name could be an original's.
  named = io.open_to_write(path, create: false)
  found = file_details.metadata_of(named)
  if (found.device, found.inode) != (held.device, held.inode) { fail file.error(:changed) }
  file_details.set_metadata(named, mode: private_mode)

  // Some disks, such as FAT, ignore modes.
  if (file_details.metadata_of(file).mode & 0o077) != 0 { fail file.error(:unsupported) }
}
