// Keeps a server's answers in a private file, which one run uses at a time.
import file_details
import io
import ./cache_rows { Damage, Row }
import ./label { Label }
import ./messages { shown }
import ./position { Position }
import ./privacy { private_mode }

// An open cache file. Other runs are kept out until it's dropped. `added` counts this run's rows.
pub unique type CacheFile {
  pub readonly server: Text,
  pub readonly added: Int = 0,
  path: Path,
  log: io.Appender,
}

pub data Refusal { path: Path, problem: Problem }

pub type Problem = same_as(Path) | in_use | damaged(Damage)

pub Refusal is Shown {
  fn text(self) -> LogLine {
    name = shown(@path)
    match @problem {
      :same_as(other) => "{name} is the same file as {shown(other)}, so choose another --cache"
      :in_use => "{name} is being used by another run"
      :damaged(:other_header) => "{name} isn't a cache, so move it or choose another --cache"
      :damaged(:bad_row(line)) => "{name}: line {line} can't be read, so mend it or remove it"
    }
  }
}

// Opens the file for `server`'s answers, and returns it with the rows of any server that it has.
// It can't be one of `others`, even one that's missing. A file that's refused is left as it was.
pub fn open(path: Path, server: Str, others: [Path]) -> (CacheFile, List<Row>) {
  claim if succeeds { result.0.server == server and result.0.added == 0 }
  claim if succeeds {
    last cache_rows.parse returned contents and result.1 == contents.rows
  }

  // A file's bytes and mode are only changed once it's known to be a cache, and none of `others`.
  claim before io.Appender.cut_to(_, _) { is_known_cache(path, others) }
  claim before io.Appender.add(_, _) { is_known_cache(path, others) }
  claim before make_private(_, _) { is_known_cache(path, others) }
  claim before file_details.chmod(_, _) { is_known_cache(path, others) }

  // Only what follows the whole rows is cut off, and only a file that was missing is removed.
  claim before io.Appender.cut_to(_, size) {
    last cache_rows.parse returned contents and size == contents.size
  }

  claim before io.remove(_, _) { io.stat(path) returned none }

  // It's private from the start, since whoever opened it meanwhile could read it ever after.
  is_new = io.stat(path) is none
  if is_new { file_details.append(path, [], private_mode) }

  // Only a file that exists shows which other names lead to it.
  for other in others {
    if io.is_same_file(path, other) {
      if is_new { io.remove(file_details.resolve_link(path)) }
      fail Refusal { path, problem: :same_as(other) }
    }
  }

  var log = lock(path) catch io.Error { reason: :denied, .. } {
    // It may only be read-only.
    _ = read_contents(path, file_details.open_regular_file(path))
    file_details.chmod(file_details.resolve_link(path), private_mode)
    lock(path)
  }

  contents = read_contents(path, log.file)
  make_private(path, log.file)
  log.cut_to(contents.size)
  if log.size == 0 { log.add(cache_rows.header) }
  log.sync()
  io.sync_parent(file_details.resolve_link(path))  // The appender only syncs a link's own folder.
  (CacheFile { server, path, log }, contents.rows)
}

// Adds a row for an answer that has just come, and returns once that's safely on disk.
pub fn CacheFile.add(edit self, spot: Position, answer: Label) {
  require answer.is_answer()

  // The file gains one row, with this server's answer and the time, and is then synced.
  claim if succeeds {
    last Row.line(row) returned line
      and last Clock.now returned now
      and row == Row { server: @server, spot, answered: now, answer }
      and @log.added == old @log.added + line.bytes
      and @log.synced_size == @log.size
  }

  claim @added == old @added + if succeeds { 1 } else { 0 }
  claim @server == old @server
  claim before io.Appender.add(_, _) { make_private returned _ }

  line = Row { server: @server, spot, answered: Clock.now(), answer }.line()
  make_private(@path, @log.file)

  // A power cut can keep the end of a write and lose its start, so the line end has to come later.
  @log.add(line.bytes[..line.size - 1])
  @log.sync()
  @log.add(line.bytes[line.size - 1..])
  @log.sync()
  @added += 1
}

fn lock(path: Path) -> io.Appender {
  io.open_appender(path, wait: 0s) catch io.Error { reason: :busy, .. } {
    fail Refusal { path, problem: :in_use }
  }
}

fn read_contents(path: Path, file: io.File) -> cache_rows.Contents {
  cache_rows.parse(file.read_all()) catch Damage(damage) {
    fail Refusal { path, problem: :damaged(damage) }
  }
}

fn make_private(path: Path, file: io.File) {
  held = file_details.metadata_of(file)
  if held.mode == private_mode { return }

  // An appender's handle can't change a mode, and by now the name could be an original's.
  named = io.open_to_write(path, create: false)
  found = file_details.metadata_of(named)
  if (found.device, found.inode) != (held.device, held.inode) { fail file.error(:changed) }
  file_details.set_metadata(named, mode: private_mode)

  // Some disks, such as FAT, ignore modes.
  if (file_details.metadata_of(file).mode & 0o077) != 0 { fail file.error(:unsupported) }
}

// ## What the claims mean

spec fn is_known_cache(path: Path, others: [Path]) -> Bool {
  last cache_rows.parse returned _ and every other in others {
    any io.is_same_file(first, second) returned false {
      identical(first, path) and identical(second, other)
    }
  }
}
