// Who may read a file, going by its mode.
import file_details

// The mode that the cache and each new labeled log get, so that only their owner can read them.
pub const private_mode = 0o600

// Returns true if a file's mode keeps anyone from reading it, or can't be found out.
pub fn is_private(path: Path) -> Bool {
  found = mode_of(path) catch _ { return true }
  found is some(mode) and (mode & 0o444) != 0o444
}

// Follows links, and returns none if there's no such file.
pub fn mode_of(path: Path) -> Int? { file_details.metadata(path, follow: true)?.mode }
