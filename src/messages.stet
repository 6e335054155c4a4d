// What the program's messages share.
import system

// Returns a path for a message, without the quotes that a log would put around it.
pub fn shown(path: Path) -> LogLine { system.unquoted_line(path.display()) }
