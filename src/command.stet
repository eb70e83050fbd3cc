// What both commands share: reading the user's files, printing, and failing.
import io

// The ways that a run can fail. Each one holds the message for the user.
pub type Failure = incomplete(Text) | bad_setup(Text) | write_failed(Text)

// Returns what `load` makes of a file. If it fails, the run is refused, and the file is named.
pub fn read_file<T: Owned, E: Shown>(file: Path, load: fn(Path) -> T fails io.Error | E) -> T {
  load(file) catch e {
    fail Failure.bad_setup(match e {
      io.Error(unreadable) => "{unreadable}"
      malformed => "{file}: {malformed}"
    })
  }
}

pub fn print(text: Str) {
  io.write_stdout(text) catch e { fail Failure.write_failed("the report was cut short: {e}") }
}
