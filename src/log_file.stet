// Keeps a copy of the mission's log in a file, after whatever earlier sessions left there.
import io
import ./mission/log { Record }

// How long to wait for another console that shares the file, when there's no screen to hold up.
const lock_wait = 1s

pub type LogFile {
  path: Path,
  saved_count: Size = 0,
  // Why the file is behind the log, if it is.
  pub readonly problem: io.Error? = none,
}

// Marks the start of a session, so that a log that can't be written is found out before any
// command.
pub fn LogFile.open(take path: Path, now: Moment) -> LogFile {
  io.append_lines(path, "Session started at {now}\n", wait: lock_wait)
  LogFile { path }
}

// Returns the lines that the file doesn't have yet.
pub fn LogFile.unsaved(self, records: [Record]) -> Text {
  records[@saved_count..].map(record => "{record.line()}\n").join("")
}

// Adds the new records to the file. If that fails, the next call tries them again.
pub fn LogFile.catch_up(edit self, records: [Record], wait: Duration = lock_wait) {
  // A record counts as saved only once its line has been written, and otherwise there's a problem
  // to show.
  claim before io.append_lines(path, lines, _, _) {
    path == old @path and lines == (old self).unsaved(records)
  }

  claim if io.append_lines returned _ {
    @saved_count == records.size and @problem is none
  } else {
    @saved_count == old @saved_count and (@saved_count == records.size or @problem is not none)
  }

  if @saved_count == records.size { return }

  io.append_lines(@path, @unsaved(records), wait: wait) catch e {
    @problem = e
    return
  }

  @saved_count = records.size
  @problem = none
}
