import system { FakeDisk }
import tasks

with Fs, Disk, FileInfo, FileControl = FakeDisk.new()

test "after a failure, each record is still saved exactly once" {
  records = [1, 2, 3].map(n => Record { time: n * 1s, event: :armed("C{n}") })
  var file = LogFile.open("a.log", Moment.epoch())
  file.catch_up(records[..1])

  Fs.free_bytes = 5
  file.catch_up(records[..2])
  expect file.problem is not none and file.unsaved(records[..2]) == "T+0:00:02 ARMED C2\n"

  Fs.free_bytes = 1000
  file.catch_up(records)
  expect file.problem is none
  expect io.read_text("a.log").cut('\n').1
    == "T+0:00:01 ARMED C1\nT+0:00:02 ARMED C2\nT+0:00:03 ARMED C3\n"
}

fn armings(name: Str) -> List<Record> {
  List.filled_by(3, n => Record { time: n * 1s, event: :armed(name) })
}

// Returns the file's lines that are about this command.
fn lines_about(name: Str) -> List<Text> {
  io.read_text("a.log").lines().filter(line => line.ends_with(name)).map(line => copy line)
}

test "whichever one call to the disk fails, each record is saved exactly once" {
  records = armings("BURN")
  var file = LogFile.open("a.log", Moment.epoch())
  Fs.failing_calls = [each(0..20)]
  for count in [1, 2, 3, 3] { file.catch_up(records[..count]) }

  Fs.failing_calls = []
  Disk.restart(0)
  expect lines_about("BURN") == records.map(record => record.line())
}

test "whatever the disk does, every record reaches it in the end, and in order" {
  records = armings("BURN")
  var file = LogFile.open("a.log", Moment.epoch()), was_write_left = false
  simulate(() => {
    for count in 1..=3 {
      file.catch_up(records[..count])
      unsaved = file.unsaved(records[..count])
      expect (file.problem is none) == unsaved.is_empty()
      if unsaved.lines().any(line => Fs.files["a.log"].contains(line)) { was_write_left = true }
    }
  })

  file.catch_up(records)
  Disk.restart(0)

  // A write that fails is taken back. If a second fault prevents that, the retry repeats its lines.
  lines = if was_write_left { Set.of(lines_about("BURN")).keys() } else { lines_about("BURN") }
  expect lines == records.map(record => record.line())
}

fn save_as_a_console(records: [Record], wait: Duration) {
  var file = LogFile { path: "a.log" }
  for count in 1..=records.size { file.catch_up(records[..count], wait) }

  // A console that's kept waiting too long by the others tries again later.
  while file.problem is not none {
    _ = tasks.sleep(1s)
    file.catch_up(records, wait)
  }
}

test "consoles that share a file each keep all of their lines, whole and in order" {
  names = ["ONE", "TWO", "THREE"]
  wait = each(0s, lock_wait)
  _ = simulate(only: [], () => tasks.map(names, name => save_as_a_console(armings(name), wait)))

  for name in names {
    expect lines_about(name) == armings(name).map(record => record.line())
  }

  expect io.read_text("a.log").lines().size == 3 * 3
}
