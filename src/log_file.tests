import system { FakeDisk }

with Fs, Disk, FileInfo, FileControl = FakeDisk.new()

test "after a failure, each record is still saved exactly once" {
  records = [1, 2, 3].map(n => Record { time: n * 1s, event: :armed("C{n}") })
  var file = LogFile.open("a.log", Moment.epoch())
  file.catch_up(records[..1])

  Fs.free_bytes = 5
  file.catch_up(records[..2])
  expect file.problem is not none and file.unsaved(records[..2]) == "T+0:00:02 ARMED C2\n"

  Fs.free_bytes = 1000
  file.catch_up(records)
  expect file.problem is none
  expect io.read_text("a.log").cut('\n').1
    == "T+0:00:01 ARMED C1\nT+0:00:02 ARMED C2\nT+0:00:03 ARMED C3\n"
}
