// Starting and quitting. The tests of what happens in between are in sessions/.
import ./screen/keys { ctrl_c, ctrl_q }

with main

// Starting

test "the console says so if there's no terminal" {
  Terminal.attached = false
  expect main() == 1 and Log.lines.any(line => line.contains("can't use the terminal"))
}

test "the console doesn't start without a valid dictionary and a log" {
  io.save("bad.txt", "\n0x7 | WAVE | any | hazardus |\n")
  io.save("good.txt", "")
  (arguments, message) = each(
    ("--dictionary bad.txt", "line 2 of the dictionary: the only flags are hazardous and retired"),
    ("--dictionary missing.txt", "can't read the dictionary"),
    ("--log missing/uplink.log", "can't write the log"),
    ("--dictionary good.txt --log good.txt", "the log and the dictionary are the same file"),
  )

  Env.arguments = arguments.words().map(word => copy word)
  expect main() == 1 and Log.lines.any(line => line.contains(message))
  expect io.read_text("good.txt") == ""
}

test "the console doesn't start if the procedure is unreadable, has no steps or is the log" {
  io.save("empty.txt", "# Nothing yet\n\n")
  io.save("binary.txt", [0xff])
  io.save("no_ping.txt", "0x7 | WAVE | any | | Say hello\n")
  io.save("uplink.log", "OBC_PING\n")
  (arguments, message) = each(
    ("missing.txt", "can't read the procedure"),
    ("binary.txt", "can't read the procedure"),
    ("empty.txt", "the procedure has no steps"),
    ("uplink.log", "the log and the procedure are the same file"),
    ("uplink.log --log ./uplink.log", "the log and the procedure are the same file"),
    ("uplink.log --log a.log --dictionary no_ping.txt", "OBC_PING isn't in the dictionary"),
  )

  Env.arguments = "--procedure {arguments}".words().map(word => copy word)
  expect main() == 1 and Log.lines.any(line => line.contains(message))
  expect io.read_text("uplink.log") == "OBC_PING\n"
}

test "the dictionary's mistake is named first, then the procedure's, the ping's and the log's" {
  (name, flag, step, message) = each(
    (
      "PING",
      "hazardus",
      "PONG",
      "line 1 of the dictionary: the only flags are hazardous and retired",
    ),
    ("PING", "", "PONG", "line 1 of the procedure: PONG isn't in the dictionary"),
    ("PING", "", "wait 1", "can't keep the link alive: OBC_PING isn't in the dictionary"),
    ("OBC_PING", "", "wait 1", `can't write the log: "none/a.log": no such file or folder`),
  )

  io.save("d.txt", "0x0001 | {name} | any | {flag} | Ask for a reply")
  io.save("p.txt", step)
  Env.arguments = [
    "--dictionary", "d.txt", "--procedure", "p.txt", "--keep-alive", "5", "--log", "none/a.log",
  ]
  expect main() == 1 and Log.lines == ["console: {message}"]
}

// Quitting

test "Ctrl-Q quits, and the terminal is put back" {
  Stdin.after(2s, ctrl_q)
  expect run_console() == 0 and Terminal.mode is :normal
  expect Stdout.out.contains("OBC_PING")
}

test "Ctrl-C isn't a success" {
  Stdin.after(1s, ctrl_c)
  expect run_console() == 130
}

test "the terminal is put back after SIGTERM" {
  Signals.after(1s, :term)
  _ = run_console()
  expect Terminal.mode is :normal and Signals.exit_signal == :term
}
