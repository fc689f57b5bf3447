import /src/dictionary/file

const commands = """
  0x1 | PING | any | | Always legal
  0x2 | HEAT | nominal science | | Has ranges
    level int -5..5
    side choice left right
  0x3 | OLD | any | retired | No longer used
  0x4 | FIRE | maneuver | hazardous | Has to be armed
    duration decimal 0.1..3.0 s
  """

const ping = Command { opcode: 1 }

fn heat(level: i32, side: i32) -> Command { Command { opcode: 2, values: [level, side] } }
fn fire(tenths: i32) -> Command { Command { opcode: 4, values: [tenths] } }

// Returns the command that the craft would receive.
fn send(command: Command, mode: Mode) -> Command {
  var gate = Gate.new()
  gate.send(command, mode, 0s)
}

fn Gate.send(edit self, command: Command, mode: Mode, now: Duration) -> Command {
  frame.decode(to_frame(@clear(file.parse(commands), command, mode, now), 0)).command
}

// Returns a gate that armed a burn of one second, a minute into the session.
fn armed_gate() -> Gate {
  var gate = Gate.new()
  gate.arm(file.parse(commands), fire(10), "FIRE", :maneuver, 60s)
  gate
}

test "both ends of each range go out" {
  command = heat(each(-5, 5), each(0, 1))
  expect send(command, each(:nominal, :science)) == command
}

expect send(ping, each(Mode.all)) == ping
expect send(heat(each(-6, 6), 0), :nominal) fails Refusal.out_of_range(0)
expect send(heat(0, each(-1, 2)), :nominal) fails Refusal.out_of_range(1)
expect send(heat(0, 0), :safe) fails Refusal.wrong_mode(:safe)
expect send(Command { opcode: each(1, 2), values: [0] }, :nominal) fails Refusal.wrong_count
expect send(Command { opcode: 3 }, :safe) fails Refusal.retired
expect send(Command { opcode: 9 }, :safe) fails Refusal.unknown_command
expect send(fire(10), :maneuver) fails Refusal.not_armed

test "an armed command executes within the window, once" {
  var gate = armed_gate()
  now = each(60s, 70s - 1us)
  expect gate.send(fire(10), :maneuver, now) == fire(10)
  expect gate.send(fire(10), :maneuver, now) fails Refusal.not_armed
}

test "an armed command doesn't execute outside the window" {
  var gate = armed_gate()
  expect gate.send(fire(10), :maneuver, each(70s, 1000h, 59s)) fails Refusal.window_closed
}

test "an armed command doesn't execute with other values, and trying cancels the arming" {
  var gate = armed_gate()
  expect gate.send(fire(11), :maneuver, 61s) fails Refusal.values_differ
  expect gate.send(fire(10), :maneuver, 62s) fails Refusal.not_armed
}

test "an armed command doesn't execute once the craft has left the mode" {
  var gate = armed_gate()
  expect gate.send(fire(10), :safe, 61s) fails Refusal.wrong_mode(:safe)
}

test "another command cancels the arming, even if it's refused" {
  var gate = armed_gate()
  other = each(ping, heat(0, 0), Command { opcode: 9 })
  { _ = gate.send(other, :maneuver, 61s) } catch _ {}
  expect gate.send(fire(10), :maneuver, 62s) fails Refusal.not_armed
}

test "a second arming replaces the first, and has its own window" {
  var gate = armed_gate()
  gate.arm(file.parse(commands), fire(20), "FIRE", :maneuver, 65s)
  expect gate.send(fire(20), :maneuver, 74s) == fire(20)
}

test "a keep-alive is checked like any other command, and can't use a closed window" {
  (gate, loaded) = (armed_gate(), file.parse(commands))
  expect contents(gate.clear_keep_alive(loaded, ping, :maneuver, 70s)) == ping
  expect gate.clear_keep_alive(loaded, heat(0, 0), :safe, 70s) fails Refusal.wrong_mode(:safe)
  expect gate.clear_keep_alive(loaded, fire(10), :maneuver, 70s) fails Refusal.window_closed
}

test "only a legal, hazardous command can be armed" {
  var gate = armed_gate()
  loaded = file.parse(commands)
  expect gate.arm(loaded, fire(31), "FIRE", :maneuver, 61s) fails Refusal.out_of_range(0)
  expect gate.armed is none
  expect gate.arm(loaded, fire(10), "FIRE", :safe, 61s) fails Refusal.wrong_mode(:safe)
  expect gate.arm(loaded, ping, "PING", :safe, 61s) fails Refusal.not_hazardous
}
