import /src/dictionary/file

const commands = """
  0x1 | PING | any | | Always legal
  0x2 | HEAT | nominal science | | Has ranges
    level int -5..5
    side choice left right
  0x3 | OLD | any | retired | No longer used
  0x4 | FIRE | maneuver | hazardous | Has to be armed
    duration decimal 0.1..3.0 s
  """

const ping = Command { opcode: 1 }

fn heat(level: i32, side: i32) -> Command { Command { opcode: 2, values: [level, side] } }
fn fire(tenths: i32) -> Command { Command { opcode: 4, values: [tenths] } }

// Returns the command that the craft would receive.
fn send(command: Command, mode: Mode) -> Command {
  frame.decode(to_frame(clear(file.parse(commands), command, mode), 0)).command
}

test "both ends of each range go out" {
  command = heat(each(-5, 5), each(0, 1))
  expect send(command, each(:nominal, :science)) == command
}

expect send(ping, each(Mode.all)) == ping
expect send(heat(each(-6, 6), 0), :nominal) fails Refusal.out_of_range(0)
expect send(heat(0, each(-1, 2)), :nominal) fails Refusal.out_of_range(1)
expect send(heat(0, 0), :safe) fails Refusal.wrong_mode(:safe)
expect send(Command { opcode: each(1, 2), values: [0] }, :nominal) fails Refusal.wrong_count
expect send(Command { opcode: 3 }, :safe) fails Refusal.retired
expect send(Command { opcode: 9 }, :safe) fails Refusal.unknown_command
expect send(fire(10), :maneuver) fails Refusal.not_armed
