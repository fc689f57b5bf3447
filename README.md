# Spacecraft Command Console
A full-screen terminal console for rehearsing operations against a simulated student satellite. Find
a command by typing part of its name, fill in its parameters, and send it. The console refuses a
value that's out of range or has too many decimal places, a command that the craft's mode doesn't
allow, and a hazardous command that wasn't armed in the last 10 seconds.

    stet build
    tmp/main

It's laid out for 80 by 24 or larger. `--dictionary FILE` loads your own commands in place of the 216
that are built in. The log is added to uplink.log, or to the file that `--log FILE` names.

| Key | What it does |
|-|-|
| Letters, Up, Down | Search and select, or fill in and move between the parameters |
| Enter | Chooses a command, or goes to the next parameter. In the last, it sends the command, or arms a hazardous one |
| Ctrl-X | Executes the hazardous command that's in the form |
| Ctrl-D | Disarms |
| Esc | Goes back to the search |
| Page Up, Page Down | Scroll the log |
| Ctrl-Q | Quits |

## A first rehearsal
1. Type `fire`, Enter, `1.5`, Enter, `aft`, Enter. It's refused, since the craft starts in safe mode.
2. Type Esc, `nominal`, Enter, Enter, and then Esc, `maneuver`, Enter, Enter.
3. Press Esc and repeat step 1, which now arms the thruster. Press Ctrl-X before the countdown ends.

An orbit takes six minutes, of which two are in eclipse. Deploy the solar panels before you switch
much on: below 20% of its battery, the craft falls back to safe mode by itself.

## The dictionary
A command is a line of `OPCODE | NAME | MODES | FLAGS | SUMMARY`, with its parameters and its effect
indented below it. src/dictionary/commands.txt is the built-in one.

    # A comment has a line to itself.
    0x0001 | PING | any | | Ask for a reply
    0x0301 | FIRE | nominal maneuver | hazardous | Fire the thruster
      duration decimal 0.1..30.0 s
      nozzle choice fore aft
      pulses int 1..8
      does burn

- The modes are `safe`, `detumble`, `nominal`, `science` and `maneuver`, or `any`. The flags are
  `hazardous` and `retired`.
- A range includes both ends, and may be followed by a unit. A decimal has as many places as its
  bounds are written with.
- `does` says what the simulated craft does: `enter MODE`, `on DEVICE`, `off DEVICE`, `deploy PART`,
  `burn` (for as many seconds as the first parameter says), `capture`, `downlink`, `reboot` or
  `report`. The devices are `transmitter`, `camera`, `heater`, `wheels` and `gps`, and the parts are
  `antenna`, `panels` and `boom`. Without `does`, the craft only acknowledges the command, as it does
  most of the built-in ones.

## The frame
Every field is big-endian. A decimal is sent as a count of its last place, so the 1.5 above is 15, and
a choice as its position, from 0.

| Sync, EB90 | Sequence | Opcode | Count | Values, signed | CRC-32 of all before it |
|-|-|-|-|-|-|
| 2 bytes | 2 | 2 | 1 | 4 each | 4 |

## What's proved
- A frame reaches the craft only if its command is in the dictionary and isn't retired, every value is
  in its range, and the craft is then in a mode that the command allows.
- A hazardous command reaches it only if the same command, with the same values, was armed less than
  10 seconds before. Sending or arming anything cancels the earlier arming, even if that's refused, so
  one arming can't fire twice.
- The checks refuse no command that meets those conditions.
- Decoding an encoded frame gives back the same command and values.
- The search returns only commands from the loaded dictionary, and never a retired one.
- Each attempt to send adds to the log in memory either the exact bytes that the craft received or a
  refusal, and nothing is ever taken out of that log.

These are only tested: reading the dictionary's file, turning typed text into values without rounding,
that a refusal's reason is true of what was typed, which names match a search and in what order, the
wording of the log and saving it, the simulation, the screen and its keys, and reading the clock.
