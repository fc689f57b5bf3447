# Spacecraft Command Console
This is a full-screen terminal console on which a team rehearses operations against a simulated student
satellite. You find a command by typing part of its name, fill in its parameters, and send it. The
console refuses a value that's out of range or has too many decimal places, a command that the craft's
mode doesn't allow, and a hazardous command that wasn't armed in the last 10 seconds. A log records
every frame that's sent, and every refusal with its reason.

## A first rehearsal
Build the console and start it, in a terminal of 80 by 24 or larger.

    stet build
    tmp/main

1. Type `fire` and press Enter to open the thruster's form. Type `1.5`, Enter, `aft`, Enter. The command
   is refused, since the craft starts in safe mode.
2. Press Esc, type `nominal`, and press Enter twice. The craft is now in nominal mode.
3. Press Esc, type `maneuver`, and press Enter twice. The craft is now in maneuver mode.
4. Press Esc and repeat step 1. This time it arms the thruster, and a countdown begins.
5. Press Ctrl-X within 10 seconds. The thruster fires, and the fuel falls to 118.5 g.
6. Press Ctrl-Q to quit.

The log is added to uplink.log, or to the file that `--log FILE` names. A log that's sent to the
console's own terminal, as by `--log /dev/stdout`, is lost.

An orbit takes six minutes, of which two are in eclipse. Deploy the solar panels before you switch
much on: below 20% of its battery, the craft falls back to safe mode by itself.

## The keys
| Key | What it does |
|-|-|
| Letters, Up, Down | Search and select, or fill in and move between the parameters |
| Enter | Chooses a command, or goes to the next parameter. In the last, it sends the command, or arms a hazardous one |
| Ctrl-U | Erases what's before the cursor, in the search or a parameter |
| Ctrl-X | Executes the hazardous command that's in the form |
| Ctrl-D | Disarms |
| Ctrl-N | Opens the form for the procedure's current step, filled in, or tests its check |
| Ctrl-O | Disarms, and skips the procedure's current step |
| Esc | Goes back to the search |
| Page Up, Page Down | Scroll the log |
| Ctrl-Q | Quits |
| Ctrl-C | Quits in the same way, but with exit code 130 |

If you forget Esc, your next search lands in the open form. In a form with no parameters, any character
that's typed or pasted is stray text. Every attempt to send, arm or execute from that form is then
refused with `it has no parameters, but text was typed`, ahead of any other reason. Like any refusal,
that cancels an arming. To go on, open the command afresh. Keys that type nothing, such as the arrows,
don't count.

The rule has a limit: Esc and a capital O that arrive together, as on a slow link, can be read as another
key, such as Down or Enter. So **it's safer to search in lower case.**

## Following a procedure
A procedure is a written list of steps for the operator to follow. The sample goes from launch to a
downlinked image.

    tmp/main --procedure procedures/first_image.txt

The current step and the next are shown above the log.

1. Step 1 is a ping. Press Ctrl-N to open its form, and Enter to send it.
2. Step 2 checks the mode. Press Ctrl-N. Step 3 then counts down five seconds by itself.
3. Steps 4 and 5 deploy the panels and the antenna, which are hazardous. For each, press Ctrl-N,
   Enter to arm it and Ctrl-X to execute it.
4. Step 6 checks the battery. Press Ctrl-N.
5. Press Ctrl-N and Enter for each of steps 7 to 14. Step 10 takes the picture, and step 13 is answered
   `1 image sent`. The screen ends with `PROCEDURE ENDED: 14 done, 0 skipped, 0 left, 0 off-procedure`.

A procedure has one step on each line. Blank lines and whole-line `#` comments don't count. A mistake
stops the console from starting, with the line's number and the reason. So does a file that's
unreadable, has no steps or is the log.

| Step | It's done when |
|-|-|
| `PROP_FIRE_THRUSTER duration=1.5 nozzle=aft` | That command goes out with those values, and the craft answers DONE. Typing it by hand counts too. Each parameter comes once, in any order, and is read as in the form |
| `wait SECONDS`, from 1 to 86400 | That long has passed since it became current |
| `check mode MODE` | Ctrl-N finds the craft in that mode |
| `check battery PERCENT`, from 0 to 100 | Ctrl-N finds the percentage shown at least that high |

A step stays current until it's done or skipped. Any other command can still be sent, for recovery,
and its frame is marked as off-procedure. After the last step, the two keys do nothing and no frame is
marked. The log is the debrief, and gets lines like these:

    STEP 1 DONE OBC_PING
    STEP 2 NOT MET check battery 81: the battery is at 80%
    OFF-PROCEDURE #2 OBC_REPORT_HEALTH
    STEP 2 SKIPPED check battery 81
    PROCEDURE ENDED: 1 done, 1 skipped, 0 left, 1 off-procedure

## Keeping the link alive
With `--keep-alive SECONDS`, the console pings the craft whenever the link has been quiet.

    tmp/main --keep-alive 2

SECONDS is a whole number from 1 to 3600. Whenever that long has passed since the last frame, or since
the session began, the console sends OBC_PING by itself, within a tenth of a second. Any frame starts the
count again, and a refusal doesn't. After a sleep or a suspend, one ping goes out, however many were
missed. It's an ordinary frame, with one more line in the log:

    T+0:00:02 SENT #1 OBC_PING [eb900001000100200a6df4]
    T+0:00:02 DONE #1 OBC_PING: acknowledged
    T+0:00:02 KEEP-ALIVE #1

It leaves the search and the form as they are, never counts for a step, and is never off-procedure.
**While a command is armed, the ping waits,** however often it's armed again, since any other command
would cancel the arming. It goes out when the arming ends, unless that's by an execution, which starts
the count again.

With this option, the dictionary needs an OBC_PING that isn't retired or hazardous, has no parameters,
is allowed in every mode, and has no `does` but `report`. Otherwise the console says which of those is
wrong, and exits with code 1.

## The dictionary
The console has 216 commands built in, from src/dictionary/commands.txt, and `--dictionary FILE` loads
your own in their place. A command is a line of `OPCODE | NAME | MODES | FLAGS | SUMMARY`, with its
parameters and its effect indented below it.

    # A comment has a line to itself.
    0x0001 | PING | any | | Ask for a reply
    0x0301 | FIRE | nominal maneuver | hazardous | Fire the thruster
      duration decimal 0.1..30.0 s
      nozzle choice fore aft
      pulses int 1..8
      does burn

- The modes are `safe`, `detumble`, `nominal`, `science` and `maneuver`, or `any`. The flags are
  `hazardous` and `retired`. A command that burns or deploys must be `hazardous`, even if it's retired.
  For any other, including a reboot, the flag alone decides whether it has to be armed.
- A range includes both ends, and may be followed by a unit. A decimal has as many places as its
  bounds are written with, so they can't have an exponent. It has at least 1 place and at most 18 places.
  Each bound has to fit in 32 bits as the frame carries it, which for a decimal is without its point.
  A bound can't have a space in it, so a unit's first word can't be only digits: `0..1 000 m` is a
  mistake, while `1/s` and `10ms` are units.
  That can't catch `0..1 000m`, with no space before the `m`: it loads as 0 to 1, with the unit `000m`.
- `does` says what the simulated craft does: `enter MODE`, `on DEVICE`, `off DEVICE`, `deploy PART`,
  `burn` (for as many seconds as the first parameter says), `capture`, `downlink`, `reboot` or
  `report`. The devices are `transmitter`, `camera`, `heater`, `wheels` and `gps`, and the parts are
  `antenna`, `panels` and `boom`. Without `does`, the craft only acknowledges the command, as it does
  most of the built-in ones.
- To take a command out of use, mark it `retired` or comment out all of its lines. A comment with four
  or more `|` in it counts as a heading that's commented out, whether or not it's indented. It ends the
  command above it, so a parameter or a `does` between it and the next heading is a mistake. A heading
  that's deleted outright can't be noticed: the lines that were under it go to the command above.

## The frame
Every field is big-endian. A decimal is sent as a count of its last place, so the 1.5 above is 15, and
a choice as its position, from 0. Each session numbers its frames from 1, and after 65535 goes on from 0.

| Sync, EB90 | Sequence | Opcode | Count | Values, signed | CRC-32 of all before it |
|-|-|-|-|-|-|
| 2 bytes | 2 | 2 | 1 | 4 each | 4 |

## What's proved, and what's only tested
`stet prove` proves these rules for every input:

- **Sending.** A command reaches the craft only if it's in the dictionary and isn't retired, its values
  are in range, and the craft's mode allows it. An attempt to send makes exactly one frame if its values
  can be read and it meets the rules here.
- **Arming.** A hazardous command goes out only by Ctrl-X, less than 10 seconds after it was armed with the
  same values. Any attempt to send or arm ends the earlier arming, so one arming can't fire twice.
  Whatever the dictionary says, nothing else burns fuel or deploys a part.
- **The form.** Apart from a keep-alive, what goes out is exactly what's in the form, and is never rounded.
  Any number that's in step and fits in 32 bits can be read, unless its exponent has more than three
  digits. Nothing is armed or sent from a form that has noticed stray text.
- **Frames.** Decoding an encoded frame gives back the same command and values.
- **The picker.** It offers only commands from the loaded dictionary, and never a retired one.
- **Procedures.** Steps end one at a time and in order, and one is logged as done only if it happened while
  it was current. A procedure never arms or sends anything by itself.
- **Keep-alives.** One never goes out early, or while a command is armed. It never changes the craft, an
  arming or a step.
- **The log.** In memory, it has the exact bytes of every frame and an entry for every refusal, and nothing
  is taken out of it.

The proofs start from the loaded dictionary, the loaded procedure and the text in the form. They don't
rule out a panic, which would end the program. That time never goes back is checked at run time.

`stet test --scripts` tests the rest, which includes:

- Reading the dictionary, the procedure and the options, and the reasons for their mistakes.
- Searching, drawing the screen, what each key does, accepting a choice, and noticing stray text.
- The words of each refusal and each line in the log, and that the file gets every line, even on a failing
  or shared disk.
- That a step that did happen is logged as done, which frames are off-procedure, the counts, and the time
  from which a wait counts after a skipped step.
- That the log says when and why each arming ended, and has each fall back to safe mode.
- That waits, pings and the banner are on time, and that a session ends properly while it's suspended.
- The simulation, including when the battery runs low.

`stet prove --list-claims` prints every claim in its exact words, with some finer ones that aren't here.
