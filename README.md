# Spacecraft Command Console
A full-screen terminal console for rehearsing operations against a simulated student satellite. Find
a command by typing part of its name, fill in its parameters, and send it. The console refuses a
value that's out of range or has too many decimal places, a command that the craft's mode doesn't
allow, and a hazardous command that wasn't armed in the last 10 seconds.

    stet build
    tmp/main

It's laid out for 80 by 24 or larger. `--dictionary FILE` loads your own commands in place of the 216
that are built in. The log is added to uplink.log, or to the file that `--log FILE` names. A log that's
sent to the console's own terminal, as by `--log /dev/stdout`, is lost.
`--procedure FILE` follows a written procedure, and `--keep-alive SECONDS` pings a quiet link.

| Key | What it does |
|-|-|
| Letters, Up, Down | Search and select, or fill in and move between the parameters |
| Enter | Chooses a command, or goes to the next parameter. In the last, it sends the command, or arms a hazardous one |
| Ctrl-X | Executes the hazardous command that's in the form |
| Ctrl-D | Disarms |
| Ctrl-N | Opens the form for the procedure's current step, filled in, or tests its check |
| Ctrl-O | Disarms, and skips the procedure's current step |
| Esc | Goes back to the search |
| Page Up, Page Down | Scroll the log |
| Ctrl-Q | Quits |

Once any character has been typed or pasted in a form that has no parameters, every attempt to send, arm
or execute from it is refused with `it has no parameters, but text was typed`, ahead of any other reason.
Like any refusal, that cancels an arming. To go on, open the command afresh. Keys that type nothing, such
as the arrows, don't count. The rule has a limit: Esc and a capital O that arrive together, as on a slow
link, can be read as another key, such as Down or Enter. So **it's safer to search in lower case.**

## A first rehearsal
1. Type `fire`, Enter, `1.5`, Enter, `aft`, Enter. It's refused, since the craft starts in safe mode.
2. Type Esc, `nominal`, Enter, Enter, and then Esc, `maneuver`, Enter, Enter.
3. Press Esc and repeat step 1, which now arms the thruster. Press Ctrl-X before the countdown ends.

An orbit takes six minutes, of which two are in eclipse. Deploy the solar panels before you switch
much on: below 20% of its battery, the craft falls back to safe mode by itself.

## Following a procedure
The sample goes from launch to a downlinked image.

    tmp/main --procedure procedures/first_image.txt

The current step and the next are shown above the log.

1. Step 1 is a ping. Press Ctrl-N to open its form, and Enter to send it.
2. Step 2 checks the mode. Press Ctrl-N. Step 3 then counts down five seconds by itself.
3. Steps 4 and 5 deploy the panels and the antenna, which are hazardous. For each, press Ctrl-N,
   Enter to arm it and Ctrl-X to execute it.
4. Step 6 checks the battery. Press Ctrl-N.
5. Press Ctrl-N and Enter for each of steps 7 to 14. Step 10 takes the picture, and step 13 is answered
   `1 image sent`. The screen ends with `PROCEDURE ENDED: 14 done, 0 skipped, 0 left, 0 off-procedure`.

A procedure has one step on each line. Blank lines and whole-line `#` comments don't count. A mistake
stops the console from starting, with the line's number and the reason. So does a file that's
unreadable, has no steps or is the log.

| Step | It's done when |
|-|-|
| `PROP_FIRE_THRUSTER duration=1.5 nozzle=aft` | That command goes out with those values, and the craft answers DONE. Typing it by hand counts too. Each parameter comes once, in any order, and is read as in the form |
| `wait SECONDS`, from 1 to 86400 | That long has passed since it became current |
| `check mode MODE` | Ctrl-N finds the craft in that mode |
| `check battery PERCENT`, from 0 to 100 | Ctrl-N finds the percentage shown at least that high |

A step stays current until it's done or skipped. Any other command can still be sent, for recovery,
and its frame is marked as off-procedure. After the last step, the two keys do nothing and no frame is
marked. The log is the debrief, and gets lines like these:

    STEP 1 DONE OBC_PING
    STEP 2 NOT MET check battery 81: the battery is at 80%
    OFF-PROCEDURE #2 OBC_REPORT_HEALTH
    STEP 2 SKIPPED check battery 81
    PROCEDURE ENDED: 1 done, 1 skipped, 0 left, 1 off-procedure

## Keeping the link alive
    tmp/main --keep-alive 2

SECONDS is a whole number from 1 to 3600. Whenever that long has passed since the last frame, or since
the session began, the console sends OBC_PING by itself, within a tenth of a second. Any frame starts the
count again, and a refusal doesn't. After a sleep or a suspend, one ping goes out, however many were
missed. It's an ordinary frame, with one more line in the log:

    T+0:00:02 SENT #1 OBC_PING [eb900001000100200a6df4]
    T+0:00:02 DONE #1 OBC_PING: acknowledged
    T+0:00:02 KEEP-ALIVE #1

It leaves the search and the form as they are, never counts for a step, and is never off-procedure.
**While a command is armed, the ping waits,** however often it's armed again, since any other command
would cancel the arming. It goes out when the arming ends, unless that's by an execution, which starts
the count again.

With this option, the dictionary needs an OBC_PING that isn't retired or hazardous, has no parameters,
is allowed in every mode, and has no `does` but `report`. Otherwise the console says which of those is
wrong, and exits with code 1.

## The dictionary
A command is a line of `OPCODE | NAME | MODES | FLAGS | SUMMARY`, with its parameters and its effect
indented below it. src/dictionary/commands.txt is the built-in one.

    # A comment has a line to itself.
    0x0001 | PING | any | | Ask for a reply
    0x0301 | FIRE | nominal maneuver | hazardous | Fire the thruster
      duration decimal 0.1..30.0 s
      nozzle choice fore aft
      pulses int 1..8
      does burn

- The modes are `safe`, `detumble`, `nominal`, `science` and `maneuver`, or `any`. The flags are
  `hazardous` and `retired`. A command that burns or deploys must be `hazardous`, even if it's retired.
  For any other, including a reboot, the flag alone decides whether it has to be armed.
- A range includes both ends, and may be followed by a unit. A decimal has as many places as its
  bounds are written with, so they can't have an exponent. It has at least 1 place and at most 18 places.
  Each bound has to fit in 32 bits as the frame carries it, which for a decimal is without its point.
  A bound can't have a space in it, so a unit's first word can't be only digits: `0..1 000 m` is a
  mistake, while `1/s` and `10ms` are units.
  That can't catch `0..1 000m`, with no space before the `m`: it loads as 0 to 1, with the unit `000m`.
- `does` says what the simulated craft does: `enter MODE`, `on DEVICE`, `off DEVICE`, `deploy PART`,
  `burn` (for as many seconds as the first parameter says), `capture`, `downlink`, `reboot` or
  `report`. The devices are `transmitter`, `camera`, `heater`, `wheels` and `gps`, and the parts are
  `antenna`, `panels` and `boom`. Without `does`, the craft only acknowledges the command, as it does
  most of the built-in ones.
- To take a command out of use, mark it `retired` or comment out all of its lines. A comment with four
  or more `|` in it counts as a heading that's commented out, whether or not it's indented. It ends the
  command above it, so a parameter or a `does` between it and the next heading is a mistake. A heading
  that's deleted outright can't be noticed: the lines that were under it go to the command above.

## The frame
Every field is big-endian. A decimal is sent as a count of its last place, so the 1.5 above is 15, and
a choice as its position, from 0.

| Sync, EB90 | Sequence | Opcode | Count | Values, signed | CRC-32 of all before it |
|-|-|-|-|-|-|
| 2 bytes | 2 | 2 | 1 | 4 each | 4 |

## What's proved
Here, an *order* is one attempt to send or arm the command that's in the form. A *tick* is the console's
update of the time, ten times a second. A *record* is an entry in the log, before it's written as a line.

**Sending and arming**
- A frame reaches the craft only if its command is in the dictionary and isn't retired, every value is
  in its range, and the craft is then in a mode that the command allows.
- A hazardous command reaches it only by Ctrl-X, and only if the same command, with the same values,
  was armed less than 10 seconds before. Every order cancels the earlier arming, even if the order is
  refused, so one arming can't fire twice.
- Whatever dictionary is loaded, the craft burns propellant or deploys a part only at an order that
  was armed in that way.
- Only Enter in the form arms a command. Apart from a keep-alive, what's armed or sent is the form's
  command, with the text that's in its fields.
- Nothing is armed or sent from a form that has noticed stray text, and the form never forgets it.
  Noticing the text is only tested.
- An order to send that meets those conditions makes exactly one frame. An order to arm a legal,
  hazardous command arms it, and sends no frame.
- The time of a key is read as the key is handled, and not at the last tick. It comes from a clock
  that can't be set, and that runs on while the computer sleeps.
- As of the last tick or order, there's a countdown for the banner exactly when a command is armed and
  its window is open. It has that command's name and values, and the time that was left.

**Values and frames**
- A value that goes out is exactly the number that was typed, or the choice that was named. It's never
  rounded. Every number that's in step and fits in 32 bits is read, unless its exponent has more than
  three digits.
- Decoding an encoded frame gives back the same command and values.
- Frames are numbered from 1 with no gaps, and after 65535 they go on from 0.

**The picker**
- It lists and opens only commands from the loaded dictionary, and never a retired one.

**Procedures**
- The log ends steps one at a time and in order, from step 1, and never one twice.
- A step is logged as done only if it happened while it was current.
  - A command has just gone out with the step's values, and the craft has answered DONE.
  - The craft passes a check at that moment.
  - A wait has had its whole time, counted from the session's start or from when the log says that the
    step before it ended. If that step was skipped, it's only tested that the log has the right time.
- A procedure never arms or sends anything by itself: an order takes Enter or Ctrl-X in the form.
  Ctrl-N opens only commands from the loaded dictionary, and never a retired one.
- After a tick, no wait whose time is up is still current.
- Ctrl-N and waits leave an arming as it is, and skipping a step leaves nothing armed.

**Keep-alives**
- One never goes out sooner than SECONDS after any earlier frame, or after the session began. Only a
  frame starts the count again.
- None goes out while an arming's window is open, and none changes an arming. At any other time, if
  the console looks and finds one due, it sends exactly one.
- One never changes the craft's mode, its devices, what it has stored or anything else about it.
- Sending one never ends a step, and is never counted as off-procedure.
- Its command has no parameters and isn't hazardous. It's checked, numbered and logged like any other
  frame, and a KEEP-ALIVE record with its number comes after it.

**The log**
- Each order to send adds either a refusal or one SENT record. Only those orders and keep-alives add a
  SENT record.
- A SENT record has the exact bytes that the craft received. Its number, command and values agree with
  those bytes.
- If a command was armed as of the last tick or order, ending the session logs why that ended: the window
  closed if 10 seconds have passed, and otherwise the session ended. It also logs any fall back to safe
  mode since then, and sends nothing.
- No key or tick takes anything out of the log in memory.
- A command is refused only for a condition that it really breaks. That the log and the form give that
  reason is only tested.
- Records count as saved only once a write to the file has succeeded. The screen never waits for the
  file's lock.

**The craft**
- After time has passed, a craft whose battery is low is in safe mode with everything off. While time
  passes, only a low battery changes its mode.

### Where the proofs stop
They start from the loaded dictionary, the loaded procedure and the text in the form, and end at the
frame's bytes and the records in memory. They don't rule out a panic, which would end the program. That
time never goes back is checked at run time.

These are only tested:
- Reading the dictionary's file, including its modes, flags and ranges, the reasons for its mistakes,
  and that no command takes lines from under a heading that's commented out.
- Reading a procedure's file, including its values and the reasons for its mistakes.
- That a command or a check that did happen is logged as done, which frames are marked as off-procedure,
  the NOT MET lines, and that the counts are right and are logged once.
- That `--keep-alive` is read and finds OBC_PING, and the reasons for not starting with it. That a
  keep-alive leaves the search, the form and the log's scrolling alone.
- That the console ticks, and looks for a keep-alive, often enough for waits, the banner and pings to be
  on time.
- Which names match a search and in what order, and that Enter opens the highlighted one.
- That each key does what the table above says, and that one press makes only one order.
- That a choice's name is accepted.
- Drawing the screen, including the banner and the procedure's rows.
- Writing a value as text, and turning a record into its line.
- The words of a refusal, including which condition a number that can't be read is told. That a form
  notices stray text only if some was typed.
- That the session's times all count from the same start.
- That while the session runs, the log says when and why an arming ended, and has each fall back to safe
  mode. That a session is ended at the right time and with no keep-alive, even while it's suspended.
- That the file gets every line in order, on a failing disk or one that several consoles share, and that
  saving is tried again each second.
- The rest of the simulation, including when the battery runs low.
