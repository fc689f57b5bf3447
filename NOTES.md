# Notes

## Rules that must always hold
1. A command goes out only if every parameter is within its dictionary range, and the craft is at
   that moment in a mode that the command allows. A number is never rounded to make it go out.
2. A hazardous command goes out only if the same command, with the same parameters, was armed within
   the window of 10 seconds. At exactly 10 seconds it has closed. Arming sends no frame, and one arming
   is good for one execution. Setting the computer's clock doesn't change the window, and it runs on
   while the computer sleeps or the program is suspended.
3. Any other command between the arming and the execution cancels the arming, even if it's refused.
   A keep-alive is a command too, so none goes out while an arming's window is open.
4. Whatever dictionary is loaded, the thruster never fires and nothing is deployed unless that
   command was armed first.
5. No command goes out or is armed from a form that has ignored text that the operator typed. README.md
   gives the limit, which is Esc and a capital O.
6. Encoding a command into a frame and decoding it gives back the same command and values. The frame
   is the team's, as README.md lays it out.
7. The picker offers only commands from the loaded dictionary, and never a retired one.
8. A command never takes on a parameter or an effect from under a heading that's commented out.
9. The log has every frame that was sent, and every refusal with its reason. A SENT line's number and
   words agree with its bytes. When a session ends, even while it's suspended, its log also has every
   arming's true end, and every fall back to safe mode.
10. The reason for a refusal is true of what was typed. The operator is never told to meet a condition
    that the value already meets. Nor is a dictionary's author, of a range.
11. A procedure never arms or sends anything by itself. Its steps end one at a time, in order, and one
    is logged as done only if it really happened while it was current.
12. A keep-alive never goes out sooner than its SECONDS after the last frame, or after the session
    began. It never ends a step, never makes the operator redo anything, and never changes the craft's
    mode, its devices or what it has stored.

## Other rules

### Starting
- One mistake stops the console from starting, and only the first is named. A wrong option comes first,
  with exit code 2. Then, with exit code 1, come the dictionary, the procedure, an unfit OBC_PING and a
  log that can't be written.
- If OBC_PING is unfit in several ways, the first is named: retired, hazardous, parameters, modes, and
  then its effect.
- A mistake in a dictionary or a procedure is given with its line's number, counting every line.

### The dictionary
- Opcodes and names are unique, counting those of retired commands. A command has at most 255 parameters.
- No choice or word of a unit may begin with `#`, since it could be a comment. A no-break space also ends
  a unit's first word, so it can't hide one that's only digits.
- An int's bound may have an exponent, of at most 3 digits.
- Of a range's mistakes, the first of these is named: no `..`, a space in a bound, a bound that isn't a
  number, a decimal's exponent, more than 18 places in a decimal, any other wrong count of places, the
  low bound's value, the high bound's value, and then a low bound that's above the high one.

### The picker and the form
- The picker also lists commands that the current mode doesn't allow, and marks them.
- Parameters have no defaults. A choice is typed in full, with A to Z in either case.
- A value is refused for the first of these that applies:
  - A wrong choice is told the choices, and a number's field that's empty or has only spaces is told
    the range.
  - Text that isn't a number gets `NAME must be a number, with no unit`.
  - A number that's finer than its parameter's last place gets `NAME must be in steps of STEP UNIT`.
    Trailing zeros don't count.
  - A number outside the range, however large, is told the range.
  - An exponent of four or more digits, as in `1e0001`, gets
    `NAME must have an exponent of at most 3 digits`.
- A field shows up to 21 columns of its text. If there's more, it has `…` in front. It takes only UTF-8,
  and drops any other byte.
- A form can't show all of a very long list of choices. Those that are out of sight are accepted if
  they're typed, and a refusal lists them all in the log.
- In a form with no parameters, a space or a pasted line break is stray text, and Backspace doesn't take
  it back. So is a byte that isn't UTF-8, and Esc with a capital O if they make no known key. Typing it
  doesn't disarm by itself. Ctrl-N on a command's step opens that command afresh.

### Arming
- A command has to be legal when it's armed, and again when it's executed.
- Arming again starts a new window. Leaving the form doesn't disarm, and the banner stays up.
- A late Ctrl-X is told that the window has closed, even if a keep-alive went out in between. A refused
  execution uses the arming up, so a second one is told that the command isn't armed.

### Procedures
- `wait`, `check`, a mode and every name are case-sensitive, and the number of a wait or a check is only
  digits. A step may be indented, and can't have a comment after it.
- A step's values are shown, filled in and compared as the log writes them, so `1.50` is `1.5`.
- A command counts for its step even if it was armed before that step was current. Any other frame of
  the operator's is off-procedure, even if it fails on board. A refusal or an arming never is.
- Ending a step leaves the form as it is. A step that's current at the session's end counts as left.
- A step that's too long for two rows ends in `…`, and so does a next step that's too long for one.

### Time
- The log's times count from the start of the session. They, the craft and a wait all run on while the
  computer sleeps or the program is suspended.
- A wait ends at the moment that its time is up. Its line has that time, and a wait that follows it
  counts from then. The line for a closed window or a low battery has the time when the console noticed
  it, as on waking or ending, and an ALERT's words say when the battery ran low.
- The countdown of an arming or a wait can outlast it by 0.1 s. Keys and the session's end go by their
  own time, so Ctrl-X can be too late while the banner shows, and Ctrl-O just after a wait is up skips
  the step that follows it.
- The count to a keep-alive starts when a frame really goes out, even one that fails on board, and not
  when it was due. An arming doesn't start it again.
- No keep-alive is sent as the session ends. But if another program stopped the console, as by SIGSTOP
  and not by Ctrl-Z, a ping that's overdue can go out as it wakes, before it learns of a `kill`.

### The log's file
- The log also has armings and why they ended, the craft's results, and its falls back to safe mode.
- A line is saved before the screen shows it, so a disk that stalls holds up the keys. A file that
  another program has locked holds up no key, and counts as a failed save.
- If saving fails, commands still go out, a warning shows, and it tries again each second. What's still
  unsaved at the end is printed, and the exit code is 1. If the disk won't take back what a failed save
  wrote, the retry repeats those lines. Within a session, a frame's number shows that it's the same frame.
- A line doesn't name its session. Consoles that share a file mix their lines, and each counts its frames
  from 1 and its times from 0. Giving each its own `--log` keeps them apart.

### The craft
- Each session starts with a new craft.
- The link is instant and loses nothing, and a burn or a deployment is over at once. A burn uses
  the fuel for a whole number of milliseconds, rounded up.
- A legal command can still fail on board, as a capture does with the camera off. That's a result,
  and not a refusal.
- Entering safe mode switches every device off. Below 20% of its battery, the craft won't leave safe
  mode or switch a device on.
