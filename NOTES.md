# Notes

## Open questions
None.

## Rules that must always hold
1. A command goes out only if every parameter is within its dictionary range, and the craft is at
   that moment in a mode that the command allows.
2. A hazardous command goes out only if the same command, with the same parameters, was armed within
   the window of 10 seconds. At exactly 10 seconds it has closed. One arming is good for one
   execution. Setting the computer's clock doesn't change the window, and it runs on while the
   computer sleeps or the program is suspended.
3. Any other command between the arming and the execution cancels the arming, even if it's refused.
   A keep-alive is a command too, so none goes out while an arming's window is open.
4. Encoding a command into a frame and decoding it gives back the same command and values. The frame
   is the team's, as README.md lays it out.
5. The picker offers only commands from the loaded dictionary, and never a retired one.
6. The log has every frame that was sent, and every refusal with its reason. A SENT line's number
   and words agree with its bytes.
7. The reason for a refusal is true of what was typed. The operator is never told to meet a condition
   that the value already meets. Nor is a dictionary's author, of a range.
8. A number is never rounded to make it go out.
9. Arming sends no frame. The console holds the arming, and only the execution goes out.
10. Whatever dictionary is loaded, the thruster never fires and nothing is deployed unless that
    command was armed first.
11. A command never takes on a parameter or an effect from under a heading that's commented out.
12. A procedure's steps end one at a time, in order. One is logged as done only if it really happened
    while it was current.
13. A procedure never arms or sends anything by itself.
14. A keep-alive never goes out sooner than its SECONDS after the last frame, or after the session began.
15. A keep-alive never ends a step, and never makes the operator redo anything. It never changes the
    craft's mode, its devices or what it has stored.
16. No command goes out or is armed from a form that has ignored text that the operator typed. README.md
    gives the limit, which is Esc and a capital O.
17. When a session ends, its log has every arming's true end, and every fall back to safe mode, even if
    it ends while it's suspended.

## Other rules
- A command has to be legal when it's armed, and again when it's executed. A refused execution uses
  the arming up.
- Arming again starts a new window. Leaving the form doesn't disarm, and the banner stays up.
- In a form with no parameters, a space or a pasted line break is text, and Backspace doesn't take it
  back. So is a byte that isn't UTF-8, and Esc with a capital O if they make no known key. Typing it
  doesn't disarm by itself. Ctrl-N on a command's step opens that command afresh.
- The banner is brought up to date ten times a second, so it can outlast the window by 0.1 s. Ctrl-X
  goes by the time of the key, and not by the banner.
- A number that's finer than its parameter's last place gets `NAME must be in steps of STEP UNIT`,
  even if it's also out of range. Trailing zeros don't count.
- A number with an exponent of four or more digits, such as `1e0001`, is refused even if it's in range
  and in step. It then gets `NAME must have an exponent of at most 3 digits`.
- Text that isn't a number gets `NAME must be a number, with no unit`.
- Any other number outside the range, however large, is told the range. So is a field that's empty or
  has only spaces, and a wrong choice is told the choices.
- A choice is typed in full, with A to Z in either case. Parameters have no defaults.
- A field shows up to 21 columns of its text. If there's more, it has `…` in front. It takes only UTF-8,
  and drops any other byte.
- The picker also lists commands that the current mode doesn't allow, and marks them.
- One mistake in a dictionary stops the program from starting, with the line's number. Opcodes and
  names are unique, counting those of retired commands. A command has at most 255 parameters. No choice
  or word of a unit may begin with `#`, since it could be a comment. A no-break space also ends a unit's
  first word, so it can't hide one that's only digits.
- If a range has several mistakes, a bound that isn't a number comes first, then a decimal's exponent,
  and then more than 18 places. An int's bound may have an exponent, of at most 3 digits.
- The program doesn't start if it can't write the log. If saving fails later, commands still go out, a
  warning shows, and it tries again each second. What's still unsaved at the end is printed, and the
  exit code is 1. A file that another program has locked counts as a failure, and holds up no key.
- The log is written before the screen shows a record, so a disk that stalls holds up the keys.
- A line in the log doesn't name its session. Consoles that share a file mix their lines, and each
  counts its frames from 1 and its times from 0. Giving each its own `--log` keeps them apart.
- If a save fails and the disk won't take back what was written either, the retry repeats those lines
  in the file. Within a session, a frame's number shows that it's the same frame.
- The log also has armings and why they ended, the craft's results, and its falls back to safe mode.
  Its times count from the start of the session. Like the craft, they run on while the computer sleeps.
- After a sleep or a suspend, the line for a closed window or a low battery has the time when the console
  woke or ended. An ALERT's words say when the battery ran low.
- Each session starts with a new craft, and with frame 1. After 65535 the sequence goes on from 0.
- The link is instant and loses nothing, and a burn or a deployment is over at once. A burn uses
  the fuel for a whole number of milliseconds, rounded up.
- A legal command can still fail on board, as a capture does with the camera off. That's a result,
  and not a refusal.
- Entering safe mode switches every device off. Below 20% of its battery, the craft won't leave safe
  mode or switch a device on.
- In a procedure, `wait`, `check`, a mode and every name are case-sensitive, and the number of a wait
  or a check is only digits. A step may be indented, and can't have a comment after it. A mistake's
  line number counts every line of the file.
- A step's values are shown, filled in and compared as the log writes them, so `1.50` is `1.5`.
- A command counts for its step even if it was armed before that step was current. Any other frame of
  the operator's is off-procedure, even if it fails on board. A refusal or an arming never is, since it
  sends no frame.
- A wait ends at the moment that its time is up, even while the computer sleeps or the program is
  suspended. Its line has that time, and a wait that follows it counts from then.
- A wait's countdown can outlast it by 0.1 s. Keys and the session's end go by their own time, so
  Ctrl-O just after a wait is up skips the step that follows it.
- Ending a step leaves the form as it is. A step that's current at the session's end counts as left.
- A step that's too long for two rows ends in `…`, and so does a next step that's too long for one.
- A keep-alive that waited for an arming goes out within 0.1 s of the arming's end, unless that ended
  in a frame. A late Ctrl-X is still told that the window has closed, even after a keep-alive.
- The count to a keep-alive starts when a frame really goes out, even one that fails on board, and not
  when it was due. An arming doesn't start it again. No keep-alive is sent as the session ends.
  But if another program stopped the console, as by SIGSTOP and not by Ctrl-Z, a ping that's overdue can
  go out as it wakes, before it learns of a `kill`.
- A wrong SECONDS exits with code 2, as any wrong option does. If OBC_PING is unfit in several ways, the
  first is named: retired, hazardous, parameters, modes, and then its effect.
