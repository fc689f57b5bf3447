# Reviews

## 2027-01-07, at e1bf73d
**No bug found.** The built program was tried on a real terminal, with:
- Every built-in command that's in use, found by its full name, at both ends of its ranges and one step
  outside them, with keep-alives running. Each frame was compared with an independent encoding.
- Oddly spelled and huge numbers, pastes of 1 MB, 65,536 commands, 255 parameters and 66,000 frames.
- Dictionaries and procedures with odd ranges, line endings and encodings, and dictionaries cut short.
- An arming across Ctrl-Z, a signal, a closed terminal, a low battery, a wait and a keep-alive that's due.
- Keep-alives during held keys, resizing, a scrolled log and a terminal that takes no output. None was
  more than 0.1 s late.
- A log that's locked, moved, cut short, shared by two consoles, or a link to the procedure.

Not tried: a computer that really sleeps, and a disk that stalls or won't take back a failed write.

### For the owner to decide
README.md or NOTES.md names each of these gaps. They behave as described, but could hurt a user. The
worst is first.

1. **A deleted heading can make a harmless command reboot the craft.** Delete only the heading of
   EPS_HARD_RESET from the built-in dictionary. It loads, and EPS_BALANCE_CELLS is then answered
   `restarted in safe mode`, with no arming. Should a reboot have to be hazardous, as a burn does?
2. **Ctrl-O at the end of a wait skips the next step, for good.** With `wait 1` and then
   `DEPLOY_ANTENNA`, Ctrl-O just after 1 s logs `STEP 2 SKIPPED DEPLOY_ANTENNA`. An operator who meant
   to cut the wait short can't go back to that step.
3. **A keep-alive carries out OBC_PING's `does`.** With `does reboot` and `--keep-alive 1`, the craft is
   back in safe mode a second after it enters nominal. This is an open question in NOTES.md.
4. **Arming again keeps the link quiet for as long as it's repeated.** With `--keep-alive 1`, arming
   OBC_REBOOT at 0, 8 and 16 s puts off the first ping until 26 s. This is the other open question.
5. **Two consoles that share a log can't be told apart in it.** That's the default if they start in one
   folder. No line was lost, but each numbers its frames from 1, so the debrief is ambiguous.
6. **`alt int 0..1 000m` loads as 0 to 1.** 500 is then refused with `alt must be 0 to 1 000m`, which
   it seems to meet. The owner has already accepted this one.

## 2027-01-07, at b215d49
**Two small bugs found.** Neither changes which frames go out. This review looked where the one above
didn't. The built program was tried on a real terminal, with:
- 150 sessions of 400 random keys, typed singly and in bursts, with a procedure. They mixed cursor keys,
  Tab, Esc, edits to earlier fields and Ctrl-N, O, X and D. Every frame, arming, refusal and step agreed
  with an independent model.
- Searches of several words, and pasted values with line breaks, tabs and invisible characters.
- Crowded screens at 80 by 24: long summaries and names, 36 choices, wide letters and every device on.
- A shell's `fg`, `bg`, `kill` and `exit` after Ctrl-Z, with and without a procedure.
- Logs that are devices, pipes, folders or broken links, and one that reaches its size limit.
- Two minutes of keep-alives while forms were opened and closed. Memory stayed at about 4 MB.

Still not tried: a computer that really sleeps, and a disk that stalls or won't take back a failed write.

### Bugs
1. **A session that's ended while it's suspended leaves a false or incomplete log.** Start with no
   `--procedure`.
   - Type `reboot`, Enter, Enter and Ctrl-Z. After 30 s, run `kill %1` or close the terminal. The log
     should end `T+0:00:30 DISARMED OBC_REBOOT: the window closed`, since the window and the log's times
     run on during a suspend (NOTES.md, rule 2). It ends
     `T+0:00:00 DISARMED OBC_REBOOT: the session ended`, which has the wrong time and the wrong cause.
   - Send MODE_NOMINAL, MODE_SCIENCE, COMM_TRANSMITTER_ON, CAM_POWER_ON and THERMAL_HEATER_ON, and press
     Ctrl-Z. After 120 s, run `kill %1`. The log should have `ALERT the battery ran low at T+0:01:27`,
     since NOTES.md says that it has the craft's falls back to safe mode. It has no ALERT.

   Both logs are right after `fg` and Ctrl-Q, or if the same is done while a procedure has a step left.
2. **The last message about an unsaved log garbles the file's name.** In bash, run `trap '' XFSZ;
   ulimit -f 1; tmp/main --log lim.log`, send OBC_PING 16 times, and quit. The message should end
   `"lim.log": it's too large`, as the warning on the screen does. It ends
   `"\x22lim.log\x22: it's too large"`. No line is lost.

### For the owner to decide
Neither README.md nor NOTES.md names these. The worst is first.

1. **Esc and a capital O that arrive together can resend the last command.** A terminal sends Down as
   Esc, `O`, `B`, so the console can't tell them apart, and a slow remote link could join them. With
   CAM_CAPTURE_TEST_PATTERN's form open, Esc, `OBC_PING`, Enter, Enter in one burst sends that command
   twice, and no ping. With a pause after Esc, it's right. Should README.md advise searching in lower case?
2. **`--log /dev/stdout` loses the log, and exits with 0.** The lines go to the screen that the console
   draws on, so only `Session started` is left after Ctrl-Q. Should it be refused, as `/dev/full` is?
3. **The form can't show a long list of choices.** At 80 by 24, with 36 such as `panel_x_plus` in a
   command's only parameter, it shows the first 12, and Down, End and Page Down don't reach the rest.
   They're accepted if typed, and a refusal lists them all in the log.

## Since those reviews
Both bugs of the second review are fixed. So is the first review's third gap, a keep-alive's `does`. A form
with no parameters now refuses stray text, which narrows the second review's first gap to the limit that
README.md gives. The owner has settled the other gaps as built.
