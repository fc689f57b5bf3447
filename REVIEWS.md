# Reviews

## 2027-01-07, at e1bf73d
**No bug found.** The built program was tried on a real terminal, with:
- Every built-in command that's in use, found by its full name, at both ends of its ranges and one step
  outside them, with keep-alives running. Each frame was compared with an independent encoding.
- Oddly spelled and huge numbers, pastes of 1 MB, 65,536 commands, 255 parameters and 66,000 frames.
- Dictionaries and procedures with odd ranges, line endings and encodings, and dictionaries cut short.
- An arming across Ctrl-Z, a signal, a closed terminal, a low battery, a wait and a keep-alive that's due.
- Keep-alives during held keys, resizing, a scrolled log and a terminal that takes no output. None was
  more than 0.1 s late.
- A log that's locked, moved, cut short, shared by two consoles, or a link to the procedure.

Not tried: a computer that really sleeps, and a disk that stalls or won't take back a failed write.

### For the owner to decide
README.md or NOTES.md names each of these gaps. They behave as described, but could hurt a user. The
worst is first.

1. **A deleted heading can make a harmless command reboot the craft.** Delete only the heading of
   EPS_HARD_RESET from the built-in dictionary. It loads, and EPS_BALANCE_CELLS is then answered
   `restarted in safe mode`, with no arming. Should a reboot have to be hazardous, as a burn does?
2. **Ctrl-O at the end of a wait skips the next step, for good.** With `wait 1` and then
   `DEPLOY_ANTENNA`, Ctrl-O just after 1 s logs `STEP 2 SKIPPED DEPLOY_ANTENNA`. An operator who meant
   to cut the wait short can't go back to that step.
3. **A keep-alive carries out OBC_PING's `does`.** With `does reboot` and `--keep-alive 1`, the craft is
   back in safe mode a second after it enters nominal. This is an open question in NOTES.md.
4. **Arming again keeps the link quiet for as long as it's repeated.** With `--keep-alive 1`, arming
   OBC_REBOOT at 0, 8 and 16 s puts off the first ping until 26 s. This is the other open question.
5. **Two consoles that share a log can't be told apart in it.** That's the default if they start in one
   folder. No line was lost, but each numbers its frames from 1, so the debrief is ambiguous.
6. **`alt int 0..1 000m` loads as 0 to 1.** 500 is then refused with `alt must be 0 to 1 000m`, which
   it seems to meet. The owner has already accepted this one.
