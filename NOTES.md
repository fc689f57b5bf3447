# Notes

## Open questions
- **What is the team's uplink frame?** SPEC.md gives no layout, so this program has its own. It
  carries each parameter as a signed 32-bit number.
- **Does arming send a frame?** Here it doesn't. The console holds the arming, and only the
  execution goes out.
- **How short is the window?** Here it's 10 seconds. At exactly 10 seconds it has closed.
- **Does a refused command cancel an arming?** Here it does, since that's the safer reading.

## Rules that must always hold
1. A command goes out only if every parameter is within its dictionary range, and the craft is at
   that moment in a mode that the command allows.
2. A hazardous command goes out only if the same command, with the same parameters, was armed within
   the window. One arming is good for one execution.
3. Any other command between the arming and the execution cancels the arming.
4. Encoding a command into a frame and decoding it gives back the same command and values.
5. The picker offers only commands from the loaded dictionary, and never a retired one.
6. The log has every frame that was sent, and every refusal with its reason.
