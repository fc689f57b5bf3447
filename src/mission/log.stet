// What happened in a session, and how it's worded.
pub module

import codec
import /src/craft/craft { Outcome }
import ./procedure { Ending, Tally }

pub data Record { time: Duration, event: Event }

// The craft's answer to one frame.
pub data Reply { sequence: u16, name: Text, outcome: Outcome }

// Each `command` is a name followed by its values.
pub type Event =
  | sent(sequence: u16, command: Text, bytes: List<u8>)
  | refused(command: Text, reason: Text)
  | armed(command: Text)
  | disarmed(command: Text, cause: Cause)
  | replied(Reply)
  | kept_alive(sequence: u16)
  | fell_back(time: Duration)
  | step_ended(number: Int, ending: Ending, step: Text)
  | not_met(number: Int, step: Text, reason: Text)
  | off_procedure(sequence: u16, name: Text)
  | procedure_ended(Tally)

// Why an arming ended without its command going out.
pub table Cause | message: Str {
  expired       | "the window closed"
  other_command | "another command came in between"
  rearming      | "the operator asked to arm it again"
  refusal       | "its execution was refused"
  operator      | "the operator disarmed it"
  session_end   | "the session ended"
}

pub fn Record.line(self) -> Text { "{clock_text(@time)} {@event.line()}" }

pub fn Event.line(self) -> Text {
  match self {
    :sent(sequence, command, bytes) => "SENT #{sequence} {command} [{codec.hex(bytes)}]"
    :refused(command, reason) => "REFUSED {command}: {reason}"
    :armed(command) => "ARMED {command}"
    :disarmed(command, cause) => "DISARMED {command}: {cause.message}"
    :replied(reply) => match reply.outcome {
      :done(what) => "DONE #{reply.sequence} {reply.name}: {what}"
      :failed(why) => "FAILED #{reply.sequence} {reply.name}: {why}"
    }
    :kept_alive(sequence) => "KEEP-ALIVE #{sequence}"
    :fell_back(time) =>
      "ALERT the battery ran low at {clock_text(time)}, so the craft is in safe mode"
    :step_ended(number, ending, step) => "STEP {number} {ending.word} {step}"
    :not_met(number, step, reason) => "STEP {number} NOT MET {step}: {reason}"
    :off_procedure(sequence, name) => "OFF-PROCEDURE #{sequence} {name}"
    :procedure_ended(tally) => "PROCEDURE ENDED: {tally.done} done, {tally.skipped} skipped, "
      + "{tally.left} left, {tally.off_procedure} off-procedure"
  }
}

// Returns a time since the start of the session, as in T+0:05:09.
pub fn clock_text(time: Duration) -> Text {
  seconds = time.seconds()
  "T+{seconds / 3600}:{(seconds / 60 % 60).zero_pad(2)}:{(seconds % 60).zero_pad(2)}"
}
