// How far a rehearsal has got through its written procedure.
pub module

import ./step { Step }

pub table Ending | word: Str {
  done           | "DONE"
  skipped        | "SKIPPED"
}

// `left` counts the current step. `off_procedure` counts frames, and the others count steps.
pub data Tally { done: Size = 0, skipped: Size = 0, left: Size, off_procedure: Size = 0 }

// A session without a procedure has one with no steps, so no step is ever current.
pub type Procedure {
  pub readonly steps: List<Step>,
  pub readonly tally: Tally,
  // When the current step became current.
  pub readonly since: Duration = 0s,
  is_abandoned: Bool = false,
}
  claim @tally.done + @tally.skipped + @tally.left == @steps.size

pub fn Procedure.new(take steps: List<Step>) -> Procedure {
  Procedure { tally: Tally { left: steps.size }, steps }
}

// The current step's number, counting from 1.
pub fn Procedure.number(self) -> Int { @tally.done + @tally.skipped + 1 }

pub fn Procedure.current(self) -> read Step? {
  if @is_abandoned { return none }
  @steps.get(@number() - 1)
}

// If the current step is a wait, returns when its time is up.
pub fn Procedure.wait_end(self) -> Duration? {
  :wait(seconds) = try @current() else return none
  @since + seconds * 1s
}

pub fn Procedure.end_step(edit self, ending: Ending, time: Duration) {
  require @current() is not none

  match ending {
    :done => @tally.done += 1
    :skipped => @tally.skipped += 1
  }

  @tally.left -= 1
  @since = time
}

internal fn Procedure.count_off_procedure(edit self) { @tally.off_procedure += 1 }
internal fn Procedure.abandon(edit self) { @is_abandoned = true }
