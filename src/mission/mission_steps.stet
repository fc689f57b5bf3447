// Following the procedure, and each way in which a step ends.
part of mission

// Tests the current step if it's a check. If it's a command, returns it for the operator to send.
pub fn Mission.try_step(edit self, now: Duration) -> Order? {
  claim before Mission.advance(_, time) { time == now }
  claim @gate.armed == old @gate.armed

  @advance(now)
  step = try @procedure.current()
  match step {
    :command(order) => return order
    :check(check) => if check.shortfall(@craft) is some(reason) {
      @record(:not_met(@procedure.number(), step.text(), reason))
    } else {
      @end_step(:done, now)
    }
    :wait(_) => {}
  }

  none
}

// It disarms, so that a step that was armed and then skipped can't still be executed.
pub fn Mission.skip_step(edit self, now: Duration) {
  claim before Mission.advance(_, time) { time == now }
  claim if @procedure.tally.skipped > old @procedure.tally.skipped { @gate.armed is none }

  @advance(now)
  if @procedure.current() is none { return }

  @disarm(now)
  @end_step(:skipped, now)
}

// A wait ends at its own time, however late that's noticed, so a run of waits doesn't drift. That
// may be before now, so this has to come before any other record of the same tick or key.
fn Mission.end_waits(edit self) {
  claim identical(self, Mission { ..old self, procedure: @procedure, log: @log })
  claim @procedure.tally.skipped == old @procedure.tally.skipped
  claim not is_wait_over(@procedure, @now)
  claim is_wait_over(old @procedure, @now) or identical(@procedure, old @procedure)

  while @procedure.wait_end() is some(time) and time <= @now {
    invariant identical(self, Mission { ..old self, procedure: @procedure, log: @log })
    invariant identical(@procedure.steps, old @procedure.steps)
    invariant @procedure.tally.skipped == old @procedure.tally.skipped
    invariant is_wait_over(old @procedure, @now) or identical(@procedure, old @procedure)
    invariant (old @log).is_prefix_of(@log) and sent_count(@log) == sent_count(old @log)

    @end_step(:done, time)
  }
}

// The step's own command isn't off-procedure if it fails, since it was the right one to send.
fn Mission.compare_with_step(edit self, order: Order, reply: Reply) {
  proved require @replies.last() == reply and has_just_sent(@log, order, reply)
  claim are_about_procedure(@log[old @log.size..])
  claim identical(self, Mission { ..old self, procedure: @procedure, log: @log })

  step = @procedure.current() else return
  if not (step is :command(wanted) and wanted.is_same_as(order)) {
    @procedure.count_off_procedure()
    @record(:off_procedure(reply.sequence, reply.name))
  } else if reply.outcome is :done(_) {
    @end_step(:done, @now)
  }
}

// This writes to the log without `record`, for two reasons. A wait's line has the time that the
// wait ended, which may be before now. And the mission's claims tie a step's line to the
// procedure's count, so no other method may run between the two changes.
fn Mission.end_step(edit self, ending: Ending, time: Duration) {
  proved require @procedure.current() is some(step)
    and (ending == :skipped or @has_done(step, time))
  claim old @procedure.current() is some(step)
    and @log[old @log.size].event == :step_ended(old @procedure.number(), ending, step.text())

  step = @procedure.current() else panic("no step is current")
  @log.push(Record { time, event: :step_ended(@procedure.number(), ending, step.text()) })
  @procedure.end_step(ending, time)
  if @procedure.current() is none {
    @log.push(Record { time, event: :procedure_ended(@procedure.tally) })
  }
}
