// The terms that the mission's claims use. The running program calls none of them, so that one slip
// can't change both the code and what judges it.
part of mission

// Returns the craft as it is by this time, if it hears nothing more.
fn craft_at(craft: Craft, now: Duration) -> Craft {
  var later = copy craft
  _ = later.advance(now)
  later
}

fn mode_at(craft: Craft, now: Duration) -> Mode { craft_at(craft, now).mode }

// Returns when the craft falls back to safe mode, if it does by this time.
fn fall_back_by(craft: Craft, now: Duration) -> Duration? {
  var later = copy craft
  later.advance(now)
}

// The thruster hasn't fired since then, and nothing has been deployed.
spec fn is_unspent(craft: Craft, earlier: Craft) -> Bool {
  craft.propellant_milligrams == earlier.propellant_milligrams
    and identical(craft.deployed, earlier.deployed)
}

// These are the dictionary's words for this command and its values.
spec fn is_worded(words: Str, command: Command, dictionary: Dictionary) -> Bool {
  any entry in dictionary.entries {
    entry.opcode == command.opcode and words.bytes == in_words(entry, command.values)
  }
}

spec fn cause_at_end(arming: Arming, now: Duration) -> Cause {
  if now - arming.time >= 10s { :expired } else { :session_end }
}

spec fn sent_count(log: [Record]) -> Int { log.count(record => record.event is :sent(_, _, _)) }

// The log has this record, at position `start` or later.
spec fn Mission.has_logged(self, start: Int, time: Duration, event: Event) -> Bool {
  any at in start..@log.size { @log[at].time == time and @log[at].event == event }
}

// The log's last records are this order's frame, and the craft's answer to it.
spec fn has_just_sent(log: [Record], order: Order, reply: Reply) -> Bool {
  log.size >= 2
    and log[log.size - 1].event == :replied(reply)
    and log[log.size - 2].event is :sent(_, _, bytes)
    and any sent: Frame {
      frame.spells(bytes, sent)
        and sent.sequence == reply.sequence
        and asks_for(order, sent.command)
    }
}

spec fn ended_count(log: [Record]) -> Int {
  log.count(record => record.event is :step_ended(_, _, _))
}

spec fn are_about_procedure(records: [Record]) -> Bool {
  every record in records {
    record.event is :step_ended(_, _, _) | :off_procedure(_, _) | :procedure_ended(_)
  }
}

spec fn is_wait_over(procedure: Procedure, now: Duration) -> Bool {
  procedure.current() is some(:wait(seconds)) and procedure.since + seconds * 1s <= now
}

// The step happened at this time, while it was current. A command's records are the log's last, so
// they came after the end of the step before.
spec fn Mission.has_done(self, step: Step, time: Duration) -> Bool {
  match step {
    :command(order) => time == @now
      and @replies.last() is some(reply)
      and reply.outcome is :done(_)
      and has_just_sent(@log, order, reply)
    :wait(seconds) => time == @procedure.since + seconds * 1s and time <= @now
    :check(check) => time == @now and @craft.second >= @now.seconds() and check.is_met_by(@craft)
  }
}
