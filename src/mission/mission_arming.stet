// Arming a hazardous command, and each way in which an arming ends.
part of mission

// Arms the order or refuses it. The last record in the log says which.
pub fn Mission.arm(edit self, order: Order, now: Duration) {
  proved require @dictionary.entries.has(order.entry)

  claim before Mission.advance(_, time) { time == now }
  claim Craft.receive never called
  claim @log.size > old @log.size
  claim if @gate.armed is some(arming) {
    asks_for(order, arming.command)
      and arming.time == now
      and @countdown() is some((words, 10s))
      and @log[@log.size - 1].event == :armed(words)
  } else {
    @log[@log.size - 1].event is :refused(_, _)
  }

  // It's armed if it's legal and hazardous, and not otherwise.
  claim every command: Command {
    if asks_for(order, command) {
      (@gate.armed is not none) == gate.may_arm(@dictionary, command, mode_at(old @craft, now))
    }
  }

  @advance(now)
  summary = order.summary()
  @end_arming(@open_arming(), :order_to_arm(summary))
  @gate.arm(@dictionary, order.command(), summary, @craft.mode, now) catch refusal {
    return @refuse(order, refusal)
  }

  @record(:armed(summary))
}

pub fn Mission.disarm(edit self, now: Duration) {
  claim before Mission.advance(_, time) { time == now }
  claim @gate.armed is none
  claim is_wait_over(old @procedure, now) or identical(@procedure, old @procedure)

  @advance(now)
  @end_arming(@open_arming(), :disarm)
}

// Returns what's armed, and how long is left to execute it.
pub fn Mission.countdown(self) -> (Text, Duration)? {
  claim (result is not none)
    == (@gate.armed is some(arming) and gate.is_armed(@gate.armed, arming.command, @now))
  claim if result is some((words, left)) and @gate.armed is some(arming) {
    is_worded(words, arming.command, @dictionary) and left == 10s - (@now - arming.time)
  }

  arming = try @gate.armed
  left = try arming.time_left(@now)
  (arming.summary, left)
}

// Returns the gate's arming, unless its window has closed.
fn Mission.open_arming(self) -> read Arming? {
  if (try @gate.armed).time_left(@now) is none { return none }
  @gate.armed
}

// What ends an arming. The last three are the operator's orders, each with its summary.
type Trigger =
  | timeout
  | disarm
  | session_end
  | order_to_arm(Str)
  | order_refused(Str)
  | order_cleared(Str)

// Every arming ends here. `open` is what `open_arming` returned just before the trigger, since
// afterward the window has closed or the gate has used the arming up.
fn Mission.end_arming(edit self, open: Arming?, trigger: Trigger) {
  claim identical(self, Mission { ..old self, gate: @gate, log: @log })
  claim @gate.armed == if trigger is :timeout { old @gate.armed } else { none }

  // A closed window stays in the gate, so that a late execution can be told of it.
  if trigger is not :timeout { @gate.disarm() }

  arming = open else return
  cause: Cause = match trigger {
    :timeout => :expired
    :disarm => :operator
    :session_end => :session_end

    // This only chooses the log's words, so it compares words. An order with stray text asks for no
    // command, so `Order.is_same_as` would call it another one, though the log names the armed one.
    :order_to_arm(summary) | :order_refused(summary) | :order_cleared(summary)
      if summary != arming.summary => :other_command
    :order_to_arm(_) => :rearming
    :order_refused(_) => :refusal

    // This is its execution, which has a SENT line in place of a DISARMED one.
    :order_cleared(_) => return
  }

  @record(:disarmed(arming.summary, cause))
}
