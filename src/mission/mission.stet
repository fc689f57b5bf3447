// One rehearsal. It takes the operator's orders through the gate to the craft, and logs what
// happens, including how that compares with the procedure. The caller says what time it is,
// counting from the start.
pub module

import /src/craft/craft { Craft }
import /src/dictionary/dictionary { Dictionary, Mode }
import /src/uplink/frame { Command, Frame }
import /src/uplink/gate { Arming, Cleared, Gate, Refusal }
import ./keep_alive { KeepAlive }
import ./log { Cause, Event, Record, Reply }
import ./order { Order, asks_for, in_words }
import ./procedure { Ending, Procedure }
import ./step { Step, are_from }

pub type Mission {
  pub readonly dictionary: Dictionary,
  pub readonly procedure: Procedure,
  pub readonly keep_alive: KeepAlive?,
  pub readonly now: Duration = 0s,
  pub readonly craft: Craft = Craft.new(),
  pub readonly log: List<Record> = [],
  pub readonly replies: List<Reply> = [],
  gate: Gate = Gate.new(),
  next_sequence: u16 = 1,
  // When the last frame went out, or else when the session began.
  quiet_since: Duration = 0s,
}
  // The log only grows.
  claim every method {
    @log.size >= old @log.size and @log[..old @log.size] == old @log
  }
  claim every method { identical(@dictionary, old @dictionary) }
  claim are_from(@procedure.steps, @dictionary)
  claim every method { identical(@procedure.steps, old @procedure.steps) }
  // The log ends steps 1, 2, 3 and so on, each once, up to the one before the current step.
  claim ended_count(@log) == @procedure.number() - 1
  claim every at, record in @log {
    if record.event is :step_ended(number, _, _) { number == ended_count(@log[..at]) + 1 }
  }
  // A step is current from the time that the log gives for the end of the one before.
  claim every record in @log {
    if record.event is :step_ended(number, _, _) and number == @procedure.number() - 1 {
      record.time == @procedure.since
    }
  }
  claim if @procedure.number() == 1 { @procedure.since == 0s }
  // Only sending adds a reply or a SENT line.
  claim every method except [send, keep_link_alive, send_keep_alive, uplink] {
    @replies == old @replies
  }
  claim every method except [send, keep_link_alive, send_keep_alive, uplink, record] {
    sent_count(@log) == sent_count(old @log)
  }
  // Only the operator's orders burn propellant or deploy a part.
  claim every method except [send, uplink] { is_unspent(@craft, old @craft) }
  // Frames are numbered from 1, and after 65535 they go on from 0.
  claim every at, reply in @replies { reply.sequence == (at + 1) % 65536 }
  claim @next_sequence == (@replies.size + 1) % 65536
  claim if @keep_alive is some(chosen) { chosen.suits(@dictionary) }
  claim every method { identical(@keep_alive, old @keep_alive) }
  // The count to a keep-alive starts at the log's latest frame, and nothing else starts it again.
  claim 0s <= @quiet_since <= @now
  claim every record in @log {
    if record.event is :sent(_, _, _) { record.time <= @quiet_since }
  }
  claim every method {
    @quiet_since == if @replies.size > old @replies.size { @now } else { old @quiet_since }
  }
  // An arming's summary is that of the command that it would fire.
  claim if @gate.armed is some(arming) {
    arming.time <= @now and is_worded(arming.summary, arming.command, @dictionary)
  }

pub fn Mission.new(
  take dictionary: Dictionary,
  take steps: List<Step> = [],
  take keep_alive: KeepAlive? = none,
) -> Mission {
  proved require are_from(steps, dictionary)
  proved require if keep_alive is some(chosen) { chosen.suits(dictionary) }

  Mission { dictionary, procedure: Procedure.new(steps), keep_alive }
}

// Returns the craft as it is by this time, if it hears nothing more. It's for claims.
fn craft_at(craft: Craft, now: Duration) -> Craft {
  var later = copy craft
  _ = later.advance(now)
  later
}

fn mode_at(craft: Craft, now: Duration) -> Mode { craft_at(craft, now).mode }

// Returns when the craft falls back to safe mode, if it does by this time. It's for claims too.
fn fall_back_by(craft: Craft, now: Duration) -> Duration? {
  var later = copy craft
  later.advance(now)
}

spec fn sent_count(log: [Record]) -> Int { log.count(record => record.event is :sent(_, _, _)) }

spec fn ended_count(log: [Record]) -> Int {
  log.count(record => record.event is :step_ended(_, _, _))
}

spec fn is_wait_over(procedure: Procedure, now: Duration) -> Bool {
  procedure.current() is some(:wait(seconds)) and procedure.since + seconds * 1s <= now
}

spec fn are_about_procedure(records: [Record]) -> Bool {
  every record in records {
    record.event is :step_ended(_, _, _) | :off_procedure(_, _) | :procedure_ended(_)
  }
}

// The thruster hasn't fired since then, and nothing has been deployed.
spec fn is_unspent(craft: Craft, earlier: Craft) -> Bool {
  craft.propellant_milligrams == earlier.propellant_milligrams
    and identical(craft.deployed, earlier.deployed)
}

// These are the dictionary's words for this command and its values.
spec fn is_worded(words: Str, command: Command, dictionary: Dictionary) -> Bool {
  any entry in dictionary.entries {
    entry.opcode == command.opcode and words.bytes == in_words(entry, command.values)
  }
}

pub fn Mission.advance(edit self, now: Duration) {
  // If time went back, an arming whose banner had gone could come to life again.
  require now >= @now
  claim @now == now
  claim @gate.armed == old @gate.armed
  claim @craft.mode == mode_at(old @craft, now)
  claim @craft.second >= now.seconds()
  claim @procedure.tally.skipped == old @procedure.tally.skipped

  // No wait is left once its time is up, and nothing else ends a step here.
  claim not is_wait_over(@procedure, now)
  claim is_wait_over(old @procedure, now) or identical(@procedure, old @procedure)

  arming = copy @open_arming()
  @now = now
  @end_waits()
  if @craft.advance(now) is some(time) { @record(:fell_back(time)) }
  if @open_arming() is none { @end_arming(arming, :timeout) }
}

// A wait ends at its own time, however late that's noticed, so a run of waits doesn't drift. That
// may be before now, so this has to come before any other record of the same tick or key.
fn Mission.end_waits(edit self) {
  claim identical(self, Mission { ..old self, procedure: @procedure, log: @log })
  claim @procedure.tally.skipped == old @procedure.tally.skipped
  claim not is_wait_over(@procedure, @now)
  claim is_wait_over(old @procedure, @now) or identical(@procedure, old @procedure)

  while @procedure.wait_end() is some(time) and time <= @now {
    invariant identical(self, Mission { ..old self, procedure: @procedure, log: @log })
    invariant identical(@procedure.steps, old @procedure.steps)
    invariant @procedure.tally.skipped == old @procedure.tally.skipped
    invariant is_wait_over(old @procedure, @now) or identical(@procedure, old @procedure)
    invariant (old @log).is_prefix_of(@log) and sent_count(@log) == sent_count(old @log)

    @end_step(:done, time)
  }
}

// Returns the gate's arming, unless its window has closed.
fn Mission.open_arming(self) -> read Arming? {
  if (try @gate.armed).time_left(@now) is none { return none }
  @gate.armed
}

// What ends an arming. The last three are the operator's orders, each with its summary.
type Trigger =
  | timeout
  | disarm
  | session_end
  | order_to_arm(Str)
  | order_refused(Str)
  | order_cleared(Str)

// Every arming ends here. `open` is what `open_arming` returned just before the trigger, since
// afterward the window has closed or the gate has used the arming up.
fn Mission.end_arming(edit self, open: Arming?, trigger: Trigger) {
  // A closed window stays in the gate, so that a late execution can be told of it.
  if trigger is not :timeout { @gate.disarm() }

  arming = open else return
  cause: Cause = match trigger {
    :timeout => :expired
    :disarm => :operator
    :session_end => :session_end

    // This only chooses the log's words, so it compares words. An order with stray text asks for no
    // command, so `Order.is_same_as` would call it another one, though the log names the armed one.
    :order_to_arm(summary) | :order_refused(summary) | :order_cleared(summary)
      if summary != arming.summary => :other_command
    :order_to_arm(_) => :rearming
    :order_refused(_) => :refusal

    // This is its execution, which has a SENT line in place of a DISARMED one.
    :order_cleared(_) => return
  }

  @record(:disarmed(arming.summary, cause))
}

// Returns what's armed, and how long is left to execute it.
pub fn Mission.countdown(self) -> (Text, Duration)? {
  claim (result is not none)
    == (@gate.armed is some(arming) and gate.is_armed(@gate.armed, arming.command, @now))
  claim if result is some((words, left)) and @gate.armed is some(arming) {
    is_worded(words, arming.command, @dictionary) and left == 10s - (@now - arming.time)
  }

  arming = try @gate.armed
  left = try arming.time_left(@now)
  (arming.summary, left)
}

// Right after an order, returns how it ended. The procedure's lines may come after that in the log.
pub fn Mission.verdict(self) -> Event? {
  @log.last_where(record => record.event is :armed(_) | :refused(_, _) | :replied(_))?.event
}

// Arms the order or refuses it. The last record in the log says which.
pub fn Mission.arm(edit self, order: Order, now: Duration) {
  proved require @dictionary.entries.has(order.entry)

  claim before Mission.advance(_, time) { time == now }
  claim Craft.receive never called
  claim @log.size > old @log.size
  claim if @gate.armed is some(arming) {
    asks_for(order, arming.command)
      and arming.time == now
      and @countdown() is some((words, 10s))
      and @log[@log.size - 1].event == :armed(words)
  } else {
    @log[@log.size - 1].event is :refused(_, _)
  }

  // It's armed if it's legal and hazardous, and not otherwise.
  claim every command: Command {
    if asks_for(order, command) {
      (@gate.armed is not none) == gate.may_arm(@dictionary, command, mode_at(old @craft, now))
    }
  }

  @advance(now)
  summary = order.summary()
  @end_arming(@open_arming(), :order_to_arm(summary))
  @gate.arm(@dictionary, order.command(), summary, @craft.mode, now) catch refusal {
    return @refuse(order, refusal)
  }

  @record(:armed(summary))
}

pub fn Mission.disarm(edit self, now: Duration) {
  claim before Mission.advance(_, time) { time == now }
  claim @gate.armed is none
  claim is_wait_over(old @procedure, now) or identical(@procedure, old @procedure)

  @advance(now)
  @end_arming(@open_arming(), :disarm)
}

// Tests the current step if it's a check. If it's a command, returns it for the operator to send.
pub fn Mission.try_step(edit self, now: Duration) -> Order? {
  claim before Mission.advance(_, time) { time == now }
  claim @gate.armed == old @gate.armed

  @advance(now)
  step = try @procedure.current()
  match step {
    :command(order) => return order
    :check(check) => if check.shortfall(@craft) is some(reason) {
      @record(:not_met(@procedure.number(), step.text(), reason))
    } else {
      @end_step(:done, now)
    }
    :wait(_) => {}
  }

  none
}

// It disarms, so that a step that was armed and then skipped can't still be executed.
pub fn Mission.skip_step(edit self, now: Duration) {
  claim before Mission.advance(_, time) { time == now }
  claim if @procedure.tally.skipped > old @procedure.tally.skipped { @gate.armed is none }

  @advance(now)
  if @procedure.current() is none { return }

  @disarm(now)
  @end_step(:skipped, now)
}

// Ends any arming and the procedure, so that the log doesn't stop with one still open.
pub fn Mission.end(edit self, now: Duration) {
  // The log accounts for all the time up to the end, however long ago the last tick was.
  claim if old @gate.armed is some(arming) and old @now - arming.time < 10s {
    @has_logged(old @log.size, now, :disarmed(arming.summary, cause_at_end(arming, now)))
  }

  claim if fall_back_by(old @craft, now) is some(time) {
    @has_logged(old @log.size, now, :fell_back(time))
  }

  claim Craft.receive never called

  @advance(now)
  @end_arming(@open_arming(), :session_end)
  if @procedure.current() is not none {
    @procedure.abandon()
    @record(:procedure_ended(@procedure.tally))
  }
}

spec fn cause_at_end(arming: Arming, now: Duration) -> Cause {
  if now - arming.time >= 10s { :expired } else { :session_end }
}

// The log has this record, at position `start` or later.
spec fn Mission.has_logged(self, start: Int, time: Duration, event: Event) -> Bool {
  any at in start..@log.size { @log[at].time == time and @log[at].event == event }
}

// Sends the order or refuses it. Only the procedure's lines come after the record of how it ended.
pub fn Mission.send(edit self, order: Order, now: Duration) {
  proved require @dictionary.entries.has(order.entry)

  // What the craft receives is what the operator asked for, and is legal in the mode that the craft
  // is in by now. If it's hazardous, it was armed.
  claim before Craft.receive(receiver, _, bytes) {
    frame.decode(bytes) returns received
      and asks_for(order, received.command)
      and receiver.second >= now.seconds()
      and any entry in old @dictionary.entries {
        gate.is_legal(entry, received.command, receiver.mode)
          and (not entry.is_hazardous or gate.is_armed(old @gate.armed, received.command, now))
      }
  }

  // And whatever meets those conditions does reach the craft.
  claim every command: Command {
    if asks_for(order, command) {
      (Craft.receive called)
        == gate.may_go_out(@dictionary, old @gate.armed, command, mode_at(old @craft, now), now)
    }
  }

  // Whatever the dictionary says, only an order that was armed burns propellant or deploys a part.
  claim if not is_unspent(@craft, old @craft) {
    old @gate.armed is some(arming)
      and asks_for(order, arming.command)
      and gate.is_armed(old @gate.armed, arming.command, now)
  }

  claim before Mission.advance(_, time) { time == now }
  claim Craft.receive.calls.size <= 1
  claim @gate.armed is none

  // A frame has the next number, and a refusal doesn't use one up.
  claim before Craft.receive(_, _, bytes) {
    frame.decode(bytes) returns received and received.sequence == (old @replies.size + 1) % 65536
  }

  claim @replies.size == old @replies.size + Craft.receive.calls.size
  claim sent_count(@log) == sent_count(old @log) + Craft.receive.calls.size

  // The log has the very bytes that were sent, with the number and the words that they stand for,
  // or else a refusal.
  claim after Craft.receive(_, _, bytes) returned _ {
    any at in old @log.size..@log.size - 1 {
      @log[at].event is :sent(sequence, words, logged)
        and logged == bytes
        and frame.decode(bytes) returns received
        and sequence == received.sequence
        and is_worded(words, received.command, @dictionary)
        and are_about_procedure(@log[at + 2..])
    }
  }

  claim if Craft.receive never called {
    @log.size > old @log.size and @log[@log.size - 1].event is :refused(_, _)
  }

  @advance(now)
  arming = copy @open_arming()
  cleared = @gate.clear(@dictionary, order.command(), @craft.mode, now) catch refusal {
    @end_arming(arming, :order_refused(order.summary()))
    return @refuse(order, refusal)
  }

  @end_arming(arming, :order_cleared(order.summary()))

  // Saying this here makes the proof several times quicker.
  prove sent_count(@log) == sent_count(old @log)
  reply = @uplink(order, take cleared)
  spec sent_at = @log.size - 2
  @compare_with_step(order, reply)
  prove @log[sent_at].event is :sent(_, _, _) and are_about_procedure(@log[sent_at + 2..])
}

// Sends a keep-alive if the link has been quiet for long enough. Like any other command, it would
// cancel an arming, so it waits until nothing is armed.
pub fn Mission.keep_link_alive(edit self, now: Duration) {
  // It's never sooner than its interval after the session's start, or after any frame in the log.
  claim if Craft.receive called {
    @keep_alive is some(chosen) and now >= chosen.seconds * 1s and every record in old @log {
      if record.event is :sent(_, _, _) { now - record.time >= chosen.seconds * 1s }
    }
  }

  // It goes out just when it's due and no window is open.
  claim (Craft.receive called)
    == (@keep_alive is some(chosen)
      and now - old @quiet_since >= chosen.seconds * 1s
      and not (old @gate.armed is some(arming)
        and gate.is_armed(old @gate.armed, arming.command, now)))

  // It takes nothing from the operator. Only a wait whose time is up can end here.
  claim @gate.armed == old @gate.armed
  claim is_wait_over(old @procedure, now) or identical(@procedure, old @procedure)

  // The craft is just as it would be if only the time had passed.
  claim identical(@craft, craft_at(old @craft, now))

  // It's an ordinary frame: legal, numbered and logged, like those of `send`.
  claim before Craft.receive(receiver, _, bytes) {
    old @keep_alive is some(chosen)
      and old @dictionary.entries.has(chosen.ping)
      and not chosen.ping.is_hazardous
      and receiver.second >= now.seconds()
      and frame.decode(bytes) returns received
      and gate.is_legal(chosen.ping, received.command, receiver.mode)
      and received.sequence == (old @replies.size + 1) % 65536
  }

  claim before Mission.advance(_, time) { time == now }
  claim Craft.receive.calls.size <= 1
  claim @replies.size == old @replies.size + Craft.receive.calls.size
  claim sent_count(@log) == sent_count(old @log) + Craft.receive.calls.size
  claim after Craft.receive(_, _, bytes) returned _ {
    @log.size >= old @log.size + 3
      and @log[@log.size - 3].time == now
      and @log[@log.size - 3].event is :sent(sequence, words, logged)
      and logged == bytes
      and frame.decode(bytes) returns received
      and sequence == received.sequence
      and is_worded(words, received.command, @dictionary)
      and @log[@log.size - 1].event == :kept_alive(sequence)
  }

  @advance(now)
  keep_alive = @keep_alive else return
  if now - @quiet_since < keep_alive.seconds * 1s or @open_arming() is not none { return }

  @send_keep_alive(Order.blank(keep_alive.ping))
}

fn Mission.send_keep_alive(edit self, ping: Order) {
  proved require @keep_alive is some(chosen) and ping.entry == chosen.ping
  proved require @open_arming() is none

  // It never counts for a step, and is never off-procedure.
  claim identical(@procedure, old @procedure) and @log.size == old @log.size + 3

  cleared = @gate.clear_keep_alive(@dictionary, ping.command(), @craft.mode, @now) catch _ {
    panic("a keep-alive is legal in every mode")
  }

  reply = @uplink(ping, take cleared)
  @record(:kept_alive(reply.sequence))
}

fn Mission.uplink(edit self, order: Order, take cleared: Cleared<Command>) -> Reply {
  claim sent_count(@log) == sent_count(old @log) + 1
  claim @replies.last() == result

  sequence = @next_sequence
  bytes = gate.to_frame(take cleared, sequence)
  @quiet_since = @now
  @record(:sent(sequence, order.summary(), bytes))

  reply = Reply { sequence, name: order.entry.name, outcome: @craft.receive(@dictionary, bytes) }
  @replies.push(reply)
  @next_sequence = sequence +% 1
  @record(:replied(reply))
  reply
}

// The step's own command isn't off-procedure if it fails, since it was the right one to send.
fn Mission.compare_with_step(edit self, order: Order, reply: Reply) {
  proved require @replies.last() == reply and has_just_sent(@log, order, reply)
  claim are_about_procedure(@log[old @log.size..])
  claim identical(self, Mission { ..old self, procedure: @procedure, log: @log })

  step = @procedure.current() else return
  if not (step is :command(wanted) and wanted.is_same_as(order)) {
    @procedure.count_off_procedure()
    @record(:off_procedure(reply.sequence, reply.name))
  } else if reply.outcome is :done(_) {
    @end_step(:done, @now)
  }
}

// The log's last records are this order's frame, and the craft's answer to it.
spec fn has_just_sent(log: [Record], order: Order, reply: Reply) -> Bool {
  log.size >= 2
    and log[log.size - 1].event == :replied(reply)
    and log[log.size - 2].event is :sent(_, _, bytes)
    and any sent: Frame {
      frame.spells(bytes, sent)
        and sent.sequence == reply.sequence
        and asks_for(order, sent.command)
    }
}

// The step happened at this time, while it was current. A command's records are the log's last, so
// they came after the end of the step before.
spec fn Mission.has_done(self, step: Step, time: Duration) -> Bool {
  match step {
    :command(order) => time == @now
      and @replies.last() is some(reply)
      and reply.outcome is :done(_)
      and has_just_sent(@log, order, reply)
    :wait(seconds) => time == @procedure.since + seconds * 1s and time <= @now
    :check(check) => time == @now and @craft.second >= @now.seconds() and check.is_met_by(@craft)
  }
}

fn Mission.end_step(edit self, ending: Ending, time: Duration) {
  proved require @procedure.current() is some(step)
    and (ending == :skipped or @has_done(step, time))
  claim old @procedure.current() is some(step)
    and @log[old @log.size].event == :step_ended(old @procedure.number(), ending, step.text())

  step = @procedure.current() else panic("no step is current")
  @log.push(Record { time, event: :step_ended(@procedure.number(), ending, step.text()) })
  @procedure.end_step(ending, time)
  if @procedure.current() is none {
    @log.push(Record { time, event: :procedure_ended(@procedure.tally) })
  }
}

fn Mission.refuse(edit self, order: Order, refusal: Refusal) {
  @record(:refused(order.summary(), order.explain(refusal)))
}

fn Mission.record(edit self, take event: Event) {
  proved require event is not :step_ended(_, _, _)
  proved require if event is :sent(_, _, _) { @quiet_since == @now }

  @log.push(Record { time: @now, event })
}
