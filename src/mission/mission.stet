// One rehearsal. It takes the operator's orders through the gate to the craft, and logs what
// happens, including how that compares with the procedure. The caller says what time it is,
// counting from the start.
//
// This file has the mission's state and the passing of time. Each other job has a part of its own.
pub module

part mission_arming, mission_keep_alive, mission_sending, mission_specs, mission_steps

import /src/craft/craft { Craft }
import /src/dictionary/dictionary { Dictionary, Mode }
import /src/uplink/frame { Command, Frame }
import /src/uplink/gate { Arming, Cleared, Gate, Refusal }
import ./keep_alive { KeepAlive }
import ./log { Cause, Event, Record, Reply }
import ./order { Order, asks_for, in_words }
import ./procedure { Ending, Procedure }
import ./step { Step, are_from }

pub type Mission {
  pub readonly dictionary: Dictionary,
  pub readonly procedure: Procedure,
  pub readonly keep_alive: KeepAlive?,
  pub readonly now: Duration = 0s,
  pub readonly craft: Craft = Craft.new(),
  pub readonly log: List<Record> = [],
  pub readonly replies: List<Reply> = [],
  gate: Gate = Gate.new(),
  next_sequence: u16 = 1,
  // When the last frame went out, or else when the session began.
  quiet_since: Duration = 0s,
}
  // The log only grows.
  claim every method {
    @log.size >= old @log.size and @log[..old @log.size] == old @log
  }
  claim every method { identical(@dictionary, old @dictionary) }
  claim are_from(@procedure.steps, @dictionary)
  claim every method { identical(@procedure.steps, old @procedure.steps) }
  // The log ends steps 1, 2, 3 and so on, each once, up to the one before the current step.
  claim ended_count(@log) == @procedure.number() - 1
  claim every at, record in @log {
    if record.event is :step_ended(number, _, _) { number == ended_count(@log[..at]) + 1 }
  }
  // A step is current from the time that the log gives for the end of the one before.
  claim every record in @log {
    if record.event is :step_ended(number, _, _) and number == @procedure.number() - 1 {
      record.time == @procedure.since
    }
  }
  claim if @procedure.number() == 1 { @procedure.since == 0s }
  // Only sending adds a reply or a SENT line.
  claim every method except [send, keep_link_alive, send_keep_alive, uplink] {
    @replies == old @replies
  }
  claim every method except [send, keep_link_alive, send_keep_alive, uplink, record] {
    sent_count(@log) == sent_count(old @log)
  }
  // Only the operator's orders burn propellant or deploy a part.
  claim every method except [send, uplink] { is_unspent(@craft, old @craft) }
  // Frames are numbered from 1, and after 65535 they go on from 0.
  claim every at, reply in @replies { reply.sequence == (at + 1) % 65536 }
  claim @next_sequence == (@replies.size + 1) % 65536
  claim if @keep_alive is some(chosen) { chosen.suits(@dictionary) }
  claim every method { identical(@keep_alive, old @keep_alive) }
  // The count to a keep-alive starts at the log's latest frame, and nothing else starts it again.
  claim 0s <= @quiet_since <= @now
  claim every record in @log {
    if record.event is :sent(_, _, _) { record.time <= @quiet_since }
  }
  claim every method {
    @quiet_since == if @replies.size > old @replies.size { @now } else { old @quiet_since }
  }
  // An arming's summary is that of the command that it would fire.
  claim if @gate.armed is some(arming) {
    arming.time <= @now and is_worded(arming.summary, arming.command, @dictionary)
  }

pub fn Mission.new(
  take dictionary: Dictionary,
  take steps: List<Step> = [],
  take keep_alive: KeepAlive? = none,
) -> Mission {
  proved require are_from(steps, dictionary)
  proved require if keep_alive is some(chosen) { chosen.suits(dictionary) }

  Mission { dictionary, procedure: Procedure.new(steps), keep_alive }
}

pub fn Mission.advance(edit self, now: Duration) {
  // If time went back, an arming whose banner had gone could come to life again.
  require now >= @now
  claim @now == now
  claim @gate.armed == old @gate.armed
  claim @craft.mode == mode_at(old @craft, now)
  claim @craft.second >= now.seconds()
  claim @procedure.tally.skipped == old @procedure.tally.skipped

  // No wait is left once its time is up, and nothing else ends a step here.
  claim not is_wait_over(@procedure, now)
  claim is_wait_over(old @procedure, now) or identical(@procedure, old @procedure)

  // If a window has closed since the last call, the log ends with that.
  claim if old @gate.armed is some(arming) and old @now - arming.time < 10s <= now - arming.time {
    @log.size > old @log.size
      and @log[@log.size - 1] == Record { time: now, event: :disarmed(arming.summary, :expired) }
  }

  arming = copy @open_arming()
  @now = now
  @end_waits()
  if @craft.advance(now) is some(time) { @record(:fell_back(time)) }
  if @open_arming() is none { @end_arming(arming, :timeout) }
}

// Ends any arming and the procedure, so that the log doesn't stop with one still open.
pub fn Mission.end(edit self, now: Duration) {
  // The log accounts for all the time up to the end, however long ago the last tick was.
  claim if old @gate.armed is some(arming) and old @now - arming.time < 10s {
    @has_logged(old @log.size, now, :disarmed(arming.summary, cause_at_end(arming, now)))
  }

  claim if fall_back_by(old @craft, now) is some(time) {
    @has_logged(old @log.size, now, :fell_back(time))
  }

  claim Craft.receive never called

  @advance(now)
  @end_arming(@open_arming(), :session_end)
  if @procedure.current() is not none {
    @procedure.abandon()
    @record(:procedure_ended(@procedure.tally))
  }
}

// Logs the event at the mission's time. Only a step's end is logged otherwise, by `end_step`.
fn Mission.record(edit self, take event: Event) {
  proved require event is not :step_ended(_, _, _)
  proved require if event is :sent(_, _, _) { @quiet_since == @now }

  @log.push(Record { time: @now, event })
}
