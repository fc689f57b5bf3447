// Pinging the craft when the link has been quiet.
part of mission

// Sends a keep-alive if the link has been quiet for long enough. Like any other command, it would
// cancel an arming, so it waits until nothing is armed.
pub fn Mission.keep_link_alive(edit self, now: Duration) {
  // It's never sooner than its interval after the session's start, or after any frame in the log.
  claim if Craft.receive called {
    @keep_alive is some(chosen) and now >= chosen.seconds * 1s and every record in old @log {
      if record.event is :sent(_, _, _) { now - record.time >= chosen.seconds * 1s }
    }
  }

  // It goes out just when it's due and no window is open.
  claim (Craft.receive called)
    == (@keep_alive is some(chosen)
      and now - old @quiet_since >= chosen.seconds * 1s
      and not (old @gate.armed is some(arming)
        and gate.is_armed(old @gate.armed, arming.command, now)))

  // It takes nothing from the operator. Only a wait whose time is up can end here.
  claim @gate.armed == old @gate.armed
  claim is_wait_over(old @procedure, now) or identical(@procedure, old @procedure)

  // The craft is just as it would be if only the time had passed.
  claim identical(@craft, craft_at(old @craft, now))

  // It's an ordinary frame: legal, numbered and logged, like those of `send`.
  claim before Craft.receive(receiver, _, bytes) {
    old @keep_alive is some(chosen)
      and old @dictionary.entries.has(chosen.ping)
      and not chosen.ping.is_hazardous
      and receiver.second >= now.seconds()
      and frame.decode(bytes) returns received
      and gate.is_legal(chosen.ping, received.command, receiver.mode)
      and received.sequence == (old @replies.size + 1) % 65536
  }

  claim before Mission.advance(_, time) { time == now }
  claim Craft.receive.calls.size <= 1
  claim @replies.size == old @replies.size + Craft.receive.calls.size
  claim sent_count(@log) == sent_count(old @log) + Craft.receive.calls.size
  claim after Craft.receive(_, _, bytes) returned _ {
    @log.size >= old @log.size + 3
      and @log[@log.size - 3].time == now
      and @log[@log.size - 3].event is :sent(sequence, words, logged)
      and logged == bytes
      and frame.decode(bytes) returns received
      and sequence == received.sequence
      and is_worded(words, received.command, @dictionary)
      and @log[@log.size - 1].event == :kept_alive(sequence)
  }

  @advance(now)
  keep_alive = @keep_alive else return
  if now - @quiet_since < keep_alive.seconds * 1s or @open_arming() is not none { return }

  @send_keep_alive(Order.blank(keep_alive.ping))
}

fn Mission.send_keep_alive(edit self, ping: Order) {
  proved require @keep_alive is some(chosen) and ping.entry == chosen.ping
  proved require @open_arming() is none

  // It never counts for a step, and is never off-procedure.
  claim identical(@procedure, old @procedure) and @log.size == old @log.size + 3

  cleared = @gate.clear_keep_alive(@dictionary, ping.command(), @craft.mode, @now) catch _ {
    panic("a keep-alive is legal in every mode")
  }

  reply = @uplink(ping, take cleared)
  @record(:kept_alive(reply.sequence))
}
