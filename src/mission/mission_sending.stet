// Taking an order through the gate to the craft, or refusing it.
part of mission

// Sends the order or refuses it. Only the procedure's lines come after the record of how it ended.
pub fn Mission.send(edit self, order: Order, now: Duration) {
  proved require @dictionary.entries.has(order.entry)

  // What the craft receives is what the operator asked for, and is legal in the mode that the craft
  // is in by now. If it's hazardous, it was armed.
  claim before Craft.receive(receiver, _, bytes) {
    frame.decode(bytes) returns received
      and asks_for(order, received.command)
      and receiver.second >= now.seconds()
      and any entry in old @dictionary.entries {
        gate.is_legal(entry, received.command, receiver.mode)
          and (not entry.is_hazardous or gate.is_armed(old @gate.armed, received.command, now))
      }
  }

  // And whatever meets those conditions does reach the craft.
  claim every command: Command {
    if asks_for(order, command) {
      (Craft.receive called)
        == gate.may_go_out(@dictionary, old @gate.armed, command, mode_at(old @craft, now), now)
    }
  }

  // Whatever the dictionary says, only an order that was armed burns propellant or deploys a part.
  claim if not is_unspent(@craft, old @craft) {
    old @gate.armed is some(arming)
      and asks_for(order, arming.command)
      and gate.is_armed(old @gate.armed, arming.command, now)
  }

  claim before Mission.advance(_, time) { time == now }
  claim Craft.receive.calls.size <= 1
  claim @gate.armed is none

  // A frame has the next number, and a refusal doesn't use one up.
  claim before Craft.receive(_, _, bytes) {
    frame.decode(bytes) returns received and received.sequence == (old @replies.size + 1) % 65536
  }

  claim @replies.size == old @replies.size + Craft.receive.calls.size
  claim sent_count(@log) == sent_count(old @log) + Craft.receive.calls.size

  // The log has the very bytes that were sent, with the number and the words that they stand for,
  // or else a refusal.
  claim after Craft.receive(_, _, bytes) returned _ {
    any at in old @log.size..@log.size - 1 {
      @log[at].event is :sent(sequence, words, logged)
        and logged == bytes
        and frame.decode(bytes) returns received
        and sequence == received.sequence
        and is_worded(words, received.command, @dictionary)
        and are_about_procedure(@log[at + 2..])
    }
  }

  claim if Craft.receive never called {
    @log.size > old @log.size and @log[@log.size - 1].event is :refused(_, _)
  }

  @advance(now)
  arming = copy @open_arming()
  cleared = @gate.clear(@dictionary, order.command(), @craft.mode, now) catch refusal {
    @end_arming(arming, :order_refused(order.summary()))
    return @refuse(order, refusal)
  }

  @end_arming(arming, :order_cleared(order.summary()))

  // Saying these here makes the proof several times quicker.
  prove sent_count(@log) == sent_count(old @log)
  prove is_unspent(@craft, old @craft) and @dictionary.find(order.entry.opcode) == order.entry
  prove if order.entry.is_hazardous {
    old @gate.armed is some(used)
      and asks_for(order, used.command)
      and gate.is_armed(old @gate.armed, used.command, now)
  }

  reply = @uplink(order, take cleared)
  prove order.entry.is_hazardous or is_unspent(@craft, old @craft)
  spec sent_at = @log.size - 2
  @compare_with_step(order, reply)
  prove @log[sent_at].event is :sent(_, _, _) and are_about_procedure(@log[sent_at + 2..])
}

fn Mission.uplink(edit self, order: Order, take cleared: Cleared<Command>) -> Reply {
  claim sent_count(@log) == sent_count(old @log) + 1
  claim @replies.last() == result

  // Only a hazardous command burns propellant or deploys a part.
  claim after Craft.receive(_, _, bytes) returned _ {
    frame.decode(bytes) returns received
      and (is_unspent(@craft, old @craft)
        or @dictionary.find(received.command.opcode)?.is_hazardous == true)
  }

  sequence = @next_sequence
  bytes = gate.to_frame(take cleared, sequence)
  @quiet_since = @now
  @record(:sent(sequence, order.summary(), bytes))

  reply = Reply { sequence, name: order.entry.name, outcome: @craft.receive(@dictionary, bytes) }
  @replies.push(reply)
  @next_sequence = sequence +% 1
  @record(:replied(reply))
  reply
}

fn Mission.refuse(edit self, order: Order, refusal: Refusal) {
  @record(:refused(order.summary(), order.explain(refusal)))
}

// Right after an order, returns how it ended. The procedure's lines may come after that in the log.
pub fn Mission.verdict(self) -> Event? {
  @log.last_where(record => record.event is :armed(_) | :refused(_, _) | :replied(_))?.event
}
