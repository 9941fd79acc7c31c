// A client's rules for choosing slots.
import ./messages { Value, Vote }

pub type SlotId = Size
pub type Fate = won(Value) | lost(Value)

pub type Client { next_slot: SlotId = 0, pub readonly waiting: Map<SlotId, Value> = Map() }
  // A client never competes with itself.
  claim every slot, _ in @waiting { slot < @next_slot }

pub fn Client.new() -> Client { Client {} }

// Returns the slot to propose this value in: the one after all that the client has used or heard
// of.
pub fn Client.pick_slot(edit self, value: Value) -> SlotId {
  claim not (old @waiting).has(result) and @waiting.get(result) == value
  claim every other: SlotId {
    other == result or @waiting.get(other) == (old @waiting).get(other)
  }

  slot = @next_slot
  @next_slot += 1
  @waiting[slot] = value
  slot
}

// Notes news of a slot. A value may only be proposed again once this says that it has lost.
pub fn Client.hear(edit self, slot: SlotId, decision: Vote?) -> Fate? {
  claim if (old @waiting).get(slot) is some(own) and decision is some(vote) {
    result == some(if vote.value == own { Fate.won(own) } else { Fate.lost(own) })
      and not @waiting.has(slot)
  } else {
    result is none and @waiting.get(slot) == (old @waiting).get(slot)
  }

  claim every other: SlotId {
    other == slot or @waiting.get(other) == (old @waiting).get(other)
  }

  @next_slot = max(@next_slot, slot + 1)
  winner = (try decision).value
  own = try @waiting.swap_remove(slot)
  if own == winner { :won(own) } else { :lost(own) }
}

pub fn Client.is_waiting_on(self, slot: SlotId) -> Bool { @waiting.has(slot) }

// The value may still be decided in this slot, so it mustn't move on to another.
pub fn Client.give_up(edit self, slot: SlotId) { _ = @waiting.swap_remove(slot) }
