// Why no proposal is decided in two slots. Nothing here runs: both kinds of run claim these facts.
//
// A proposal has lost every slot that it was ever put in, but for its latest. A loss is final, and
// a slot only decides what was put in it, so the latest slot is the only one that it can win.
import ./client { SlotId }
import ./messages { Value }
import ./outcome { Outcome, SlotRecord }
import ./slot

pub spec fn is_decided_in(slots: [SlotRecord], id: SlotId, value: Value) -> Bool {
  id < slots.size and slots[id].state.has_decided(value)
}

pub spec fn none_is_decided_twice(slots: [SlotRecord]) -> Bool {
  every value: Value, a: SlotId, b: SlotId {
    if is_decided_in(slots, a, value) and is_decided_in(slots, b, value) { a == b }
  }
}

pub spec fn wins_are_real(slots: [SlotRecord], outcomes: [Outcome]) -> Bool {
  every value, outcome in outcomes {
    if outcome.win is some(win) { is_decided_in(slots, win.slot, value) }
  }
}

pub spec fn only_losers_move(slots: [SlotRecord], latest: Map<Value, SlotId>) -> Bool {
  every id, record in slots {
    every value: Value {
      if record.state.has_proposal(value) {
        latest.get(value) == id or record.state.has_rejected(value)
      }
    }
  }
}

// All that can change while nobody proposes.
pub spec fn all_lead_to(slots: [SlotRecord], later: [SlotRecord]) -> Bool {
  later.size == slots.size and every id, record in slots { record.state.leads_to(later[id].state) }
}

// The only new proposal is `value` in slot `at`, and no decision is undone.
pub spec fn adds_proposal(
  slots: [SlotRecord],
  later: [SlotRecord],
  at: SlotId,
  value: Value,
) -> Bool {
  later.size >= slots.size
    and (every id, record in slots { record.state.keeps_decisions(later[id].state) })
    and every id, record in later {
      every other: Value {
        if record.state.has_proposal(other) {
          id == at and other == value or id < slots.size and slots[id].state.has_proposal(other)
        }
      }
    }
}

pub proof fn only_the_latest_can_win(slots: [SlotRecord], latest: Map<Value, SlotId>) {
  require only_losers_move(slots, latest)
  claim none_is_decided_twice(slots)

  prove every id in 0..slots.size {
    every value: Value {
      if slots[id].state.has_decided(value) { latest.get(value) == id }
    }
  } by {
    slot.winner_was_proposed_and_never_loses(slots[id].state)
  }
}
