// What a run leaves behind for the report.
import ./client { SlotId }
import ./messages { Message, Report, Round, fast_round }
import ./recovery { Choice }
import ./slot { Node, Reply, Slot }

// `outcomes` has one item for each proposal, in the schedule's order.
pub data Run { slots: List<SlotRecord>, outcomes: List<Outcome> }

// A proposal ends with no win if its client gave up.
pub data Outcome { slots_lost: Int = 0, win: Win? = none }

// Latency runs from a proposal's time in the schedule until its client knows that it has won.
pub data Win { slot: SlotId, latency: Duration }

pub data SlotRecord { state: Slot, recovery: List<RecoveryStep> = [] }

// The coordinator's reasoning is copied as it happens, since a crash would erase it.
pub data RecoveryStep { at: Duration, round: Round, action: Action }

pub type Action =
  | saw_split(heard: List<Report>)
  | heard_timeout
  | chose(reports: List<Report>, Choice)

pub fn SlotRecord.deliver(edit self, message: Message, to: Node, now: Duration) -> Reply? {
  claim (old @state).leads_to(@state)

  round_before = @state.coordinator.round
  reply = try @state.deliver(message, to)

  node = @state.coordinator
  if node.round > round_before {
    action: Action = if message is :propose(_) {
      :heard_timeout
    } else {
      :saw_split(node.learner.heard[fast_round])
    }

    @recovery.push(RecoveryStep { at: now, round: node.round, action })
  }

  has_chosen = reply.message is :accept(_) and not reply.is_repeat
  if has_chosen and node.phase is :accepting(reports, choice) {
    @recovery.push(RecoveryStep { at: now, round: node.round, action: :chose(reports, choice) })
  }

  reply
}
