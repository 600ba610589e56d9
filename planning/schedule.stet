// A schedule is one member's part in an operation, as a list of steps.
//
// An array is cut into *blocks*. A block leaves its array in a *parcel*, which members pass on
// without copying it. A member holds each parcel in a numbered *slot*. A large array is also cut
// into *pieces*, each with a share of every block, and the same steps are run for each piece.
//
// Schedules finish with channels of one message because of two things. A message is received in the
// round that it's sent in, and within a round a member sends before it receives, at most once on
// each channel. So whoever is furthest behind never has to wait. progress.stet has the proof.

import ./phases {
  Phase, Transfer, is_part_in, is_part_in_phase, one_more_phase, rounds_in, total_rounds,
}

// Names a parcel by the block that it's packed from, and the block that it's unpacked into.
pub data Label { source: Size, target: Size }

// A use of the parcel in a slot. The last use empties the slot, so that whoever gets the parcel
// can change it without making a copy.
pub data Use { slot: Size, is_last: Bool = false }

pub type Step =
  | pack(Size)  // Copies a block into a new parcel in this slot.
  | unpack(Use)  // Copies a parcel into the array.
  | add_own(Size)  // Combines a block of the array into the parcel in this slot.
  | send(Size, List<Use>)  // Sends parcels to a member, as one message.
  | receive(Size, List<Size>)  // Receives a member's message into these slots.
  | merge(Size, Size)  // Receives a member's parcel, and combines it into the one in this slot.

// What follows the last messages counts as one more round.
pub data TimedStep { round: Size, step: Step }

// `labels` has an entry for each slot.
pub data Schedule { blocks: Size, rounds: Size, labels: List<Label>, steps: List<TimedStep> }

// The sends and the receives among some steps.
pub spec fn transfers_in(steps: [TimedStep]) -> [Transfer] {
  steps.filter_map(timed => transfer_in(timed))
}

pub spec fn transfer_in(timed: TimedStep) -> Transfer? {
  match timed.step {
    :send(peer, _) => Transfer { round: timed.round, peer, is_receive: false }
    :receive(peer, _) | :merge(peer, _) => Transfer { round: timed.round, peer, is_receive: true }
    :pack(_) | :unpack(_) | :add_own(_) => none
  }
}

// Which of the parcels that a member receives end up in its array.
pub type Keeps = nothing | everything | addressed

// Writes a schedule from its messages, and works out the packing, the unpacking and the slots.
pub type Builder {
  pub readonly member: Size,
  pub readonly size: Size,
  pub keeps: Keeps = :nothing,
  // The round that the current phase of the operation began in.
  pub readonly first_round: Size = 0,
  slots: Map<Label, Size> = Map(),
  to_unpack: List<Size> = [],
  steps: List<TimedStep> = [],
  // The phases that have ended, the transfers that they had, and those since.
  pub readonly phases: ProofOnly<List<Phase>> = proof_only([]),
  ended: ProofOnly<List<Transfer>> = proof_only([]),
  pub readonly open: ProofOnly<List<Transfer>> = proof_only([]),
} where member < size
  claim transfers_in(@steps) == @ended + @open
  claim is_part_in(@ended, @member, @phases, @size) and @first_round == total_rounds(@phases, @size)
  claim every method { @member == old @member and @size == old @size }
  claim every method except [end_phase] {
    @phases == old @phases and @first_round == old @first_round
  }
  claim every method except [end_phase, send, receive, receive_total, add] { @open == old @open }

spec fn Builder.transfer(self, round: Int, peer: Int, is_receive: Bool) -> Transfer {
  Transfer { round: @first_round + round, peer, is_receive }
}

pub fn block(index: Size) -> Label { Label { source: index, target: index } }

pub fn Builder.new(member: Size, size: Size) -> Builder { Builder { member, size } }

// Rounds count from 0 again after this.
pub fn Builder.end_phase(edit self, phase: Phase) {
  proved require is_part_in_phase(@open, @member, phase, @size, @first_round)
  claim @phases == old @phases + [phase] and @open == []

  proof one_more_phase(@ended, @open, @member, @phases, phase, @size)
  @first_round += rounds_in(phase, @size)
  @phases = proof_only(@phases + [phase])
  @ended = proof_only(@ended + @open)
  @open = proof_only([])
}

// Packs a parcel, unless the member already has it, and returns its slot.
pub fn Builder.hold(edit self, round: Size, label: Label) -> ignorable Size {
  if @slots.get(label) is some(slot) { return slot }
  slot = @slot_for(label)
  @add(round, :pack(slot))
  slot
}

pub fn Builder.send(edit self, round: Size, to: Size, labels: [Label]) {
  claim @open == old @open + [@transfer(round, to, false)]

  parcels = labels.map(label => Use { slot: @hold(round, label) })
  @add(round, :send(to, parcels))
}

pub fn Builder.receive(edit self, round: Size, from: Size, labels: [Label]) {
  claim @open == old @open + [@transfer(round, from, true)]

  @unpack_kept(round)
  slots = labels.map(label => @slot_for(label))
  @add(round, :receive(from, slots))
  for label in labels {
    if @keeps is :everything or (@keeps is :addressed and label.source == @member) { @keep(label) }
  }
}

// Receives a partial total, and combines it with the member's own.
pub fn Builder.receive_total(edit self, round: Size, from: Size, label: Label) {
  claim @open == old @open + [@transfer(round, from, true)]

  if @slots.get(label) is some(slot) {
    @add(round, :merge(from, slot))
    return
  }

  slot = @slot_for(label)
  @add(round, :receive(from, [slot]))
  @add(round, :add_own(slot))
}

// Has a parcel unpacked, once the member has passed it on and would otherwise be waiting. If it was
// never packed, as in a team of one, the array already has its items.
pub fn Builder.keep(edit self, label: Label) {
  if @slots.get(label) is some(slot) { @to_unpack.push(slot) }
}

pub fn Builder.finish(take self, blocks: Size) -> Schedule {
  proved require @open == []
  claim is_part_in(transfers_in(result.steps), @member, @phases, @size)

  @unpack_kept(0)
  var steps = take @steps
  mark_last_uses(edit steps, @slots.size)
  Schedule { blocks, rounds: @first_round, labels: @slots.keys(), steps }
}

fn Builder.add(edit self, round: Size, take step: Step) {
  claim @open == old @open + transfers_in([TimedStep { round: @first_round + round, step }])

  timed = TimedStep { round: @first_round + round, step }
  @open = proof_only(@open + transfers_in([timed]))
  @steps.push(timed)
}

fn Builder.slot_for(edit self, label: Label) -> Size {
  next = @slots.size
  @slots.get_or_insert(label, next)
}

fn Builder.unpack_kept(edit self, round: Size) {
  for slot in replace(edit @to_unpack, []) { @add(round, :unpack(Use { slot })) }
}

fn mark_last_uses(edit steps: [TimedStep], slot_count: Size) {
  claim transfers_in(steps) == transfers_in(old steps)

  var is_needed = List.filled(slot_count, false)
  for at in reverse 0..steps.size {
    invariant every i, timed in steps { transfer_in(timed) == transfer_in((old steps)[i]) }

    match edit steps[at].step {
      :pack(slot) => is_needed[slot] = false
      :receive(_, slots) => for slot in slots { is_needed[slot] = false }
      :add_own(slot) | :merge(_, slot) => is_needed[slot] = true
      :unpack(parcel) => parcel.is_last = not replace(edit is_needed[parcel.slot], true)
      :send(_, parcels) => for edit parcel in parcels {
        parcel.is_last = not replace(edit is_needed[parcel.slot], true)
      }
    }
  }
}

// Returns a line for each round in which the member does something.
pub fn Schedule.lines(self) -> List<Text> {
  @steps.chunks_by(timed => timed.round).map(steps => {
    round = steps[0].round
    heading = if round == @rounds { "at the end" } else { "round {round + 1}" }
    "{heading}: {steps.map(timed => @step_text(timed.step)).join(", ")}"
  })
}

fn Schedule.step_text(self, step: Step) -> Text {
  match step {
    :pack(slot) => "pack {@names([slot])}"
    :unpack(parcel) => "unpack {@names([parcel.slot])}"
    :add_own(slot) => "add own {@names([slot])}"
    :send(to, parcels) => "send {@names(parcels.map(parcel => parcel.slot))} to {to}"
    :receive(from, slots) => "receive {@names(slots)} from {from}"
    :merge(from, slot) => "merge {@names([slot])} from {from}"
  }
}

fn Schedule.names(self, slots: [Size]) -> Text {
  names = slots.map(slot => {
    Label { source, target } = @labels[slot]
    if source == target { "{source}" } else { "{target}>{source}" }
  })

  "[{names.join(" ")}]"
}
