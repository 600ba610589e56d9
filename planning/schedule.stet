// A schedule is one member's part in an operation, as a list of steps.
//
// An array is cut into *blocks*. A block leaves its array in a *parcel*, which members pass on
// without copying it. A member holds each parcel in a numbered *slot*. A large array is also cut
// into *pieces*, each with a share of every block, and the same steps are run for each piece.
//
// Schedules finish with channels of one message because of two things. A message is received in the
// round that it's sent in, and within a round a member sends before it receives, at most once on
// each channel. So whoever is furthest behind never has to wait.

// Names a parcel by the block that it's packed from, and the block that it's unpacked into.
pub data Label { source: Size, target: Size }

// A use of the parcel in a slot. The last use empties the slot, so that whoever gets the parcel
// can change it without making a copy.
pub data Use { slot: Size, is_last: Bool = false }

pub type Step =
  | pack(Size)  // Copies a block into a new parcel in this slot.
  | unpack(Use)  // Copies a parcel into the array.
  | add_own(Size)  // Combines a block of the array into the parcel in this slot.
  | send(Size, List<Use>)  // Sends parcels to a member, as one message.
  | receive(Size, List<Size>)  // Receives a member's message into these slots.
  | merge(Size, Size)  // Receives a member's parcel, and combines it into the one in this slot.

// What follows the last messages counts as one more round.
pub data TimedStep { round: Size, step: Step }

// `labels` has an entry for each slot.
pub data Schedule { blocks: Size, rounds: Size, labels: List<Label>, steps: List<TimedStep> }

// Which of the parcels that a member receives end up in its array.
pub type Keeps = nothing | everything | addressed

// Writes a schedule from its messages, and works out the packing, the unpacking and the slots.
pub type Builder {
  pub readonly member: Size,
  pub keeps: Keeps = :nothing,
  // The round that the current phase of the operation began in.
  first_round: Size = 0,
  slots: Map<Label, Size> = Map(),
  to_unpack: List<Size> = [],
  steps: List<TimedStep> = [],
}

pub fn block(index: Size) -> Label { Label { source: index, target: index } }

pub fn Builder.new(member: Size) -> Builder { Builder { member } }

// Rounds count from 0 again after this.
pub fn Builder.end_phase(edit self, rounds: Size) { @first_round += rounds }

// Packs a parcel, unless the member already has it, and returns its slot.
pub fn Builder.hold(edit self, round: Size, label: Label) -> ignorable Size {
  if @slots.get(label) is some(slot) { return slot }
  slot = @slot_for(label)
  @add(round, :pack(slot))
  slot
}

pub fn Builder.send(edit self, round: Size, to: Size, labels: [Label]) {
  parcels = labels.map(label => Use { slot: @hold(round, label) })
  @add(round, :send(to, parcels))
}

pub fn Builder.receive(edit self, round: Size, from: Size, labels: [Label]) {
  @unpack_kept(round)
  slots = labels.map(label => @slot_for(label))
  @add(round, :receive(from, slots))
  for label in labels {
    if @keeps is :everything or (@keeps is :addressed and label.source == @member) { @keep(label) }
  }
}

// Receives a partial total, and combines it with the member's own.
pub fn Builder.receive_total(edit self, round: Size, from: Size, label: Label) {
  if @slots.get(label) is some(slot) {
    @add(round, :merge(from, slot))
    return
  }

  slot = @slot_for(label)
  @add(round, :receive(from, [slot]))
  @add(round, :add_own(slot))
}

// Has a parcel unpacked, once the member has passed it on and would otherwise be waiting. If it was
// never packed, as in a team of one, the array already has its items.
pub fn Builder.keep(edit self, label: Label) {
  if @slots.get(label) is some(slot) { @to_unpack.push(slot) }
}

pub fn Builder.finish(edit self, blocks: Size) -> Schedule {
  @unpack_kept(0)
  var steps = replace(edit @steps, [])
  mark_last_uses(edit steps, @slots.size)
  Schedule { blocks, rounds: @first_round, labels: @slots.keys(), steps }
}

fn Builder.add(edit self, round: Size, take step: Step) {
  @steps.push(TimedStep { round: @first_round + round, step })
}

fn Builder.slot_for(edit self, label: Label) -> Size {
  next = @slots.size
  @slots.get_or_insert(label, next)
}

fn Builder.unpack_kept(edit self, round: Size) {
  for slot in replace(edit @to_unpack, []) { @add(round, :unpack(Use { slot })) }
}

fn mark_last_uses(edit steps: [TimedStep], slot_count: Size) {
  var is_needed = List.filled(slot_count, false)
  for at in reverse 0..steps.size {
    match edit steps[at].step {
      :pack(slot) => is_needed[slot] = false
      :receive(_, slots) => for slot in slots { is_needed[slot] = false }
      :add_own(slot) | :merge(_, slot) => is_needed[slot] = true
      :unpack(parcel) => parcel.is_last = not replace(edit is_needed[parcel.slot], true)
      :send(_, parcels) => for edit parcel in parcels {
        parcel.is_last = not replace(edit is_needed[parcel.slot], true)
      }
    }
  }
}

// Returns a line for each round in which the member does something.
pub fn Schedule.lines(self) -> List<Text> {
  @steps.chunks_by(timed => timed.round).map(steps => {
    round = steps[0].round
    heading = if round == @rounds { "at the end" } else { "round {round + 1}" }
    "{heading}: {steps.map(timed => @step_text(timed.step)).join(", ")}"
  })
}

fn Schedule.step_text(self, step: Step) -> Text {
  match step {
    :pack(slot) => "pack {@names([slot])}"
    :unpack(parcel) => "unpack {@names([parcel.slot])}"
    :add_own(slot) => "add own {@names([slot])}"
    :send(to, parcels) => "send {@names(parcels.map(parcel => parcel.slot))} to {to}"
    :receive(from, slots) => "receive {@names(slots)} from {from}"
    :merge(from, slot) => "merge {@names([slot])} from {from}"
  }
}

fn Schedule.names(self, slots: [Size]) -> Text {
  names = slots.map(slot => {
    Label { source, target } = @labels[slot]
    if source == target { "{source}" } else { "{target}>{source}" }
  })

  "[{names.join(" ")}]"
}
