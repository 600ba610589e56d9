part of collective

// A member takes its own steps, and sends its messages straight to the others' inboxes.

type ChannelRun {
  // The operation's number on the roll.
  number: Size,
  is_agreed: Bool,
  schedule: Frozen<Schedule>,
  combine: Combine?,
  // The whole array, and where the member's own starts in it. That's 0 except in a gather.
  whole: Span,
  offset: Size,
  pieces: Size,
  piece: Size = 0,
  next_step: Size = 0,
  hand: Hand,
  // The slot of the parcel that this member last added to, unless another has replaced it.
  totaled: Size? = none,
  reuse: Reuse,
  first_overflow: Size? = none,
}

// Signs in, which the other kinds of run do as they first come to the desk.
fn Member.begin_on_channels(
  edit self,
  caller: Caller,
  schedule: Frozen<Schedule>,
  pieces: Size,
  offset: Size,
  reuse: Reuse = :no,
) -> Run fails Error {
  claim if succeeds and result is :channels(run) and run.is_agreed {
    Team.sign_in(caller: caller) returned :agreed
  }

  number = @next_number()
  verdict = Team.sign_in(desk_key, caller)
  if verdict is :failed(error) { fail @give_up(error) }
  if verdict is :agreed { @decided.wake_all() }
  :channels(ChannelRun {
    number,
    is_agreed: verdict is :agreed,
    hand: Hand.new(@rank, schedule.labels.size),
    schedule,
    reuse,
    combine: combine_of(caller.call.operation),
    whole: Span { start: 0, end: caller.call.items },
    offset,
    pieces,
  })
}

// Fails with `:left` if a channel is closed, or with the roll's error.
fn ChannelRun.advance<T: Item>(edit self, edit items: [T], edit recycler: Recycler) -> Progress
    fails Error {
  // Until everyone has made the same call, the array stays as it is and the run doesn't end.
  claim @is_agreed or identical(items, old items)
  claim if succeeds and result is :done(_) { @is_agreed }

  // It's only safe to sleep on the bell once the roll has nothing more to say.
  claim if succeeds and result is :needs_channel { @is_agreed }

  schedule = @schedule
  while @piece < @pieces {
    while @next_step < schedule.steps.size {
      step = schedule.steps[@next_step].step
      ending = @ending_total()
      if (step is :unpack(_) or ending is not none) and not @check_roll() { return :needs_desk }
      if ending is some(use) {
        @add_to_array(use, edit items, edit recycler)
        @next_step += 1
      } else if not @take_step(step, edit items, edit recycler) {
        // The other end may be in some other operation, unless the roll says that it isn't.
        return if @check_roll() { :needs_channel } else { :needs_desk }
      }

      @next_step += 1
    }

    @next_step = 0
    @piece += 1
    recycler.give_back()
    if @piece < @pieces and @check_roll() { recycler.call_in(@number, @piece) }
  }

  if @check_roll() { :done(@first_overflow) } else { :needs_desk }
}

// Returns whether every member has made this same call.
fn ChannelRun.check_roll(edit self) -> Bool fails Error {
  claim @is_agreed == (old @is_agreed or Team.verdict(operation: @number) returned :agreed)

  if not @is_agreed { @is_agreed = is_agreed(Team.verdict(desk_key, @number)) }
  @is_agreed
}

// If the next two steps add to a parcel only to unpack it, returns that parcel. It's quicker to add
// the parcel to the array.
fn ChannelRun.ending_total(self) -> Use? {
  :add_own(slot) = @schedule.steps[@next_step].step else return none
  :unpack(use) = (try @schedule.steps.get(@next_step + 1)).step else return none
  if use.slot == slot and use.is_last { use } else { none }
}

fn ChannelRun.add_to_array<T: Item>(edit self, use: Use, edit items: [T], edit recycler: Recycler) {
  span = @span(@schedule.labels[use.slot].target)
  parcel = @hand.use_parcel(use)
  overflow = parcel.add_to(edit items[span.start..span.end], @how())
  if overflow is some(at) { @note_overflow(span.start + at) }

  // The member's total is in its array, and not in the parcel.
  @reuse.after_unpacking(parcel, @this_piece(), false, edit recycler)
}

fn ChannelRun.this_piece(self) -> Piece { Piece { operation: @number, number: @piece } }

fn ChannelRun.how(self) -> Combine { @combine else panic("only a reduction's schedule combines") }

// Returns false if the step has to wait for a channel.
fn ChannelRun.take_step<T: Item>(
  edit self,
  step: Step,
  edit items: [T],
  edit recycler: Recycler,
) -> Bool fails Error {
  match step {
    :pack(slot) => {
      span = @span(@schedule.labels[slot].source)
      @hand.slots[slot] = @reuse.pack(items[span.start..span.end], @this_piece(), edit recycler)
    }
    :unpack(use) => {
      span = @span(@schedule.labels[use.slot].target)
      parcel = @hand.use_parcel(use)
      parcel.unpack(edit items[span.start..span.end])
      if parcel.first_overflow() is some(at) { @note_overflow(span.start + at) }
      @reuse.after_unpacking(parcel, @this_piece(), @totaled == use.slot, edit recycler)
    }
    :add_own(slot) => {
      span = @span(@schedule.labels[slot].source)
      @edit_total(slot, (edit total, how) => total.add_own(items[span.start..span.end], how))
      @totaled = slot
    }
    :send(to, uses) => return @hand.send(to, uses)
    :receive(from, slots) => {
      if not @hand.receive_into(from, slots) { return false }
      if @totaled is some(slot) and slots.has(slot) { @totaled = none }
    }
    :merge(from, slot) => {
      message = @hand.receive(from) else return false
      @edit_total(slot, (edit total, how) => total.merge(message[0].value, how))
      @reuse.after_merging(message[0], edit recycler)
    }
  }

  true
}

// Returns where the current piece of a block is in the member's array.
fn ChannelRun.span(self, block: Size) -> Span {
  span = @whole.share(@schedule.blocks, block).share(@pieces, @piece)
  Span { start: span.start - @offset, end: span.end - @offset }
}

fn ChannelRun.edit_total(edit self, slot: Size, change: nonblocking fn(edit Parcel, Combine)) {
  how = @how()
  edit total = @hand.slots[slot] else panic("a step used an empty slot")
  total.edit_value((edit parcel) => change(edit parcel, how))
}

fn ChannelRun.note_overflow(edit self, at: Size) {
  @first_overflow = min(at, @first_overflow else at)
}
