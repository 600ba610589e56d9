part of collective

// One member's progress through an uneven exchange. Nobody can plan it until everyone's counts are
// in, so the last member to post them at the office chooses the plan for all.
//
// They post the first pieces of each list too, as many as a channel holds, so most exchanges take
// one wait. The members take their own steps for any later pieces. That keeps few on their way at
// once, and doesn't hold up those who have no part in them.

type UnevenRun {
  // The operation's number on the roll.
  number: Size,
  caller: Caller,
  stage: Stage = :new,
  // Where each list is in the member's own array, by its receiver.
  sent: List<Span>,
  received: ReceivedLists = ReceivedLists {},
}

// What a member gets, and where each list is in that, by its sender.
type ReceivedLists { items: Items = :ints([]), spans: List<Span> = [] }

type Stage = new | posted | onward(Onward) | ended

// Where a member has got to with the pieces that it takes its own steps for.
type Onward { itinerary: Itinerary, hand: Hand, next_step: Size = 0 }

fn Member.begin_uneven(
  edit self,
  item_type: ItemType,
  size: Size,
  counts: [Int],
  pattern: Pattern?,
) -> UnevenRun fails Error {
  caller = Caller { rank: @rank, call: uneven_call(item_type, pattern) }
  if fault_in(counts, @team_size, size) is some(fault) { fail @give_up(:bad_counts(caller, fault)) }
  @recycler.return_spares(@operations_begun)
  UnevenRun { number: @next_number(), caller, sent: spans_of(counts) }
}

fn Member.advance_uneven<T: Item>(edit self, edit run: UnevenRun, items: [T]) -> Progress
    fails Error {
  if run.stage is :new | :posted {
    var mail = take @trade_mail(edit run, items) else return :needs_desk
    run.stage = if mail.onward.take() is some(routes) {
      itinerary = Itinerary.new(routes.value, @rank, @capacity)
      :onward(Onward { hand: Hand.new(@rank, itinerary.labels.size), itinerary })
    } else {
      :ended
    }

    @unpack_mail(edit run, mail, items)
  }

  if not @pass_later_pieces(edit run, items) { return :needs_channel }
  run.stage = :ended
  :done(none)
}

// Returns the member's mail, once everyone has made the same call.
fn Member.trade_mail<T: Item>(edit self, edit run: UnevenRun, items: [T]) -> Mail? fails Error {
  if run.stage is :posted { return Team.pick_up_at_office(desk_key, run.number, @rank) }
  run.stage = :posted
  mail = Team.post_at_office(desk_key, run.caller, @costs, @pack_mail(run, items))
  if mail is not none { @decided.wake_all() }
  mail
}

fn Member.pack_mail<T: Item>(edit self, run: UnevenRun, items: [T]) -> Mail {
  sent = run.sent
  parcels = List.filled_by(sent.size, to => {
    pieces = if to == @rank { 0 } else { min(pieces_in(sent[to].size(), @piece_limit), @capacity) }
    List.filled_by(pieces, piece => {
      span = piece_of(sent[to], @piece_limit, piece)
      parcel = @recycler.pack(items[span.start..span.end], pieces - piece)
      @recycler.hold_if_small(parcel, run.number)
      parcel
    })
  })

  Mail { counts: counts_of(sent), parcels }
}

fn Member.unpack_mail<T: Item>(edit self, edit run: UnevenRun, take mail: Mail, own: [T]) {
  spans = spans_of(mail.counts)
  var items = List.filled(mail.counts.sum(), T.zero)
  (source, target) = (run.sent[@rank], spans[@rank])
  items[target.start..target.end].copy_from(own[source.start..source.end])
  run.received = ReceivedLists { items: T.wrap(items), spans }
  for from, parcels in take mail.parcels {
    for piece, parcel in take parcels {
      run.received.unpack(parcel.value, from, piece, @piece_limit)
      @recycler.put(parcel)
    }
  }

  @recycler.give_back()
}

// Takes the member's own steps, if it has any left. Returns false if one has to wait for a channel.
fn Member.pass_later_pieces<T: Item>(edit self, edit run: UnevenRun, own: [T]) -> Bool fails Error {
  :onward(onward) = edit run.stage else return true
  edit itinerary = onward.itinerary
  edit hand = onward.hand
  while not itinerary.stops.is_empty() {
    (labels, piece) = (itinerary.labels[..], itinerary.piece)
    while onward.next_step < itinerary.stops.size {
      match itinerary.stops[onward.next_step].timed.step {
        :pack(slot) => {
          span = piece_of(run.sent[labels[slot].source], @piece_limit, piece)
          hand.slots[slot] = @recycler.pack(own[span.start..span.end])
        }
        :unpack(use) => {
          parcel = hand.use_parcel(use)
          run.received.unpack(parcel.value, labels[use.slot].target, piece, @piece_limit)
          @recycler.put(parcel)
        }
        :send(to, uses) => if not hand.send(to, uses) { return false }
        :receive(from, slots) => if not hand.receive_into(from, slots) { return false }
        :add_own(_) | :merge(_, _) => panic("an uneven exchange doesn't combine")
      }

      onward.next_step += 1
    }

    onward.next_step = 0
    itinerary.next_piece()
    @recycler.give_back()
  }

  true
}

fn ReceivedLists.unpack(edit self, parcel: Parcel, from: Size, piece: Size, limit: PieceLimit) {
  span = piece_of(@spans[from], limit, piece)
  match edit @items {
    :ints(ints) => parcel.unpack(edit ints[span.start..span.end])
    :floats(floats) => parcel.unpack(edit floats[span.start..span.end])
  }
}

fn ReceivedLists.into_delivery<T: Item>(take self) -> Delivery<T> {
  Delivery { counts: counts_of(@spans), items: T.unwrap(take @items) }
}

fn counts_of(lists: [Span]) -> List<Int> { lists.map(list => Int(list.size())) }

// The rest is the desk's side, which runs under its lock.

// Signs in with a member's mail. Returns what was sent to the member, if it was the last.
fn Desk.post_at_office(edit self, caller: Caller, costs: Costs, take mail: Mail) -> Mail?
    fails Error {
  claim if succeeds and result is not none { Roll.sign_in(caller: caller) returned :agreed }

  // What runs is the cheapest plan for the counts that were posted.
  claim before shipments_in(counts, limit) {
    counts == (old @office.counts).with_item_at(caller.rank, (old mail).counts)
      and limit == old @options.piece_limit
  }

  claim before Office.sort(_, routes, _) {
    last shipments_in returned shipments
      and last uneven_cost.choose(costs, _, shipments, caller.call.pattern) returned choice
      and identical(routes, choice.routes)
  }

  is_last = is_agreed(@roll.sign_in(caller))
  @office.post(caller.rank, mail)
  if not is_last { return none }

  shipments = shipments_in(@office.counts, @options.piece_limit)
  choice = uneven_cost.choose(costs, @roll.size, shipments, caller.call.pattern)
  @office.sort(choice.routes, @options.capacity)
  @office.pick_up(caller.rank)
}

// Returns what was sent to the member, once the exchange is agreed.
fn Desk.pick_up_at_office(edit self, operation: Size, rank: Size) -> Mail? fails Error {
  claim if succeeds {
    (result is not none) == (Roll.verdict(operation: operation) returned :agreed)
  }

  if not is_agreed(@roll.verdict(operation)) { return none }
  @office.pick_up(rank)
}
