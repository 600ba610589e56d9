part of collective

// One member's progress through an uneven exchange. Nobody can plan it until everyone's counts are
// in, so the last member to bring them to the desk chooses the plan for all.

type UnevenRun {
  // The operation's number on the roll.
  number: Size,
  caller: Caller,
  has_posted: Bool = false,
  // Where each list is in the member's own array, by its receiver.
  sent: List<Span>,
  // What the member gets, and where each list is in that, by its sender.
  items: Items = :ints([]),
  received: List<Span> = [],
}

fn Member.begin_uneven(
  edit self,
  item_type: ItemType,
  size: Size,
  counts: [Int],
  pattern: Pattern?,
) -> UnevenRun fails Error {
  caller = Caller { rank: @rank, call: uneven_call(item_type, pattern) }
  if fault_in(counts, @team_size, size) is some(fault) { fail @give_up(:bad_counts(caller, fault)) }
  @return_spares()
  UnevenRun { number: @next_number(), caller, sent: spans_of(counts) }
}

// Returns what to wait on before the run can go further, or none if it's done.
fn Member.advance_uneven<T: Item>(edit self, edit run: UnevenRun, items: [T]) -> Notify?
    fails Error {
  progress = @exchange(edit run, items) catch error { fail @give_up(error) }
  @awaited(progress)
}

fn Member.exchange<T: Item>(edit self, edit run: UnevenRun, items: [T]) -> Progress fails Error {
  mail = if replace(edit run.has_posted, true) {
    Team.pick_up(desk_key, run.number, @rank) else return :needs_desk
  } else {
    sorted =
      Team.post(desk_key, run.caller, @costs, @pack_mail(run.sent, items)) else return :needs_desk
    @decided.wake_all()
    sorted
  }

  @unpack_mail(edit run, mail, items)
  :done(none)
}

fn Member.pack_mail<T: Item>(edit self, sent: [Span], items: [T]) -> Mail {
  parcels = List.filled_by(sent.size, to => {
    pieces = if to == @rank { 0 } else { pieces_in(sent[to].size(), @piece_limit) }
    List.filled_by(pieces, piece => {
      span = piece_of(sent[to], @piece_limit, piece)
      @recycler.pack(items[span.start..span.end], pieces - piece)
    })
  })

  Mail { counts: counts_of(sent), parcels }
}

fn Member.unpack_mail<T: Item>(edit self, edit run: UnevenRun, take mail: Mail, own: [T]) {
  run.received = spans_of(mail.counts)
  var items = List.filled(mail.counts.sum(), T.zero)
  (source, target) = (run.sent[@rank], run.received[@rank])
  items[target.start..target.end].copy_from(own[source.start..source.end])
  for from, parcels in take mail.parcels {
    for piece, parcel in take parcels {
      span = piece_of(run.received[from], @piece_limit, piece)
      parcel.unpack(edit items[span.start..span.end])
      @recycler.put(parcel)
    }
  }

  @recycler.give_back()
  run.items = T.wrap(items)
}

fn counts_of(lists: [Span]) -> List<Int> { lists.map(list => Int(list.size())) }

fn UnevenRun.into_delivery<T: Item>(take self) -> Delivery<T> {
  Delivery { counts: counts_of(@received), items: T.unwrap(take @items) }
}
