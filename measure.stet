part of collective

// Measures the cost model on the team's own threads and channels.

// The quickest of several trials counts, since other programs can only slow one down.
const trials = 5
const probe_rounds = 32
const extra_parcels = 32
const probe_pieces = 4
const probe_piece_items = 16_384
const cached_passes = 16
const busy_steps = 60_000

// This takes about 10 us, which is long enough for the other threads to go to sleep.
const turn_steps = busy_steps / 16

// Waking only counts in a team that has more members than this for each core. Elsewhere, a plan of
// many rounds already looks slow, and on a busy machine, a team that has enough cores can seem not
// to.
const crowded_core = 4.0

// A member has these until it has measured, and meanwhile it names each pattern itself.
const unmeasured = Costs {
  latency: 0.0,
  message: 0.0,
  parcel: 0.0,
  copy_item: 0.0,
  combine_item: 0.0,
  cores: 1.0,
}

// How many nanoseconds each probe took the whole team.
data Timings {
  one_busy: F64,
  all_busy: F64,
  cached: F64,
  relay: F64,
  heavy_relay: F64,
  stream: F64,
  copying: F64,
  combining: F64,
  chain: F64 = 0.0,
}

// Every member gets the same timings, and so the same costs, and so the same plans.
fn Member.measure(edit self) -> Costs fails Error {
  (size, rank) = (@team_size, @rank)
  var items = List.filled(probe_pieces * probe_piece_items, 1.0)
  var timings = Timings {
    one_busy: @time(rank == 0, _ => if rank == 0 { keep_busy(edit items[0], busy_steps) }),
    all_busy: @time(true, _ => keep_busy(edit items[0], busy_steps)),
    cached: @time(true, _ => combine_in_cache(edit items[..probe_piece_items])),
    relay: @time_probe(probes.relay(size, rank, 1, probe_rounds), 1, edit items[..1]),
    heavy_relay: @time_probe(
      probes.relay(size, rank, 1 + extra_parcels, probe_rounds),
      1,
      edit items[..1 + extra_parcels],
    ),
    stream: @time_probe(probes.stream(size, rank), probe_rounds, edit items[..probe_rounds]),
    copying: @time_probe(probes.copying(size, rank), probe_pieces, edit items),
    combining: @time_probe(probes.combining(size, rank, probe_pieces), 1, edit items),
  }

  if F64(size) > crowded_core * timings.costs(size).cores {
    timings.chain = @time_chain(edit items[0])
  }

  timings.costs(size)
}

// Noise can make a difference between two timings negative, and then the cost is too small to see.
fn Timings.costs(self, team_size: Size) -> Costs {
  members = F64(team_size)
  cores = if @all_busy > 0.0 {
    (members * @one_busy / @all_busy).clamp(1.0, members)
  } else {
    members
  }

  // Members that share a core took turns at it, so each did its own work in this part of the time.
  own = cores / members
  round = own * @relay / F64(probe_rounds)
  parcel = max(0.0, own * @heavy_relay / F64(probe_rounds) - round) / F64(2 * extra_parcels)
  message = max(0.0, own * @stream / F64(probe_rounds) - parcel)

  // A round of a relay has a send and a receive, besides the wait.
  latency = max(0.0, round - 2.0 * (message + parcel))

  // Waits that overlap with copying can hide it, but no pass over a parcel beats one in the cache.
  items = F64(probe_piece_items)
  cached_item = own * @cached / (F64(cached_passes) * items)
  copy_item = max(cached_item, (own * @copying / F64(probe_pieces) - round) / (2.0 * items))
  combining = (own * @combining - items * copy_item) / F64(probe_pieces - 1)
  combine_item = max(cached_item, (combining - round) / items)

  // In a relay, members who share a thread hide each other's waits. In the chain, nobody can.
  turn = @one_busy * F64(turn_steps) / F64(busy_steps)
  wake = max(0.0, @chain / members - turn - round)
  Costs { latency, message, parcel, copy_item, combine_item, cores, wake }
}

// Each step waits for the last and none touches memory, so this only slows down if the thread has
// to take turns at its core.
fn keep_busy(edit x: F64, steps: Size) {
  for _ in 0..steps { x = 0.5 * x + 0.5 }
}

fn combine_in_cache(edit items: [F64]) {
  var parcel = Parcel.pack(items)
  for _ in 0..cached_passes { parcel.add_own(items, :sum) }
  parcel.unpack(edit items)
}

fn Member.time_probe(edit self, take probe: Schedule, pieces: Size, edit items: [F64]) -> F64
    fails Error {
  schedule = Frozen.of(probe)
  call = Call { operation: :all_reduce(:sum), item_type: :float, items: items.size, pattern: none }
  @time(true, (edit me) => {
    var run = me.begin_on_channels(Caller { rank: me.rank, call }, schedule, pieces, 0)
    me.complete((edit member) => member.advance(edit run, edit items))
  })
}

// Has each member work for a moment, once the one before it has.
fn Member.time_chain(edit self, edit x: F64) -> F64 fails Error {
  var hand = Hand.new(@rank, 0)
  @time(true, (edit me) => {
    while me.rank > 0 and not hand.receive_into(me.rank - 1, []) { me.wait(me.bell) }
    keep_busy(edit x, turn_steps)
    while me.rank + 1 < me.team_size and not hand.send(me.rank + 1, []) { me.wait(me.bell) }
  }) catch error {
    fail @give_up(error)
  }
}

// Returns the nanoseconds from the first start of `work` to its last end, among the members that
// count.
fn Member.time(edit self, counts: Bool, work: fn(edit Member) fails Error) -> F64 fails Error {
  var quickest = Int.max_value()
  for _ in 0..trials {
    start = Clock.monotonic_micros()
    work(edit self)
    end = Clock.monotonic_micros()

    // This also lines the members up for the next trial.
    var latest = if counts { [-start, end] } else { [Int.min_value(); 2] }
    @perform(:all_reduce(:max), edit latest, :doubling)
    quickest = min(quickest, latest[0] + latest[1])
  }

  1000.0 * F64(quickest)
}
