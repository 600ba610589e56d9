// Members bring their parcels to the depot. The last to come takes everyone's sends and receives,
// which only move pointers, and then each member fetches what has reached it. That's one *trip*.

import ../planning/script { Block, Script, sources_in_block, sources_in_cell, sources_of }
import ./attendance { Attendance }
import ./parcel { Parcel }

// A member's parcels, by the block of its array that each is from or for.
pub type Bundle = List<Frozen<Parcel>?>

pub type Depot {
  members: Size,
  // How many trips have been routed, which is also the number of the open one.
  pub readonly trips: Size = 0,
  // Who has come to the open trip.
  arrivals: Attendance,
  // These have the members' bundles one after another. They're apart because a quick member may
  // bring its next bundle before a slow one has fetched its last.
  brought: Bundle = [],
  routed: Bundle = [],
  // The earliest of the departures.
  loss: Loss? = none,
  // Who brought each bundle so far.
  bringers: ProofOnly<List<Size>> = proof_only([]),
  departures: ProofOnly<List<Departure>> = proof_only([]),
}
  claim @arrivals.is_present.size == @members
  // A trip is only routed once it has a bundle from each member.
  claim every member, has_come in @arrivals.is_present {
    @bringers.count(bringer => bringer == member) == @trips + Int(has_come)
  }
  claim every departure in @departures { @loss is some(loss) and loss.trip <= departure.bundles }
  claim if @loss is some(loss) {
    @departures.has(Departure { leaver: loss.leaver, bundles: loss.trip })
  }
  claim every method except [bring] { @bringers == old @bringers }
  claim every method except [close] { @departures == old @departures }

// The first trip that can't be completed, because this member left before it.
type Loss { trip: Size, leaver: Size }

// A member left when it had brought this many bundles.
spec data Departure { leaver: Int, bundles: Int }

pub type Fetched = bundle(Bundle) | not_yet | left(Size)

pub fn Depot.new(members: Size) -> Depot { Depot { members, arrivals: Attendance.new(members) } }

// Returns true if this member was the last, and then the trip has to be routed.
pub fn Depot.bring(edit self, member: Size, take bundle: Bundle) -> Bool {
  require bundle.size == @members

  claim @bringers == old @bringers + [member]
  claim result == @has_everyone()
  claim every block, parcel in bundle { identical(@brought[member * @members + block], parcel) }

  // What's waiting to be fetched isn't disturbed.
  claim every at, parcel in old @routed { at < @routed.size and identical(@routed[at], parcel) }

  if @brought.is_empty() {
    @brought.grow_to(@members * @members, none)
    @routed.grow_to(@members * @members, none)
  }

  for block, parcel in take bundle { @brought[member * @members + block] = parcel }
  @bringers = proof_only(@bringers + [member])
  @arrivals.arrive(member)
}

pub spec fn Depot.has_everyone(self) -> Bool {
  every has_come in @arrivals.is_present { has_come }
}

// Unless parcels are shared, each goes to just one member, who can then reuse it.
pub fn Depot.route(edit self, script: Script, are_shared: Bool) {
  proved require @has_everyone()
  claim @trips == old @trips + 1
  claim every to: Block {
    is_routed(@routed, old @brought, @members, sources_of(script, to), to)
  }

  members = @members
  edit brought = @brought
  spec before = brought
  var places = List.filled(script.cells, 0)
  for done in 0..script.move_count() {
    invariant every cell, place in places {
      if sources_in_cell(script, done, cell) is [from] {
        place == from.member * members + from.index
      }
    }

    invariant every at, parcel in brought { parcel is none or identical(parcel, before[at]) }
    invariant every to: Block {
      is_routed(@routed, before, members, sources_in_block(script, done, to), to)
    }

    script.make_move(
      done,
      edit @routed,
      edit places,
      block => place_of(block, members),
      (edit _, _, _) => panic("the depot doesn't combine"),
      (edit routed, from, block) => {
        routed[place_of(block, members)] = if are_shared {
          copy brought[from]
        } else {
          brought[from].take()
        }
      },
    )
  }

  for edit parcel in brought { parcel = none }
  @arrivals.clear()
  @trips += 1
}

pub fn Depot.fetch(edit self, trip: Size, member: Size) -> Fetched {
  claim (result is :bundle(_)) == (trip < @trips)

  // Nobody waits for a trip that a member has left without coming to, and no other trip is lost.
  claim if result is :not_yet {
    every departure in @departures { trip < departure.bundles }
  }

  claim if result is :left(leaver) {
    any departure in @departures { departure.leaver == leaver and departure.bundles <= trip }
  }

  if trip >= @trips {
    return if @loss is some(loss) and loss.trip <= trip { :left(loss.leaver) } else { :not_yet }
  }

  :bundle(@take_routed(member))
}

fn Depot.take_routed(edit self, member: Size) -> Bundle {
  spec first = member * old @members

  // A member gets its own row, and leaves the others' alone.
  claim result.size == @members
  claim every at, parcel in old @routed {
    identical(parcel, if first <= at < first + @members { result[at - first] } else { @routed[at] })
  }

  edit row = @routed[member * @members..(member + 1) * @members]
  List.filled_by(row.size, block => row[block].take())
}

// Notes that a member won't come again. What it has already brought is still delivered.
pub fn Depot.close(edit self, leaver: Size) {
  spec departure = Departure {
    leaver,
    bundles: (old @bringers).count(bringer => bringer == leaver),
  }

  claim @departures == old @departures + [departure]

  @departures = proof_only(@departures + [departure])
  trip = @trips + Int(@arrivals.has(leaver))
  if @loss is some(loss) and loss.trip <= trip { return }
  @loss = Loss { trip, leaver }
}

fn place_of(block: Block, members: Size) -> Int {
  require block.index < members

  block.member * members + block.index
}

// A block never gets another parcel than the one that the script sends to it.
spec fn is_routed(
  routed: Bundle,
  brought: Bundle,
  members: Int,
  sources: [Block],
  to: Block,
) -> Bool {
  [from] = sources else return true
  some(some(parcel)) = routed.get(to.member * members + to.index) else return true
  from == to
    or to.index >= members
    or identical(brought.get(from.member * members + from.index), some(some(parcel)))
}
