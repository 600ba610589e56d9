// Members bring their parcels to the depot. The last to come takes everyone's sends and receives,
// which only move pointers, and then each member fetches what has reached it. That's one *trip*.

import ../planning/script { Block, Script }
import ./parcel { Parcel }

// A member's parcels, by the block of its array that each is from or for.
pub type Bundle = List<Frozen<Parcel>?>

pub type Depot {
  members: Size,
  // How many trips have been routed, which is also the number of the open one.
  trips: Size = 0,
  arrivals: Size = 0,
  // These have the members' bundles one after another. They're apart because a quick member may
  // bring its next bundle before a slow one has fetched its last.
  brought: Bundle = [],
  routed: Bundle = [],
  loss: Loss? = none,
}

// The first trip that can't be completed, because this member left before it.
type Loss { trip: Size, leaver: Size }

pub type Fetched = bundle(Bundle) | not_yet | left(Size)

pub fn Depot.new(members: Size) -> Depot { Depot { members } }

// Returns true if this member was the last, and then the trip has to be routed.
pub fn Depot.bring(edit self, member: Size, take bundle: Bundle) -> Bool {
  require bundle.size == @members

  if @brought.is_empty() {
    @brought.grow_to(@members * @members, none)
    @routed.grow_to(@members * @members, none)
  }

  for block, parcel in take bundle { @brought[member * @members + block] = parcel }
  @arrivals += 1
  @arrivals == @members
}

// Unless parcels are shared, each goes to just one member, who can then reuse it.
pub fn Depot.route(edit self, script: Script, are_shared: Bool) {
  members = @members
  edit brought = @brought
  script.play(
    edit @routed,
    0,
    block => place_of(block, members),
    (edit _, _, _) => panic("the depot doesn't combine"),
    (edit routed, from, block) => {
      routed[place_of(block, members)] = if are_shared {
        copy brought[from]
      } else {
        brought[from].take()
      }
    },
  )

  for edit parcel in brought { parcel = none }
  @arrivals = 0
  @trips += 1
}

pub fn Depot.fetch(edit self, trip: Size, member: Size) -> Fetched {
  if trip >= @trips {
    return if @loss is some(loss) and loss.trip <= trip { :left(loss.leaver) } else { :not_yet }
  }

  :bundle(@take_routed(member))
}

pub fn Depot.take_routed(edit self, member: Size) -> Bundle {
  edit row = @routed[member * @members..(member + 1) * @members]
  List.filled_by(row.size, block => row[block].take())
}

// Notes that a member won't come again. What it has already brought is still delivered.
pub fn Depot.close(edit self, leaver: Size) {
  has_come = @arrivals > 0
    and @brought[leaver * @members..(leaver + 1) * @members].any(parcel => parcel is not none)
  trip = @trips + Int(has_come)
  if @loss is some(loss) and loss.trip <= trip { return }
  @loss = Loss { trip, leaver }
}

fn place_of(block: Block, members: Size) -> Int { block.member * members + block.index }
