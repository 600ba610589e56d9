// Parcels that can be packed again, which saves allocating one and finds its memory in the cache.
// It's safe to reuse one too early, since a Frozen that's still shared is copied, but it's slower.

import ./parcel { Item, ItemType, Parcel }

pub fn pack_into<T: Item>(take spare: Frozen<Parcel>?, items: [T]) -> Frozen<Parcel> {
  // Nothing is left of what the spare held.
  claim identical(result.value, Parcel.pack(items))

  var parcel = take spare else return Frozen.of(Parcel.pack_with_room(items, room_for(items.size)))
  parcel.edit_value((edit old_one) => old_one.repack(items))
  parcel
}

// Parcels of about the same size get the same room, so that one can be repacked as another.
fn room_for(items: Size) -> Size {
  if is_worth_pooling(items) { 1 << (items - 1).bit_width() } else { items }
}

// A smaller parcel takes less time to allocate than to fetch.
pub fn is_worth_pooling(items: Size) -> Bool { items >= 2048 }

// A spare is only repacked with items that would put it back on the same shelf.
pub data Shelf { item_type: ItemType, room: Size }

pub fn shelf_for(item_type: ItemType, items: Size) -> Shelf {
  Shelf { item_type, room: room_for(items) }
}

pub fn shelf_of(parcel: Parcel) -> Shelf { shelf_for(parcel.item_type(), parcel.size()) }

// A team's spare parcels. No shelf has more of them than were in use at once.
pub type Pool { shelves: Map<Shelf, List<Frozen<Parcel>>> = Map() }

pub fn Pool.new() -> Pool { Pool {} }

pub fn Pool.put(edit self, take parcels: List<Frozen<Parcel>>) {
  for parcel in take parcels {
    @shelves.get_or_insert(shelf_of(parcel.value), []).push(parcel)
  }
}

// Returns up to `wanted` parcels that have room for `items` items.
pub fn Pool.take_up_to(
  edit self,
  wanted: Size,
  item_type: ItemType,
  items: Size,
) -> List<Frozen<Parcel>> {
  edit shelf = @shelves.get(shelf_for(item_type, items)) else return []
  shelf.split_off(max(0, shelf.size - wanted))
}

// The last two parcels that a member has shared with the whole team, which it packs in turn.
pub type Pair {
  latest: Frozen<Parcel>? = none,
  earlier: Frozen<Parcel>? = none,
  // The number of the operation that `latest` was shared in.
  operation: Size = 0,
}

pub fn Pair.new() -> Pair { Pair {} }

// The others are done with `latest` if a whole operation has been agreed since, and with `earlier`
// because they've all come to the depot since.
pub fn Pair.pack<T: Item>(edit self, operation: Size, items: [T]) -> Frozen<Parcel> {
  claim identical(result.value, Parcel.pack(items))

  if operation < @operation + 2 { swap(edit @latest, edit @earlier) }
  parcel = pack_into(@latest.take(), items)
  @latest = parcel
  @operation = operation
  parcel
}
