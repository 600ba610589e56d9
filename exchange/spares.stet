// Parcels that can be packed again, which saves allocating one and finds its memory in the cache.
// It's safe to reuse one too early, since a Frozen that's still shared is copied, but it's slower.

import ./parcel { Item, Parcel }

pub fn pack_into<T: Item>(take spare: Frozen<Parcel>?, items: [T]) -> Frozen<Parcel> {
  var parcel = take spare else return Frozen.of(Parcel.pack(items))
  parcel.edit_value((edit old_one) => old_one.repack(items))
  parcel
}

// The last parcels that a member has shared with the whole team.
pub type Lent {
  latest: Frozen<Parcel>? = none,
  earlier: Frozen<Parcel>? = none,
  // The number of the operation that `latest` was lent in.
  operation: Size = 0,
}

pub fn Lent.new() -> Lent { Lent {} }

// The others are done with `latest` if a whole operation has been agreed since, and with `earlier`
// because they've all come to the depot since.
pub fn Lent.pack<T: Item>(edit self, operation: Size, items: [T]) -> Frozen<Parcel> {
  if operation < @operation + 2 { swap(edit @latest, edit @earlier) }
  parcel = pack_into(@latest.take(), items)
  @latest = parcel
  @operation = operation
  parcel
}
