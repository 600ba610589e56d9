// The counts that the cost model prices, for every kind of operation.

// A message and its parcels count once for the sender and once for the receiver. `copies` and
// `combines` count passes over some number of items, which is given when they're priced. These are
// floats because an uneven exchange's counts can add up to more than an Int holds.
pub data Work { messages: F64 = 0.0, parcels: F64 = 0.0, copies: F64 = 0.0, combines: F64 = 0.0 }

pub fn Work.add(edit self, more: Work) { self = @join(more, (a, b) => a + b) }

pub fn Work.larger(self, other: Work) -> Work { @join(other, (a, b) => max(a, b)) }

fn Work.join(self, other: Work, f: fn(F64, F64) -> F64) -> Work {
  Work {
    messages: f(@messages, other.messages),
    parcels: f(@parcels, other.parcels),
    copies: f(@copies, other.copies),
    combines: f(@combines, other.combines),
  }
}
