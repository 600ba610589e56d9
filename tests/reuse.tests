import collective { ItemType, Member, Operation, Options, Pattern, Team, new_team }
import ./helpers { any_pattern, every_operation, on_threads, roomy, sent_by, sent_to, table_of }
import ./large_calls { fault_after, one_of_each_kind }

// Every block has several pieces that are large enough for the pool.
const options = Options { ..roomy, capacity: 1, piece_limit: 2500 }
const share = 9001
const size = 3

test "parcels pass from one operation to another without mixing their items" {
  pattern = each(Pattern.all)
  with Team = new_team(size, options) {
    on_threads(
      (edit me) => for round in 0..3 {
        for operation in one_of_each_kind(round, size * share) {
          expect fault_after(edit me, operation, share, pattern, round) is none
        }
      }
    )
  }
}

test "spares don't pile up, since no more come back than were asked for" {
  (operation, pattern) = (each(one_of_each_kind(1, size * share)), each(Pattern.all))
  with Team = new_team(size, options) {
    on_threads(
      (edit me) => for round in 0..4 {
        expect fault_after(edit me, operation, share, pattern, round) is none
      }
    )
    expect Team.put_spares.calls.sum(call => call.args.parcels.size)
      <= Team.take_spares.calls.sum(call => call.args.wanted)
  }
}

data Request { operation: u8, root: u8, pattern: Pattern, item_type: ItemType, share: u8 }

// These make one piece of a block or several, on either side of the least size that's pooled.
const shares = [683, 2048, 2500, 4095, 4097, 5000]

fn Request.make(self, edit me: Member) {
  total = size * shares[@share % shares.size]
  operations = every_operation(@root % size, total)
  operation = operations[@operation % operations.size]
  items = if operation is :gather(root, _) and root != me.rank { total / size } else { total }
  match @item_type {
    :int => _ = me.finish(me.start(operation, List.filled(items, 0), @pattern))
    :float => _ = me.finish(me.start(operation, List.filled(items, 0.0), @pattern))
  }
}

// A spare is only given out for its own type, and for sizes up to the same power of two.
fn sort_of(item_type: ItemType, items: Size) -> (ItemType, Int) {
  (item_type, (items - 1).bit_width())
}

test "nor do those of any one sort, in any series of calls" (requests: [Request; 12]) {
  with Team = new_team(size, options) {
    on_threads((edit me) => for request in requests { request.make(edit me) })
    var owed = Map<(ItemType, Int), Int>()
    for call in Team.take_spares.calls {
      // A member that gets no spare makes one.
      taken = max(1, call.result?.size else 0)
      owed.get_or_insert(sort_of(call.args.item_type, call.args.items), 0) += taken
    }

    for call in Team.put_spares.calls {
      for parcel in call.args.parcels {
        owed.get_or_insert(sort_of(parcel.item_type(), parcel.size()), 0) -= 1
      }
    }

    expect owed.all((_, count) => count >= 0)
  }
}

// Returns how many parcels were made because the pool had none, in eight calls by two members.
fn parcels_made(operation: Operation, items: Size, piece_limit: collective.PieceLimit) -> Int {
  with Team = new_team(2, Options { ..options, piece_limit }) {
    on_threads((edit me) => {
      var zeros = List.filled(items, 0)
      for _ in 0..8 { me.perform(operation, edit zeros, :ring) }
    })

    Team.take_spares.calls.sum(call => call.args.wanted - (call.result?.size else 0))
  }
}

test "one large call after another needs only a few parcels" {
  expect parcels_made(each(Operation.broadcast(0), :all_reduce(:sum)), 40 * 2048, 2048) <= 8
}

test "so do pieces whose sizes are on either side of a power of two" {
  expect parcels_made(:all_to_all, 2 * (2049 + 2048), 2049) <= 6
}

test "so do calls that take turns between integers and floats" {
  with Team = new_team(2, options) {
    on_threads((edit me) => {
      var ints = List.filled(10_000, 0), floats = List.filled(10_000, 0.0)
      for _ in 0..20 {
        me.perform(:all_reduce(:sum), edit ints[..5000], :ring)
        me.perform(:all_reduce(:sum), edit floats, :ring)
      }
    })

    expect Team.take_spares.calls.count(call => call.result is some([])) <= 12
  }
}

// Member 0 only sends and member 2 only receives, so the parcels have to come back by the pool.
test "so do uneven exchanges whose counts keep changing" {
  pattern = each(any_pattern)
  with Team = new_team(size, Options { ..options, piece_limit: 4096 }) {
    on_threads(
      (edit me) => for round in 0..20 {
        counts = table_of(size, (from, to) => if from < to {
          2100 + (round + to) * 7919 % 30_000
        } else {
          0
        })

        expect me.uneven_exchange(sent_by(counts, me.rank), counts[me.rank], pattern)
          == sent_to(counts, me.rank)
      }
    )

    expect Team.take_spares.calls.size > 200
    expect Team.take_spares.calls.count(call => call.result is some([])) <= 12
    expect Team.put_spares.calls.sum(call => call.args.parcels.size)
      <= Team.take_spares.calls.sum(call => call.args.wanted)
  }
}
