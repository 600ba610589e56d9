import big { Integer }
import collective { Combine, Delivery, Member, Operation, Options }
import cores

// The hardest setting: channels hold one message, and even a short array is cut into pieces.
pub const tight = Options { capacity: 1, piece_limit: 2, costs }

// The usual setting, where a short array stays whole and goes on the tray.
pub const roomy = Options { costs }

// A short array goes on the tray in the first, and is cut into single items in the second.
pub const extremes = [roomy, Options { ..tight, piece_limit: 1 }]

// Runs each member of the team on a thread of its own.
pub fn on_threads<E: Copy>(body: concurrent fn(edit Member) fails E) fails E | collective.Error {
  cores.each(collective.team_size(), rank => {
    var me = collective.join(rank)
    body(edit me)
  })
}

pub fn every_operation(root: Int, total: Size) -> List<Operation> {
  [:broadcast(root), :gather(root, total), :all_gather, :all_to_all]
    + Combine.all.map(how => Operation.reduce(how, root))
    + Combine.all.map(how => Operation.all_reduce(how))
}

// Reads the sender and the receiver of each message from a printed schedule.
pub fn printed_messages(text: Str) -> List<(Int, Int)> {
  var messages = List<(Int, Int)>()
  for from, steps in text.split_text("\nmember ").list()[1..] {
    for rest in steps.split_text("] to ").list()[1..] {
      messages.push((from, rest[..1].to_int() else panic("a rank should follow")))
    }
  }

  messages.sorted()
}

// How many items each member sends to each, in an uneven exchange.
pub fn table_of(size: Size, count: fn(Int, Int) -> Int) -> List<List<Int>> {
  List.filled_by(size, from => List.filled_by(size, to => count(from, to)))
}

// Each pick is a sender, a receiver and what `count` makes their count from. The rest are 0.
pub fn table_from<T: Plain>(
  size: Size,
  picks: [(u8, u8, T)],
  count: fn(T) -> Int,
) -> List<List<Int>> {
  var counts = table_of(size, (_, _) => 0)
  for (from, to, picked) in picks { counts[from % size][to % size] = count(picked) }
  counts
}

// Each member sends to the one before it and the one after.
pub fn circle(size: Size, items: Size) -> List<List<Int>> {
  table_of(size, (from, to) => if (from + 1) % size == to or (to + 1) % size == from {
    items
  } else {
    0
  })
}

// The rest is a plain model of the operations, which shares no code with the package.

// Returns the member whose share holds each item. Items are dealt out in turn, which sets the
// shares' sizes.
fn owners(items: Size, team_size: Size) -> List<Int> {
  List.filled_by(items, at => at % team_size).sorted()
}

// Makes an array for each member, of about `items` items that all differ. A product's are smaller,
// so that nine members' fit in an Int.
pub fn arrays_for(operation: Operation, team_size: Size, items: Size) -> List<List<Int>> {
  List.filled_by(team_size, rank => {
    size = match operation {
      :gather(root, total) if rank != root => owners(total, team_size).count(owner => owner == rank)
      :gather(_, total) => total
      :all_to_all => items.round_up(team_size)
      else => items
    }

    List.filled_by(size, at => {
      item = (rank * 7919 + at * 104_729) % 1_000_003 - 500_000
      if operation is :reduce(:product, _) | :all_reduce(:product) { item % 127 } else { item }
    })
  })
}

// Returns what one member's array should be afterward.
pub fn model(operation: Operation, arrays: [List<Int>], me: Size) -> List<Int> {
  mine = arrays[me]
  owner = owners(mine.size, arrays.size)
  match operation {
    :broadcast(root) => arrays[root]
    :gather(root, _) if me == root => List.filled_by(mine.size, at => {
      if owner[at] == me {
        mine[at]
      } else {
        arrays[owner[at]][at - owner.count(o => o < owner[at])]
      }
    })
    :reduce(how, root) if me == root => totals(how, arrays)
    :gather(_, _) | :reduce(_, _) => mine
    :all_gather => List.filled_by(mine.size, at => arrays[owner[at]][at])
    :all_to_all => {
      share = mine.size / arrays.size
      arrays.flat_map(theirs => copy theirs[me * share..(me + 1) * share])
    }
    :all_reduce(how) => totals(how, arrays)
  }
}

fn totals(how: Combine, arrays: [List<Int>]) -> List<Int> {
  (items, overflow) = exact_answer(how, arrays)
  expect overflow is none
  items
}

// Works out in integers of any size what a member who gets the totals should have, and be told.
pub fn exact_answer(how: Combine, arrays: [List<Int>]) -> (List<Int>, Int?) {
  exact = List.filled_by(arrays[0].size, at => exact_total(how, arrays.map(array => array[at])))
  (exact.map(low_bits), exact.find_where(total => total.to_int() is none))
}

fn exact_total(how: Combine, items: [Int]) -> Integer {
  column = items.sorted()
  match how {
    :sum => Integer.from_i128(column.sum(item => i128(item)))
    :min => Integer.from_int(column[0])
    :max => Integer.from_int(column[column.size - 1])
    :product => {
      var product = Integer.from_int(1)
      for item in column { product = product.mul_int(item) }
      product
    }
  }
}

fn low_bits(total: Integer) -> Int {
  low = total.bit_and(Integer.from_i128((1 << 64) - 1))
  Int.wrap(low.to_i128() else panic("64 bits fit in 128"))
}

// No two items of an uneven exchange are the same.
fn list_between(counts: [List<Int>], from: Int, to: Int) -> List<Int> {
  List.filled_by(counts[from][to], at => (from * 1000 + to) * 10_000_000 + at)
}

pub fn sent_by(counts: [List<Int>], me: Int) -> List<Int> {
  List.filled_by(counts.size, to => list_between(counts, me, to)).join([])
}

pub fn sent_to(counts: [List<Int>], me: Int) -> Delivery<Int> {
  Delivery {
    items: List.filled_by(counts.size, from => list_between(counts, from, me)).join([]),
    counts: counts.map(row => row[me]),
  }
}
