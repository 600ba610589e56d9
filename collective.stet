// Group operations for a team of threads that keep their own arrays.
//
//     with collective.Team = collective.new_team(4) {
//       cores.each(4, rank => {
//         var me = collective.join(rank), totals: List<Int> = [rank, 1]
//         me.all_reduce(edit totals, :sum)  // Now every member has [6, 4].
//       })
//     }

pub module

part team, station, inbox
part member, measure, uneven, pending, tickets

// run.stet says which call takes which of these routes.
part run, tray_run, depot_run, channel_run, uneven_run
part hand, recycling

import tasks { Notify }
import ./exchange/channel { Channel, Message, Received, Sent }
import ./exchange/counting { fault_in, spans_of }
import ./exchange/depot { Bundle, Depot, Fetched }
import ./exchange/error { uneven_call }
import ./exchange/office { Mail, Office }
import ./exchange/parcel { Items, Parcel }
import ./exchange/roll { Roll, Verdict }
import ./exchange/spares { Pair, Pool, is_worth_pooling, pack_into, shelf_for, shelf_of }
import ./exchange/tray { Collected, Tray }
import ./planning/cost
import ./planning/itinerary { Itinerary }
import ./planning/operation { Kind, combine_of, kind_of, root_of }
import ./planning/patterns
import ./planning/planner { Planner, limit_for }
import ./planning/probes
import ./planning/routes { Routes, is_table, piece_of, pieces_in, shipments_in }
import ./planning/schedule { Schedule, Step, Use }
import ./planning/script { Script, Scripts, Subject }
import ./planning/shares
import ./planning/tally { Tallies }
import ./planning/uneven_cost

pub type Operation = operation.Operation
pub type Combine = operation.Combine
pub type Pattern = operation.Pattern
pub type Span = shares.Span
pub type Costs = cost.Costs
pub type Nanoseconds = cost.Nanoseconds
pub type Plan = cost.Plan
pub type PieceLimit = cost.PieceLimit
pub type Capacity = channel.Capacity
pub type Error = error.Error
pub type Caller = error.Caller
pub type Call = error.Call
pub type BadCounts = counting.BadCounts
pub type ItemType = parcel.ItemType

// The types that an array can hold, which are Int and F64.
pub trait Item = parcel.Item

pub data Options {
  // How many messages each channel holds.
  capacity: Capacity = 4,
  // The most items that a piece takes from a block. The default keeps a piece in a core's cache.
  piece_limit: PieceLimit = 16_384,
  // Without these, the members measure them as they join. Timings vary, and so may the patterns, so
  // pass an earlier team's `costs` if float totals have to repeat exactly.
  costs: Costs? = none,
}

// Returns every member's steps for one piece of an operation, round by round. A number in brackets
// is a block of the array, and `1>2` is member 1's block for member 2. Only `pack` and `unpack`
// copy a block, apart from a `merge` into one that was just sent.
pub fn describe(operation: Operation, pattern: Pattern, team_size: Size) -> Text uses nothing {
  require 0 <= root_of(operation) < team_size

  (kind, root) = (kind_of(operation), root_of(operation))
  team_text("{operation} by {pattern.name}", team_size, member => {
    patterns.schedule(kind, pattern, team_size, root, member)
  })
}

// Does the same for an uneven exchange in which member a sends member b `counts[a][b]` items. These
// are the steps for the first piece, and later ones leave out the lists that have ended.
pub fn describe_uneven(counts: [List<Int>], pattern: Pattern) -> Text uses nothing {
  require is_table(counts)

  routes = Routes.new(pattern, counts.size, shipments_in(counts, Options {}.piece_limit))
  team_text("uneven_exchange by {pattern.name}", counts.size, member => routes.schedule(member, 0))
}

fn team_text(title: Str, team_size: Size, schedule_of: fn(Size) -> Schedule) -> Text {
  var text = ""
  for member in 0..team_size {
    schedule = schedule_of(member)
    if member == 0 {
      text.add("{title}: {schedule.rounds.with_noun("round", "rounds")}, ")
      text.add(schedule.blocks.with_noun("block", "blocks"))
    }

    text.add("\nmember {member}")
    for line in schedule.lines() { text.add("\n  {line}") }
  }

  text
}
