part of collective

// A call takes one of four routes, which differ in the thread that takes the schedule's steps, and
// not in their results. The first row that fits is the one.
//
//     Call                                Route     Who takes the steps          File
//     An uneven exchange                  office    the last to come, at first   uneven_run.stet
//     A schedule of more than 64 blocks   channels  each member takes its own    channel_run.stet
//     One piece of up to 32 items         tray      the last to come takes all   tray_run.stet
//     An all-gather or an all-to-all,     depot     the last to come takes the   depot_run.stet
//       in a team of more than one                    sends and receives
//     Any other                           channels  each member takes its own    channel_run.stet
//
// The office only passes on the first pieces of each list, and the rest go by the channels. The
// tray, the depot and the office are at the team's desk. Their files above have the member's side
// and then the desk's, and exchange/ has what each place keeps. The channels are in inbox.stet.

// One member's progress through an operation that changes its array in place.
type Run = tray(TrayRun) | depot(DepotRun) | channels(ChannelRun)

// A run never waits: it takes the steps that it can, and says what it needs. One that's done has
// the position of the first total that didn't fit, if any.
type Progress = done(Int?) | needs_desk | needs_channel

// Above this many items, it's quicker for the members to share the work than to use the tray.
const short_limit = 32

// Where each member has a block, a script grows with the square of the team's size. Beyond this
// many members, that's too much for one thread.
const most_scripted_blocks = 64

// Chooses the route, as the table above does. `held` is the part of the whole array that the member
// has.
fn Member.run_for(edit self, caller: Caller, plan: Plan, held: Span) -> Run fails Error {
  claim if succeeds {
    match result {
      :tray(run) => run.pattern == plan.pattern and plan.pieces == 1 and run.caller == caller
      :depot(run) => identical(run.plan, plan) and run.caller == caller
      :channels(run) => run.pieces == plan.pieces
        and any Member.schedule(_, kind, pattern, root) returned schedule {
          identical(run.schedule, schedule)
            and Subject { kind, pattern, root } == subject_of(caller.call, plan.pattern)
        }
    }
  }

  kind = kind_of(caller.call.operation)
  if patterns.block_count(kind, plan.pattern, @team_size) <= most_scripted_blocks {
    if plan.pieces == 1 and caller.call.items <= short_limit {
      return :tray(TrayRun.new(@next_number(), caller, plan.pattern, held))
    }

    if kind is :all_gather | :all_to_all and @team_size > 1 {
      return :depot(DepotRun { number: @next_number(), caller, plan })
    }
  }

  schedule = @schedule(kind, plan.pattern, root_of(caller.call.operation))
  reuse = reuse_in(kind, plan.pattern, schedule.rounds, @capacity)
  @begin_on_channels(caller, schedule, plan.pieces, held.start, reuse)
}

fn Member.next_number(edit self) -> Size { replace(edit @operations_begun, @operations_begun + 1) }

fn Member.advance<T: Item>(edit self, edit run: Run, edit items: [T]) -> Progress fails Error {
  match edit run {
    :tray(by_tray) => by_tray.advance(edit items, @decided)
    :depot(by_depot) => @advance_by_depot(edit by_depot, edit items)
    :channels(by_channels) => by_channels.advance(edit items, edit @recycler)
  }
}

// Advances a run until it's done, and waits whenever it has to.
inline fn Member.complete(edit self, advance: fn(edit Member) -> Progress fails Error) fails Error {
  while @attempt(advance) is some(key) { @wait(key) }
}

// Advances a run once. Returns what to wait on before it can go further, or none if it's done.
inline fn Member.attempt(edit self, advance: fn(edit Member) -> Progress fails Error) -> Notify?
    fails Error {
  progress = advance(edit self) catch error { fail @give_up(error) }
  match progress {
    :done(some(at)) => fail Error.overflow(at)
    :done(none) => none
    :needs_desk => @decided
    :needs_channel => @bell
  }
}

spec fn is_script_for(script: Script, call: Call, pattern: Pattern) -> Bool {
  script.subject.kind == kind_of(call.operation)
    and script.subject.pattern == pattern
    and script.subject.root == root_of(call.operation)
}

fn subject_of(call: Call, pattern: Pattern) -> Subject {
  Subject { kind: kind_of(call.operation), pattern, root: root_of(call.operation) }
}

fn is_agreed(verdict: Verdict) -> Bool fails Error {
  if verdict is :failed(error) { fail error }
  verdict is :agreed
}
