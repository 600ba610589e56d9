part of collective

// One member's progress through one operation. The kinds of run differ in which thread takes the
// schedule's steps, and not in their results.
type Run = tray(TrayRun) | depot(DepotRun) | channels(ChannelRun)

// A run never waits: it takes the steps that it can, and says what it needs. One that's done has
// the position of the first total that didn't fit, if any.
type Progress = done(Int?) | needs_desk | needs_channel

// Where each member has a block, a script grows with the square of the team's size. Beyond this
// many members, that's too much for one thread.
const most_scripted_blocks = 64

// `held` is the part of the whole array that the member has.
fn Member.run_for(edit self, caller: Caller, plan: Plan, held: Span) -> Run fails Error {
  claim if succeeds {
    match result {
      :tray(run) => run.pattern == plan.pattern and plan.pieces == 1 and run.caller == caller
      :depot(run) => identical(run.plan, plan) and run.caller == caller
      :channels(run) => run.pieces == plan.pieces
        and any Member.schedule(_, kind, pattern, root) returned schedule {
          identical(run.schedule, schedule)
            and Subject { kind, pattern, root } == subject_of(caller.call, plan.pattern)
        }
    }
  }

  kind = kind_of(caller.call.operation)
  if patterns.block_count(kind, plan.pattern, @team_size) <= most_scripted_blocks {
    if plan.pieces == 1 and caller.call.items <= short_limit {
      return :tray(TrayRun.new(@next_number(), caller, plan.pattern, held))
    }

    if kind is :all_gather | :all_to_all and @team_size > 1 {
      return :depot(DepotRun { number: @next_number(), caller, plan })
    }
  }

  schedule = @schedule(kind, plan.pattern, root_of(caller.call.operation))
  reuse = reuse_in(kind, plan.pattern, schedule.rounds, @capacity)
  @begin_on_channels(caller, schedule, plan.pieces, held.start, reuse)
}

fn Member.next_number(edit self) -> Size { replace(edit @operations_begun, @operations_begun + 1) }

// Returns what to wait on before the run can go further, or none if it's done.
fn Member.advance<T: Item>(edit self, edit run: Run, edit items: [T]) -> Notify? fails Error {
  progress = match edit run {
    :channels(by_channels) => by_channels.advance(edit items, edit @recycler)
    :depot(by_depot) => @advance_by_depot(edit by_depot, edit items)
    :tray(by_tray) => by_tray.advance(edit items, @decided)
  } catch error {
    fail @give_up(error)
  }

  @awaited(progress)
}

fn Member.awaited(self, progress: Progress) -> Notify? fails Error {
  match progress {
    :done(some(at)) => fail Error.overflow(at)
    :done(none) => none
    :needs_desk => @decided
    :needs_channel => @bell
  }
}

fn is_agreed(verdict: Verdict) -> Bool fails Error {
  if verdict is :failed(error) { fail error }
  verdict is :agreed
}
