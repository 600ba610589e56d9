// A script is a whole team's schedules, merged so that one thread can take every member's steps.
//
// In each round all the members send, and then they all receive. A member sends at most once on a
// channel in a round, so each channel needs room for only one message.

import ./operation { Kind, Pattern }
import ./patterns
import ./schedule { Schedule, Step }

// A place for one parcel, which is either a member's slot or part of a channel.
type Cell = u32

// One block of one member's array.
pub data Block { member: u32, index: u32 }

// What a step does to one of its parcels. Data goes from the first place to the second.
type Move =
  | pack(Block, Cell)
  | unpack(Cell, Block)
  | add_own(Block, Cell)
  | send(Cell, Cell)
  | receive(Cell, Cell)
  | merge(Cell, Cell)

// What a script is for.
pub data Subject { kind: Kind, pattern: Pattern, root: Size }

pub type Script {
  pub readonly subject: ProofOnly<Subject>,
  pub readonly members: Size,
  pub readonly blocks: Size,
  pub readonly cells: Size,
  moves: List<Move>,
}
  claim needs_room_for_one(@moves)

// No cell of a channel is sent a parcel while it has one, or is received from while it's empty, or
// has a parcel at the end.
spec fn needs_room_for_one(moves: [Move]) -> Bool {
  opaque

  every cell: Cell {
    waiting(moves, moves.size, cell) == 0
      and every done in 0..=moves.size { 0 <= waiting(moves, done, cell) <= 1 }
  }
}

// How many more parcels have been sent to a cell than received from it, after `done` moves.
spec fn waiting(moves: [Move], done: Int, cell: Int) -> Int {
  if done <= 0 or done > moves.size { return 0 }
  waiting(moves, done - 1, cell) + match moves[done - 1] {
    :send(_, to) if to == cell => 1
    :receive(from, _) | :merge(from, _) if from == cell => -1
    else => 0
  }
}

pub fn Script.new(kind: Kind, pattern: Pattern, size: Size, root: Size) -> Script {
  require root < size

  claim result.subject == Subject { kind, pattern, root } and result.members == size
  claim before patterns.schedule(its_kind, its_pattern, its_size, its_root, _) {
    (its_kind, its_pattern, its_size, its_root) == (kind, pattern, size, root)
  }

  var writer = Writer {}
  for member in 0..size {
    writer.add(member, patterns.schedule(kind, pattern, size, root, member))
  }

  var moves = List<Move>()
  moves.reserve(writer.half_rounds.sum(half => half.size))
  for half in take writer.half_rounds { moves.extend(half) }
  if not keeps_to_one_message(moves, writer.cells) { panic("a script misuses a channel") }
  Script {
    subject: proof_only(Subject { kind, pattern, root }),
    members: size,
    blocks: patterns.block_count(kind, pattern, size),
    cells: writer.cells,
    moves,
  }
}

fn keeps_to_one_message(moves: [Move], cells: Size) -> Bool {
  claim if result { needs_room_for_one(moves) }

  var is_full = List.filled(cells, false)
  for done, move in moves {
    invariant every cell: Cell {
      waiting(moves, done, cell) == Int(is_full.get(cell) else false)
    }

    match move {
      :send(_, cell) => if replace(edit is_full[cell], true) { return false }
      :receive(cell, _) | :merge(cell, _) => if not replace(edit is_full[cell], false) {
        return false
      }
      :pack(_, _) | :unpack(_, _) | :add_own(_, _) => {}
    }
  }

  not is_full.has(true)
}

// The blocks that have been combined into a cell's parcel, after `done` moves. Each stands for the
// items that it had at the start.
pub spec fn sources_in_cell(script: Script, done: Int, cell: Int) -> [Block] {
  if done <= 0 or done > script.moves.size { return [] }
  before = sources_in_cell(script, done - 1, cell)
  match script.moves[done - 1] {
    :pack(block, to) if to == cell => [block]
    :add_own(block, to) if to == cell => before + [block]
    :send(from, to) | :receive(from, to) if to == cell => sources_in_cell(script, done - 1, from)
    :merge(from, to) if to == cell => before + sources_in_cell(script, done - 1, from)
    else => before
  }
}

// The same, for a block of a member's array.
pub spec fn sources_in_block(script: Script, done: Int, block: Block) -> [Block] {
  if done <= 0 or done > script.moves.size { return [block] }
  if script.moves[done - 1] is :unpack(from, to) and to == block {
    sources_in_cell(script, done - 1, from)
  } else {
    sources_in_block(script, done - 1, block)
  }
}

// The blocks that the whole script combines into this one.
pub spec fn sources_of(script: Script, block: Block) -> [Block] {
  sources_in_block(script, script.moves.size, block)
}

pub fn Script.move_count(self) -> Size { @moves.size }

// Makes the next move, after `done` others. The parcels stay in `store`, and what travels between
// the cells is a handle to each. `combine` has to make a new parcel, since another member may still
// hold the old ones.
pub inline fn Script.make_move<Store, Handle: Plain>(
  self,
  done: Size,
  edit store: Store,
  edit cells: [Handle],
  pack: fn(Block) -> Handle,
  combine: fn(edit Store, Handle, Handle) -> Handle,
  unpack: fn(edit Store, Handle, Block),
) {
  match @moves[done] {
    :pack(block, slot) => cells[slot] = pack(block)
    :unpack(slot, block) => unpack(edit store, cells[slot], block)
    :add_own(block, slot) => cells[slot] = combine(edit store, cells[slot], pack(block))
    :send(from, to) | :receive(from, to) => cells[to] = cells[from]
    :merge(from, slot) => cells[slot] = combine(edit store, cells[slot], cells[from])
  }
}

// The scripts that one team has played.
pub type Scripts { members: Size, pub readonly written: Map<Subject, Script> = Map() }
  claim every subject, script in @written {
    script.subject == subject and script.members == @members
  }

pub fn Scripts.new(members: Size) -> Scripts { Scripts { members } }

pub fn Scripts.with_script(edit self, subject: Subject, play: fn(Script)) {
  members = @members
  play(@written.get_or_insert_by(subject, () => {
    Script.new(subject.kind, subject.pattern, members, subject.root)
  }))
}

type Writer {
  cells: Size = 0,
  // Each channel's cells, by its sender and its receiver.
  channels: Map<(Size, Size), List<Cell>> = Map(),
  half_rounds: List<List<Move>> = [],
}

fn Writer.add(edit self, member: Size, schedule: Schedule) {
  first_slot = @cells
  @cells += schedule.labels.size
  @half_rounds.grow_to(2 * (schedule.rounds + 1), [])

  // A step that needs no channel stays with the one before it.
  var half = 0
  for timed in schedule.steps {
    half = max(half, 2 * timed.round + Int(timed.step is :receive(_, _) | :merge(_, _)))
    moves = @moves_of(timed.step, member, schedule, first_slot)
    @half_rounds[half].extend(moves)
  }
}

fn Writer.moves_of(
  edit self,
  step: Step,
  member: Size,
  schedule: Schedule,
  first_slot: Size,
) -> List<Move> {
  labels = schedule.labels
  match step {
    :pack(slot) => [:pack(block_of(member, labels[slot].source), u32(first_slot + slot))]
    :add_own(slot) => [:add_own(block_of(member, labels[slot].source), u32(first_slot + slot))]
    :unpack(use) => [:unpack(u32(first_slot + use.slot), block_of(member, labels[use.slot].target))]
    :send(to, uses) => {
      channel = @channel(member, to, uses.size)
      List.filled_by(uses.size, i => Move.send(u32(first_slot + uses[i].slot), channel[i]))
    }
    :receive(from, slots) => {
      channel = @channel(from, member, slots.size)
      List.filled_by(slots.size, i => Move.receive(channel[i], u32(first_slot + slots[i])))
    }
    :merge(from, slot) => [:merge(@channel(from, member, 1)[0], u32(first_slot + slot))]
  }
}

// Returns a channel's cells, once it has enough for a message of this many parcels.
fn Writer.channel(edit self, from: Size, to: Size, parcels: Size) -> List<Cell> {
  edit cells = @channels.get_or_insert((from, to), [])
  while cells.size < parcels {
    cells.push(u32(@cells))
    @cells += 1
  }

  cells
}

fn block_of(member: Size, index: Size) -> Block { Block { member: u32(member), index: u32(index) } }
