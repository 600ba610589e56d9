test "a script only sends on an empty channel, and receives each message once" {
  (kind, pattern) = (each(Kind.all), each(Pattern.all))
  for size in List.filled_by(17, i => Size(i + 1)) + [33, 64] {
    script = Script.new(kind, pattern, size, size / 3)
    var is_full = List.filled(script.cells, false)
    for move in script.moves {
      match move {
        :send(_, channel) => { expect not replace(edit is_full[channel], true) }
        :receive(channel, _) | :merge(channel, _) => {
          expect replace(edit is_full[channel], false)
        }
        else => {}
      }
    }

    expect not is_full.has(true)
  }
}

test keeps_to_one_message {
  [:send(0, 1), :receive(1, 2), :send(0, 1), :merge(1, 2)], 3 => true
  [:send(0, 1), :send(0, 1), :receive(1, 2)], 3 => false
  [:receive(1, 2)], 3                           => false
  [:send(0, 1)], 3                              => false
}

// Plays a script on the names of blocks, and expects each to end up with just those that it should.
fn check_blocks(kind: Kind, pattern: Pattern, size: Size, root: Size) {
  script = Script.new(kind, pattern, size, root)
  blocks = script.blocks
  var store: List<List<Int>> = List.filled_by(size * blocks, name => [name])
  var arrays = copy store, cells = List.filled(script.cells, -1)
  for done in 0..script.move_count() {
    script.make_move(
      done,
      edit store,
      edit cells,
      block => block.member * blocks + block.index,
      (edit parcels, a, b) => {
        parcels.push(parcels[a] + parcels[b])
        parcels.size - 1
      },
      (edit parcels, parcel, block) => arrays[block.member * blocks + block.index] =
        parcels[parcel],
    )
  }

  for name, names in arrays {
    (me, index) = (name / blocks, name % blocks)
    wanted: List<Int> = match kind {
      :broadcast => [root]
      :gather | :reduce if me != root => [name]
      :gather | :all_gather => [index * blocks + index]
      :all_to_all => [index * blocks + me]
      :reduce | :all_reduce => List.filled_by(size, member => member * blocks + index)
    }

    expect names.sorted() == wanted
  }
}

// That's every script that the depot can be given.
test "a script brings each block just what it should have, in every team of up to 64" {
  set_time_limit(120s)
  (kind, pattern) = (each(Kind.all), each(Pattern.all))
  for size in 1..=64 {
    check_blocks(kind, pattern, size, if kind.is_one_way() { size / 3 } else { 0 })
  }
}

type LargeTeam = Size where 65 <= it <= 400

test "so does one for a larger team, whose array is one block" (
  pattern: Pattern,
  size: LargeTeam,
  root: Size,
) {
  for kind in Kind.all {
    if patterns.block_count(kind, pattern, size) == 1 {
      check_blocks(kind, pattern, size, root % size)
    }
  }
}
