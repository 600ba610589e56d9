test "a script only sends on an empty channel, and receives each message once" {
  (kind, pattern) = (each(Kind.all), each(Pattern.all))
  for size in List.filled_by(17, i => Size(i + 1)) + [33, 64] {
    script = Script.new(kind, pattern, size, size / 3)
    var is_full = List.filled(script.cells, false)
    for move in script.moves {
      match move {
        :send(_, channel) => { expect not replace(edit is_full[channel], true) }
        :receive(channel, _) | :merge(channel, _) => {
          expect replace(edit is_full[channel], false)
        }
        else => {}
      }
    }

    expect not is_full.has(true)
  }
}
