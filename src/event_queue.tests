test "events that are due together come from the branch first, then from write back to fetch" {
  var queue = EventQueue.new()
  for source in reverse Source.all { queue.schedule(source, 7) }
  for source in [Source.branch, :write, :execute, :decode, :fetch] {
    expect queue.advance() == source and queue.now == 7
  }

  expect queue.advance() is none and queue.now == 7
}

type Action = schedule(Source, u8) | advance

test "the queue agrees with a sorted list" (actions: List<Action>) {
  var queue = EventQueue.new(), pending = List<(Int, Int)>(), now = 0
  for action in actions {
    match action {
      :schedule(source, delay) => if not pending.any(event => event.1 == Int(source)) {
        queue.schedule(source, delay)
        pending.push((now + delay, Int(source)))
        pending.sort()
      }
      :advance => if pending.is_empty() {
        expect queue.advance() is none
      } else {
        (time, position) = pending.remove(0)
        now = time
        expect queue.advance() == Source.all[position]
      }
    }

    expect queue.now == now
  }
}
