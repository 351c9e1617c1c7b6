test "a clock never runs backward, and stays within its drift and wander" (
  drift: Drift,
  wander: Wander,
  seed: u64,
  time: u32,
) {
  clock = Machine(Design { drift, wander, seed }).clocks[0]
  expect 0 <= clock.reading(time) <= clock.reading(Int(time) + 1)
  gain = clock.reading(time) - clock.head_start - time
  expect gain.abs() <= Int(time) * drift / 1_000_000 + wander + 1
}

test "messages arrive in order, after their latency, and silent cores only make marks" (
  shape: Shape,
  seed: u64,
) {
  var machine = Machine(Design { shape, seed, cores: 4, silent: 1, loss: 20 })
  var sent_at = Map<(Core, Core, Int), Int>(), last_received = Map<(Core, Core), Int>()
  for _ in 0..300 {
    Happening { core, true_time, kind, peer, value, .. } = machine.step()
    expect kind is :mark or (core < 3 and peer < 3 and peer != core)
    if kind is :send { sent_at[(core, peer, value)] = true_time }
    if kind is :receive {
      expect sent_at.get((peer, core, value)) is some(time) and true_time >= time + min_latency
      expect value > (last_received.get((peer, core)) else -1)
      last_received[(peer, core)] = value
    }
  }

  expect not last_received.is_empty()
}
