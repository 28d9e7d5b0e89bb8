// Why it's enough to measure the speed of the edges that move farthest.
part of limits

proof fn farther_is_faster(near: Int, far: Int, rate: FrameRate) {
  claim if near.abs() <= far.abs() { squared_speed(near, rate) <= squared_speed(far, rate) }
  claim if near.abs() < far.abs() { squared_speed(near, rate) < squared_speed(far, rate) }

  spec slow = near.abs() * rate.units * 100
  spec fast = far.abs() * rate.units * 100
  prove squared_speed(near, rate) == squared(slow)
  prove squared_speed(far, rate) == squared(fast)
  prove if near.abs() <= far.abs() { 0 <= slow <= fast }
  prove if near.abs() < far.abs() { slow < fast }
}

// Of two opposite edges, the one that moves farther is the faster. It has no speed only at rest.
proof fn farther_edge_decides(one: Int, other: Int, farther: Int, rate: FrameRate) {
  require farther == max(one.abs(), other.abs())
  claim squared_speed(farther, rate) == max(squared_speed(one, rate), squared_speed(other, rate))
  claim squared_speed(farther, rate) >= 0 and (squared_speed(farther, rate) == 0) == (farther == 0)

  farther_is_faster(one, other, rate)
  farther_is_faster(other, one, rate)
  farther_is_faster(0, farther, rate)
}
