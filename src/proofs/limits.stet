// Why it's enough to measure the speed of the edges that move farthest.
part of limits

// Of two opposite edges, the one that moves farther is the faster. It has no speed only at rest.
proof fn farther_edge_decides(one: Int, other: Int, farther: Int, rate: FrameRate) {
  require farther == max(one.abs(), other.abs())
  claim squared_speed(farther, rate) == max(squared_speed(one, rate), squared_speed(other, rate))
  claim squared_speed(farther, rate) >= 0 and (squared_speed(farther, rate) == 0) == (farther == 0)
}
