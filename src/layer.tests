import json
import random
import ./track { Easing, Keyframe }
import ./units { Thousandths }

fn layer_with(fields: Str) -> Layer {
  json.decode_strict<Layer>(`{"name":"a","x":1,"y":2,"width":30,"height":40,` + fields + "}")
}

const resting = Rect { x: 1, y: 2, width: 30, height: 40 }

test "a layer is drawn from its first frame through its last" {
  layer = layer_with(`"first":3,"last":5`)
  expect layer.pose_at(each(2, 6)) is none
  expect layer.pose_at(each(3, 5)) == Pose { box: resting, opacity: 100 }
}

test "each property follows its own keyframes" {
  layer = layer_with(
    `"keyframes":{"x":[{"frame":0,"value":0},{"frame":10,"value":100}],`
      + `"y":[{"frame":9,"value":-7}],"width":[{"frame":0,"value":8}],`
      + `"height":[{"frame":0,"value":9}],"opacity":[{"frame":4,"value":0},{"frame":8,"value":100}]}`
  )
  expect layer.pose_at(5) == Pose { box: Rect { x: 50, y: -7, width: 8, height: 9 }, opacity: 25 }
}

test "a layer with no opacity or no area draws nothing, but the least of either shows" {
  property = each("opacity", "width", "height")
  layer =
    layer_with(`"keyframes":{"` + property + `":[{"frame":0,"value":0},{"frame":1,"value":0.001}]}`)
  expect layer.pose_at(0) is none
  expect layer.shows_in(resting, 1)
}

test "impossible layers are refused" {
  fields = each(
    `"first":5,"last":4`,
    `"opacity":101`,
    `"keyframes":{"opacity":[{"frame":0,"value":101}]}`,
    `"keyframes":{"width":[{"frame":0,"value":-1}]}`,
    `"keyframes":{"height":[{"frame":1,"value":1},{"frame":0,"value":1}]}`,
    `"keyframes":{"rotation":[]}`,
  )
  expect layer_with(fields) fails json.Error { .. }
}

// The values are in thousandths.
fn glide(from: Int, to: Int, last: Frame, easing: Easing) -> Track {
  [
    Keyframe { frame: 0, value: Thousandths.units(from), easing },
    Keyframe { frame: last, value: Thousandths.units(to) },
  ]
}

test "edges that are animated together neither cross nor part" (seed: Int, easing: Easing) {
  var rng = random.new(seed)
  last = 1 + rng.below(each(50, max_frames - 1))
  starts = List.filled_by(2, _ => rng.below(1_000_000_000) - 500_000_000)
  sizes = List.filled_by(2, _ => 1 + rng.below(500_000_000))
  start = glide(starts[0], starts[1], last, easing)
  size = glide(sizes[0], sizes[1], last, easing)
  end = glide(starts[0] + sizes[0], starts[1] + sizes[1], last, easing)

  plain = Layer { name: "a", x: 0, y: 0, width: 1, height: 1 }
  panel = Layer { ..plain, keyframes: Keyframes { x: start, y: start, width: size, height: size } }
  neighbor = Layer { ..plain, keyframes: Keyframes { x: end, y: end } }
  for _ in 0..50 {
    frame = rng.below(last + 1)
    box = panel.pose_at(frame)?.box else panic("the panel always has a size")
    beside = neighbor.pose_at(frame)?.box else panic("so does its neighbor")
    expect (box.right(), box.bottom()) == (beside.x, beside.y)
  }
}
