import json

fn values(easing: Easing, from: Coordinate, to: Coordinate) -> Text {
  track = [Keyframe { frame: 1, value: from, easing }, Keyframe { frame: 5, value: to }]
  List
    .filled_by(7, frame => {
      (value_at(track, frame)?.rounded else panic("it has keyframes")).text()
        .without_trailing_zeros()
    })
    .join(" ")
}

test "each easing, with the ends held" {
  expect values(:linear, 0, 64) == "0 0 16 32 48 64 64"
  expect values(:hold, 0, 64) == "0 0 0 0 0 64 64"
  expect values(:ease_in, 0, 64) == "0 0 4 16 36 64 64"
  expect values(:ease_out, 0, 64) == "0 0 28 48 60 64 64"
  expect values(:ease_in_out, 0, 64) == "0 0 10 32 54 64 64"
  expect values(:ease_in, 32, -32) == "32 32 28 16 -4 -32 -32"
}

fn a_tenth_of_the_way(easing: Easing) -> Coordinate? {
  value_at(
    [Keyframe { frame: 0, value: 0, easing }, Keyframe { frame: 900_000, value: 1000 }],
    90_000,
  )?.rounded
}

test a_tenth_of_the_way {
  :linear      => 100
  :hold        => 0
  :ease_in     => 10
  :ease_out    => 190
  :ease_in_out => 28
}

test "values are rounded to the nearest thousandth" {
  expect values(:linear, 0, 0.001) == "0 0 0 0.001 0.001 0.001 0.001"
  expect values(:linear, 0.001, 0) == "0.001 0.001 0.001 0.001 0 0 0"
}

test "each keyframe eases toward the next one" {
  track = [
    Keyframe { frame: 0, value: 5, easing: :hold },
    Keyframe { frame: 10, value: 20 },
    Keyframe { frame: 20, value: 0, easing: :hold },
  ]
  expect value_at(track, 9)?.rounded == 5
  expect value_at(track, 10)?.rounded == 20
  expect value_at(track, 15)?.rounded == 10
}

test "the longest and farthest move doesn't overflow" {
  track = [
    Keyframe { frame: 0, value: -1_000_000, easing: :ease_in_out },
    Keyframe { frame: 999_999, value: 1_000_000 },
  ]
  expect value_at(track, 999_998)?.rounded == 1_000_000
}

expect value_at([], 3) is none

test "keyframes that are out of order or on one frame are refused" {
  second = each("1", "2")
  source = `[{"frame":2,"value":0},{"frame":` + second + `,"value":1}]`
  expect json.decode_strict<Track>(source) fails json.Error { .. }
}
