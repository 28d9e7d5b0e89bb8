import ./cut { Timeline }
import ./layer { Keyframes }
import ./samples { logo, terms, version_of }
import ./track { Keyframe }

fn faults_of(layers: [Layer], notice: Size = 0) -> List<Fault> {
  entry_faults(version_of(layers, [0]), Entry { notice }, 0)
}

fn covered_by(layer: Str) -> Fault { :covered(Obstruction { layer }) }

// These terms slide on frames 3 and 4, and rest before and after.
const sliding = Layer {
  ..terms,
  keyframes: Keyframes { x: [Keyframe { frame: 2, value: 20 }, Keyframe { frame: 4, value: 30 }] },
}

test "each condition fails on its own" {
  expect faults_of([terms]) == []
  expect faults_of([Layer { ..terms, first: 1 }]) == [:absent]
  expect faults_of([Layer { ..terms, opacity: 90 }]) == []
  expect faults_of([Layer { ..terms, opacity: 89.999 }]) == [:faint]
  expect faults_of([Layer { ..terms, x: 40 }]) == []
  expect faults_of([Layer { ..terms, x: 40.001 }]) == [:cropped]
  expect faults_of([Layer { ..terms, y: 80.001 }]) == [:in_margin]
  expect faults_of([terms, logo]) == [covered_by("logo")]

  squashed = Keyframes { height: [Keyframe { frame: 0, value: 9.999 }] }
  expect faults_of([Layer { ..terms, keyframes: squashed }]) == [:too_small]
}

test "every fault of a frame is given, with every layer that's in the way" {
  haze = Layer { ..logo, name: "haze", opacity: 0.001 }
  expect faults_of([Layer { ..terms, x: 50, opacity: 50 }, logo, haze])
    == [:faint, :cropped, covered_by("logo"), covered_by("haze")]
}

test "a layer that's behind, invisible or only touching doesn't cover a notice" {
  expect faults_of([logo, terms], notice: 1) == []
  expect faults_of([terms, Layer { ..logo, opacity: 0 }]) == []
  expect faults_of([terms, Layer { ..logo, first: 1 }]) == []
  expect faults_of([terms, Layer { ..logo, x: 80 }]) == []
}

fn moving_positions(notice: Layer, timeline: Timeline) -> List<Int> {
  layers = [notice]
  version = version_of(layers, timeline)
  List
    .filled_by(timeline.size, at => at)
    .filter(at => entry_faults(version, Entry { notice: 0 }, at).has(:moving))
}

test "movement is measured from the cut's previous frame" {
  expect moving_positions(sliding, [0, 1, 2, 3, 4, 5]) == [3, 4]
  expect moving_positions(sliding, [0, 1, 8, 9]) == [2]
  expect moving_positions(sliding, [4, 5, 8, 9]) == []
}

test "appearing isn't moving" {
  expect moving_positions(Layer { ..sliding, first: 4 }, [2, 3, 4, 5]) == []
}

test "a notice that waited outside the picture appears at a splice, and hasn't moved" {
  rising = Keyframes { y: [Keyframe { frame: 2, value: 100 }, Keyframe { frame: 6, value: 70 }] }
  expect moving_positions(Layer { ..terms, keyframes: rising }, [0, 1, 8, 9]) == []
  expect moving_positions(Layer { ..terms, keyframes: rising }, [3, 8, 9]) == [1]
}

test "a layer that's outside the picture isn't in the way" {
  overhanging = Layer { ..terms, x: 50 }
  expect faults_of([overhanging, Layer { ..logo, x: 100 }]) == [:cropped]
  expect faults_of([overhanging, Layer { ..logo, x: 99.999 }]) == [:cropped, covered_by("logo")]
  expect faults_of([Layer { ..terms, x: 100 }, Layer { ..logo, x: 90 }]) == [:cropped]
}

test "a panel that grows away from a notice's edge never covers it" {
  growing = Keyframes {
    y: [Keyframe { frame: 0, value: 70 }, Keyframe { frame: 16, value: 45 }],
    height: [Keyframe { frame: 0, value: 0 }, Keyframe { frame: 16, value: 25 }],
  }

  layers = [terms, Layer { ..logo, keyframes: growing }]
  expect entry_faults(version_of(layers, [each(0..17)]), Entry { notice: 0 }, 0) == []
}
