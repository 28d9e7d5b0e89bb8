import tasks
import ./cut { Timeline }
import ./fault { Fault, Obstruction }
import ./layer { Keyframes, Layer }
import ./samples { logo, offer, terms, version_of }
import ./track { Keyframe }

const ten_frames: Timeline = [0, 1, 2, 3, 4, 5, 6, 7, 8, 9]
const under_logo: Fault = :covered(Obstruction { layer: "logo" })

// The notice is the first layer. The sample terms take 4 frames to read.
fn report_on(layers: [Layer], timeline: Timeline = ten_frames) -> NoticeReport {
  check_notice(version_of(layers, timeline), Entry { notice: 0 })
}

fn NoticeReport.ranges(self) -> List<(Fault, Int, Int)> {
  @failures.map(failure => (failure.fault, failure.frames.first, failure.frames.last))
}

test "a notice passes with exactly its reading time" {
  expect report_on([Layer { ..terms, first: 6 }]) == NoticeReport {
    notice: "terms",
    claims: [],
    required_frames: 4,
    longest_readable: Span { first: 6, last: 9 },
    extra_frames: 0,
    failures: [],
  }
}

test "a notice fails with one frame less" {
  report = report_on([Layer { ..terms, first: 7 }])
  expect not report.passes() and report.extra_frames == 1
  expect report.ranges() == [(:absent, 0, 6)]
}

test "two short glimpses don't add up" {
  report = report_on([Layer { ..terms, first: 2, last: 7 }, Layer { ..logo, first: 4, last: 4 }])
  expect report.longest_readable == Span { first: 5, last: 7 }
  expect report.extra_frames == 1
  expect report.ranges() == [(:absent, 0, 1), (under_logo, 4, 4), (:absent, 8, 9)]
}

test "conditions that each hold for long enough, but never together, leave nothing readable" {
  haze = Layer { ..logo, name: "haze", first: 5 }
  report = report_on([terms, Layer { ..logo, last: 4 }, haze])
  expect report.longest_readable is none
  expect report.extra_frames == 4
}

test "reading carries on over a splice, and a failure names the master's frames" {
  expect report_on([terms], [0, 1, 8, 9]).passes()
  expect report_on([terms, Layer { ..logo, first: 1 }], [0, 1, 8, 9]).failures == [
    Failure {
      fault: under_logo,
      frames: Span { first: 1, last: 3 },
      master_frames: [Span { first: 1, last: 1 }, Span { first: 8, last: 9 }],
    },
  ]
}

fn during_offer(layers: [Layer], timeline: Timeline = ten_frames) -> NoticeReport {
  during = layers.find_where(layer => layer.name == "offer") else panic("there's an offer")
  check_notice(version_of(layers, timeline), Entry { notice: 0, during })
}

test "frames without the claim aren't timed, and are in no failing range" {
  report = during_offer([
    Layer { ..terms, first: 3 },
    Layer { ..offer, first: 2, last: 5 },
    Layer { ..logo, first: 9 },
  ])
  expect report.longest_readable == Span { first: 3, last: 5 }
  expect report.extra_frames == 1 and report.ranges() == [(:absent, 2, 2)]
}

test "a faint, covered or mostly cropped claim is in the picture, and one at the edge isn't" {
  expect during_offer([terms, Layer { ..offer, opacity: 0.001 }]).passes()
  expect during_offer([terms, offer, Layer { ..offer, name: "lid" }]).ranges()
    == [(:claim_covered(Obstruction { layer: "lid" }), 0, 9)]
  expect during_offer([terms, Layer { ..offer, x: 99.999 }]).passes()
  expect during_offer([terms, Layer { ..offer, x: 100 }]).longest_readable is none
}

test "a gap in the claim breaks a readable stretch, and splits a failing range" {
  brief = Layer { ..offer, last: 2 }
  with_gap: Timeline = [0, 1, 2, 3, 0, 1, 2]
  report = during_offer([terms, brief], with_gap)
  expect report.longest_readable == Span { first: 0, last: 2 }
  expect report.extra_frames == 1 and report.ranges() == []
  expect during_offer([terms, brief, logo], with_gap).ranges()
    == [(under_logo, 0, 2), (under_logo, 4, 6)]
}

test "a claim that's shown twice needs its notice for just one of the showings" {
  blink = Keyframes {
    opacity: [
      Keyframe { frame: 3, value: 100 },
      Keyframe { frame: 4, value: 0 },
      Keyframe { frame: 5, value: 100 },
    ],
  }

  once = each(Layer { ..terms, last: 3 }, Layer { ..terms, first: 6 })
  expect during_offer([once, Layer { ..offer, keyframes: blink }]).passes()
}

test "a notice that jumps as its claim appears is moving on that frame" {
  jump = Keyframes { x: [Keyframe { frame: 5, value: 20 }, Keyframe { frame: 6, value: 30 }] }
  report = during_offer([Layer { ..terms, keyframes: jump }, Layer { ..offer, first: 6 }])
  expect report.extra_frames == 1 and report.ranges() == [(:moving, 6, 6)]
}

// Each speck covers the notice for one frame, and the notice goes when the last of them does.
fn count_failures_in_16_mb(specks: Size, frames: Size) -> Int {
  tasks.isolated(limits: tasks.Limits { memory: 16 << 20 }, () => {
    var layers: List<Layer> = [Layer { ..terms, last: specks - 1 }]
    for at in 0..specks {
      layers.push(Layer { ..logo, name: "speck {at}", first: at, last: at })
    }

    report_on(layers, List.filled_by(frames, at => at)).failures.size
  })
}

test "confetti over a notice in a long cut doesn't fill the memory" {
  expect count_failures_in_16_mb(1000, 200_000) == 1001
}
