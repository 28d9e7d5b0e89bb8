import tasks
import ./cut { Timeline }
import ./layer { Layer }
import ./samples { logo, terms, version_of }
import ./version { Fault, Obstruction }

const ten_frames: Timeline = [0, 1, 2, 3, 4, 5, 6, 7, 8, 9]
const under_logo: Fault = :covered(Obstruction { layer: "logo" })

// The notice is the first layer. The sample terms take 4 frames to read.
fn report_on(layers: [Layer], timeline: Timeline = ten_frames) -> NoticeReport {
  check_notice(version_of(layers, timeline), 0, [])
}

fn NoticeReport.ranges(self) -> List<(Fault, Int, Int)> {
  @failures.map(failure => (failure.fault, failure.frames.first, failure.frames.last))
}

test "a notice passes with exactly its reading time" {
  expect report_on([Layer { ..terms, first: 6 }]) == NoticeReport {
    notice: "terms",
    claims: [],
    required_frames: 4,
    longest_readable: Span { first: 6, last: 9 },
    extra_frames: 0,
    failures: [],
  }
}

test "a notice fails with one frame less" {
  report = report_on([Layer { ..terms, first: 7 }])
  expect not report.passes() and report.extra_frames == 1
  expect report.ranges() == [(:absent, 0, 6)]
}

test "two short glimpses don't add up" {
  report = report_on([Layer { ..terms, first: 2, last: 7 }, Layer { ..logo, first: 4, last: 4 }])
  expect report.longest_readable == Span { first: 5, last: 7 }
  expect report.extra_frames == 1
  expect report.ranges() == [(:absent, 0, 1), (under_logo, 4, 4), (:absent, 8, 9)]
}

test "conditions that each hold for long enough, but never together, leave nothing readable" {
  haze = Layer { ..logo, name: "haze", first: 5 }
  report = report_on([terms, Layer { ..logo, last: 4 }, haze])
  expect report.longest_readable is none
  expect report.extra_frames == 4
}

test "reading carries on over a splice, and a failure names the master's frames" {
  expect report_on([terms], [0, 1, 8, 9]).passes()
  expect report_on([terms, Layer { ..logo, first: 1 }], [0, 1, 8, 9]).failures == [
    Failure {
      fault: under_logo,
      frames: Span { first: 1, last: 3 },
      master_frames: [Span { first: 1, last: 1 }, Span { first: 8, last: 9 }],
    },
  ]
}

// Each speck covers the notice for one frame, and the notice goes when the last of them does.
fn count_failures_in_16_mb(specks: Size, frames: Size) -> Int {
  tasks.isolated(limits: tasks.Limits { memory: 16 << 20 }, () => {
    var layers: List<Layer> = [Layer { ..terms, last: specks - 1 }]
    for at in 0..specks {
      layers.push(Layer { ..logo, name: "speck {at}", first: at, last: at })
    }

    report_on(layers, List.filled_by(frames, at => at)).failures.size
  })
}

test "confetti over a notice in a long cut doesn't fill the memory" {
  expect count_failures_in_16_mb(1000, 200_000) == 1001
}
