import json

fn spans(ends: [(Frame, Frame)]) -> List<Span> { ends.map(((first, last)) => Span { first, last }) }

test "a cut plays its segments in the order given" {
  cut = Cut { name: "teaser", segments: spans([(7, 9), (0, 1), (1, 1)]) }
  expect cut.timeline() == [7, 8, 9, 0, 1, 1]
}

test "a cut of many segments plays them all, and leads back to each" {
  segments = List.filled_by(40, at => Span { first: 3 * at, last: 3 * at + 1 })
  timeline = Cut { name: "montage", segments }.timeline()
  expect timeline == List.filled_by(120, frame => frame).filter(frame => frame % 3 != 2)
  expect master_spans(timeline, Span { first: 0, last: 79 }) == segments
}

test "a span of a cut leads back to the master's frames" {
  timeline = Cut { name: "teaser", segments: spans([(7, 9), (0, 1), (2, 3)]) }.timeline()
  expect master_spans(timeline, Span { first: 1, last: 5 }) == spans([(8, 9), (0, 2)])
  expect master_spans(timeline, Span { first: 6, last: 6 }) == spans([(3, 3)])
}

test "the longest cut leads back to the master" {
  whole = Span { first: 0, last: 999_999 }
  expect master_spans(Cut { name: "all", segments: [whole] }.timeline(), whole) == [whole]
}

test "an empty, backward or overlong cut is refused" {
  segments =
    each("[]", `[{"first":2,"last":1}]`, `[{"first":0,"last":999999},{"first":0,"last":0}]`)
  expect json.decode_strict<Segments>(segments) fails json.Error { .. }
}
