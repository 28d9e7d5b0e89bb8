// An edit of the master: some of its ranges of frames, played one after another.
import json { Json }
import ./span { Span, frames_of }
import ./units { Frame, max_frames }

// Segments may come in any order, and may repeat frames.
pub data Cut { name: Text, segments: Segments }

pub type Segments = List<Span>
  where 1 <= frame_count(it) <= max_frames, "must have 1 to 1,000,000 frames in all"

pub Cut is Json

fn frame_count(segments: [Span]) -> Int { segments.sum(segment => segment.size()) }

// For each frame of a cut, the frame of the master that it shows.
pub type Timeline = List<Frame> where it.size <= max_frames

// The frames of all of the cut's segments, in order.
internal spec fn Cut.played(self) -> Timeline {
  claim result.size == frame_count(@segments)

  frames_of(@segments)
}

internal fn Cut.timeline(self) -> Timeline {
  claim result == @played()

  // No frame that the viewer sees is left out, and no other is put in.
  claim every frame: Frame {
    result.has(frame) == @segments.any(segment => segment.has(frame))
  }

  var frames = List<Frame>()
  for at, segment in @segments {
    invariant frames == frames_of(@segments[..at])

    for frame in segment.first..=segment.last { frames.push(frame) }
  }

  frames
}

// Whether the spans play just what this span of the cut does, and are split only at splices.
pub spec fn are_master_spans(spans: [Span], timeline: [Frame], span: Span) -> Bool {
  span.last < timeline.size
    and frames_of(spans) == timeline[span.first..span.last + 1]
    and every at in 1..spans.size { spans[at].first != spans[at - 1].last + 1 }
}

// Returns the master's frames behind a span of the cut, as one span for each stretch between
// splices.
pub fn master_spans(timeline: [Frame], span: Span) -> List<Span> {
  require span.last < timeline.size
  claim are_master_spans(result, timeline, span)

  var spans = List<Span>(), start = span.first
  for at in span.first..span.last + 1 {
    invariant span.first <= start <= at and (at <= span.last or start == at)
    invariant frames_of(spans) == timeline[span.first..start]
    invariant every open in start..min(at, span.last) + 1 {
      timeline[open] == timeline[start] + open - start
    }

    invariant if spans.last() is some(before) and start <= span.last {
      timeline[start] != before.last + 1
    }

    if at < span.last and timeline[at + 1] == timeline[at] + 1 { continue }
    spans.push(Span { first: timeline[start], last: timeline[at] })
    start = at + 1
  }

  spans
}
