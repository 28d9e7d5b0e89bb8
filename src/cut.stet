// An edit of the master: some of its ranges of frames, played one after another.
import json { Json }
import ./span { Span }
import ./units { Frame, max_frames }

// Segments may come in any order, and may repeat frames.
pub data Cut { name: Text, segments: Segments }

pub type Segments = List<Span>
  where 1 <= frame_count(it) <= max_frames, "must have 1 to 1,000,000 frames in all"

pub Cut is Json

fn frame_count(segments: [Span]) -> Int { segments.sum(segment => segment.size()) }

// For each frame of a cut, the frame of the master that it shows.
pub type Timeline = List<Frame> where it.size <= max_frames

pub fn Cut.timeline(self) -> Timeline {
  var frames = List<Frame>()
  for segment in @segments {
    for frame in segment.first..=segment.last { frames.push(frame) }
  }

  frames
}

// Returns the master's frames behind a span of the cut, as one span for each stretch between
// splices.
pub fn master_spans(timeline: [Frame], span: Span) -> List<Span> {
  var spans = List<Span>(), start = span.first
  for at in span.first..=span.last {
    if at < span.last and timeline[at + 1] == timeline[at] + 1 { continue }
    spans.push(Span { first: timeline[start], last: timeline[at] })
    start = at + 1
  }

  spans
}
