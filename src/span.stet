// Ranges of consecutive frames, and how to find them.
import json { Json }
import ./units { Frame, max_frames }

// Both ends are included.
pub data Span { first: Frame, last: Frame } where first <= last, "last is before first"

pub Span is Json

// The frames that the spans hold, one span after another.
pub spec fn frames_of(spans: [Span]) -> List<Int> {
  claim result.size == spans.sum(span => span.last + 1 - span.first)
  claim every frame in result { 0 <= frame < max_frames }
  claim result == spans.flat_map(span => range_list(span.first, span.last + 1))

  final = spans.last() else return []
  frames_of(spans[..spans.size - 1]) + range_list(final.first, final.last + 1)
}

pub fn Span.size(self) -> Int {
  claim result == frames_of([self]).size

  @last - @first + 1
}

pub fn Span.has(self, frame: Int) -> Bool {
  claim result == any held in @first..=@last { held == frame }

  @first <= frame <= @last
}

pub spec fn is_run(flags: [Bool], span: Span) -> Bool {
  span.last < flags.size and every frame in span.first..=span.last { flags[frame] }
}

// Whether the span is a run of set flags that can't be made any longer.
spec fn is_whole_run(flags: [Bool], span: Span) -> Bool {
  is_run(flags, span)
    and (span.first == 0 or not flags[span.first - 1])
    and (span.last == flags.size - 1 or not flags[span.last + 1])
}

// Returns each run of frames whose flags are set, in order.
fn runs(flags: [Bool]) -> List<Span> {
  require flags.size <= max_frames
  claim every span in result { is_whole_run(flags, span) }
  claim every frame in 0..flags.size { flags[frame] == result.any(span => span.has(frame)) }
  claim every at, span in result {
    every before in 0..at { result[before].last < span.first }
  }

  var found = List<Span>(), first = 0
  for frame, is_set in flags {
    invariant 0 <= first <= frame and every open in first..frame { flags[open] }
    invariant if first < frame { frame < flags.size and flags[frame] }
    invariant every done in 0..first {
      if flags[done] { found.any(span => span.has(done)) }
    }

    if is_set and frame + 1 < flags.size and flags[frame + 1] { continue }
    if is_set { found.push(Span { first, last: frame }) }
    first = frame + 1
  }

  found
}

// Returns the earliest of the longest runs, or none if no flag is set.
pub fn longest_run(flags: [Bool]) -> Span? {
  require flags.size <= max_frames
  claim if result is some(longest) { is_run(flags, longest) }
  claim every other: Span {
    if is_run(flags, other) { result is some(longest) and other.size() <= longest.size() }
  }

  claim every other: Span {
    if is_run(flags, other) and result is some(longest) and other.size() == longest.size() {
      longest.first <= other.first
    }
  }

  runs(flags).max_by(span => span.size())
}
