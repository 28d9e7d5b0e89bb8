// Gathers a notice's faults into ranges of frames.
import ./cut { are_master_spans, master_spans }
import ./entry { Entry, is_judged }
import ./fault { Fault, entry_faults, has_fault }
import ./span { Span }
import ./units { Frame }
import ./version { Version }

// A range of the cut's frames that share a fault, and where to find those frames in the master.
pub data Failure { fault: Fault, frames: Span, master_frames: List<Span> }

// A frame that's skipped has no faults.
spec fn counts_against(version: Version, entry: Entry, position: Size, fault: Fault) -> Bool {
  is_judged(version, entry, position) and has_fault(version, entry, position, fault)
}

// Whether the fault holds on all of the failure's frames and on neither of those beside them, and
// the master's frames are the ones behind them.
spec fn is_true_failure(version: Version, entry: Entry, failure: Failure) -> Bool {
  Span { first, last } = failure.frames
  are_master_spans(failure.master_frames, version.timeline, failure.frames)
    and (every position in first..=last { counts_against(version, entry, position, failure.fault) })
    and (first == 0 or not counts_against(version, entry, first - 1, failure.fault))
    and (last + 1 == version.timeline.size
      or not counts_against(version, entry, last + 1, failure.fault))
}

spec fn mentions(failures: [Failure], position: Int, fault: Fault) -> Bool {
  any failure in failures { failure.fault == fault and failure.frames.has(position) }
}

// Whether the list has every fault of every frame that's judged, once, and nothing else.
pub spec fn are_all_failures(version: Version, entry: Entry, failures: [Failure]) -> Bool {
  (every failure in failures { is_true_failure(version, entry, failure) })
    and failures.all_distinct(failure => (failure.fault, failure.frames.first))
    and every fault: Fault {
      every position in 0..version.timeline.size {
        if counts_against(version, entry, position, fault) { mentions(failures, position, fault) }
      }
    }
}

pub spec fn are_in_order(failures: [Failure]) -> Bool {
  every at in 1..failures.size { failures[at - 1].frames.first <= failures[at].frames.first }
}

pub fn find_failures(version: Version, entry: Entry) -> List<Failure> {
  require entry.fits(version)
  claim are_all_failures(version, entry, result)
  claim are_in_order(result)

  spans_by_fault = gather_faults(version, entry)
  var failures = List<Failure>()
  for fault, spans in spans_by_fault {
    invariant every failure in failures { is_true_failure(version, entry, failure) }
    invariant every failure in failures { not _rest.has(failure.fault) }
    invariant failures.all_distinct(failure => (failure.fault, failure.frames.first))
    invariant every done: Fault {
      every position in 0..version.timeline.size {
        if counts_against(version, entry, position, done) and not _rest.has(done) {
          mentions(failures, position, done)
        }
      }
    }

    failures.append(failures_with(version, entry, fault, spans))
  }

  failures.sort_by(failure => failure.frames.first)
  failures
}

// For each fault that a notice ever has, the ranges of the cut's frames that have it.
type FaultSpans = Map<Fault, List<Span>>

spec fn include(spans: [Span], position: Int) -> Bool {
  any span in spans { span.first <= position <= span.last }
}

// Whether the spans are in order, with gaps between them, and all come before `end`.
spec fn are_apart(spans: [Span], end: Int) -> Bool {
  every at, span in spans {
    span.last < end and every before in 0..at { spans[before].last + 1 < span.first }
  }
}

spec fn is_recorded(spans_by_fault: FaultSpans, position: Int, fault: Fault) -> Bool {
  spans_by_fault.get(fault) is some(spans) and include(spans, position)
}

spec fn are_all_apart(spans_by_fault: FaultSpans, end: Int) -> Bool {
  every fault: Fault {
    if spans_by_fault.get(fault) is some(spans) { are_apart(spans, end) }
  }
}

fn gather_faults(version: Version, entry: Entry) -> FaultSpans {
  require entry.fits(version)
  claim are_all_apart(result, version.timeline.size)
  claim every fault: Fault {
    every at in 0..version.timeline.size {
      is_recorded(result, at, fault) == counts_against(version, entry, at, fault)
    }
  }

  var spans_by_fault = Map<Fault, List<Span>>()
  for position in 0..version.timeline.size {
    // The ranges hold just the faults of the frames so far.
    invariant every fault: Fault {
      every at in 0..version.timeline.size {
        is_recorded(spans_by_fault, at, fault)
          == (at < position and counts_against(version, entry, at, fault))
      }
    }

    if not entry.judges(version, position) { continue }
    faults = entry_faults(version, entry, position)
    record_faults(edit spans_by_fault, faults, position)
  }

  spans_by_fault
}

fn record_faults(edit spans_by_fault: FaultSpans, faults: [Fault], position: Frame) {
  proved require are_all_apart(spans_by_fault, position)
  claim are_all_apart(spans_by_fault, position + 1)
  claim every fault: Fault {
    every at: Int {
      is_recorded(spans_by_fault, at, fault)
        == (is_recorded(old spans_by_fault, at, fault) or (at == position and faults.has(fault)))
    }
  }

  for fault in faults {
    edit spans = spans_by_fault.get_or_insert(fault, [])
    add_frame(edit spans, position)
  }
}

fn add_frame(edit spans: List<Span>, position: Frame) {
  proved require are_apart(spans, position + 1)
  claim are_apart(spans, position + 1)
  claim every at: Int {
    include(spans, at) == (include(old spans, at) or at == position)
  }

  if spans.last() is some(latest) and latest.last + 1 >= position {
    spans[spans.size - 1] = Span { first: latest.first, last: position }
  } else {
    spans.push(Span { first: position, last: position })
  }
}

fn failures_with(version: Version, entry: Entry, fault: Fault, spans: [Span]) -> List<Failure> {
  proved require entry.fits(version) and are_apart(spans, version.timeline.size)
  proved require every at in 0..version.timeline.size {
    include(spans, at) == counts_against(version, entry, at, fault)
  }

  claim every failure in result {
    failure.fault == fault and is_true_failure(version, entry, failure)
  }

  claim result.all_distinct(failure => failure.frames.first)
  claim every at in 0..version.timeline.size {
    if include(spans, at) { mentions(result, at, fault) }
  }

  spans.map(frames => Failure {
    fault,
    frames,
    master_frames: master_spans(version.timeline, frames),
  })
}
