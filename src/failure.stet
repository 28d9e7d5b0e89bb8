// Gathers a notice's faults into ranges of frames.
import ./cut { are_master_spans, master_spans }
import ./span { Span, runs }
import ./version { Fault, Version, has_fault }

// A range of the cut's frames that share a fault, and where to find those frames in the master.
pub data Failure { fault: Fault, frames: Span, master_frames: List<Span> }

// Whether the fault holds on all of the failure's frames and on neither of those beside them, and
// the master's frames are the ones behind them.
spec fn is_true_failure(version: Version, notice: Size, failure: Failure) -> Bool {
  Span { first, last } = failure.frames
  are_master_spans(failure.master_frames, version.timeline, failure.frames)
    and (every position in first..=last { has_fault(version, notice, position, failure.fault) })
    and (first == 0 or not has_fault(version, notice, first - 1, failure.fault))
    and (last + 1 == version.timeline.size
      or not has_fault(version, notice, last + 1, failure.fault))
}

spec fn mentions(failures: [Failure], position: Int, fault: Fault) -> Bool {
  any failure in failures { failure.fault == fault and failure.frames.has(position) }
}

// Whether the list has every fault of every frame, once, and nothing else.
pub spec fn are_all_failures(version: Version, notice: Size, failures: [Failure]) -> Bool {
  (every failure in failures { is_true_failure(version, notice, failure) })
    and failures.all_distinct(failure => (failure.fault, failure.frames.first))
    and every fault: Fault {
      every position in 0..version.timeline.size {
        if has_fault(version, notice, position, fault) { mentions(failures, position, fault) }
      }
    }
}

pub spec fn are_in_order(failures: [Failure]) -> Bool {
  every at in 1..failures.size { failures[at - 1].frames.first <= failures[at].frames.first }
}

pub fn find_failures(version: Version, notice: Size) -> List<Failure> {
  require notice < version.layers.size
  claim are_all_failures(version, notice, result)
  claim are_in_order(result)

  flags_by_fault = flag_faults(version, notice)
  var failures = List<Failure>()
  for fault, flags in flags_by_fault {
    invariant every failure in failures { is_true_failure(version, notice, failure) }
    invariant every failure in failures { not _rest.has(failure.fault) }
    invariant failures.all_distinct(failure => (failure.fault, failure.frames.first))
    invariant every done: Fault {
      every position in 0..version.timeline.size {
        if has_fault(version, notice, position, done) and not _rest.has(done) {
          mentions(failures, position, done)
        }
      }
    }

    failures.append(failures_with(version, notice, fault, flags))
  }

  failures.sort_by(failure => failure.frames.first)
  failures
}

// For each fault that a notice ever has, a flag for each frame of the cut.
type FaultFlags = Map<Fault, List<Bool>>

spec fn is_flagged(flags_by_fault: FaultFlags, position: Int, fault: Fault) -> Bool {
  flags_by_fault.get(fault) is some(flags) and 0 <= position < flags.size and flags[position]
}

spec fn have_length(flags_by_fault: FaultFlags, length: Int) -> Bool {
  every fault: Fault {
    if flags_by_fault.get(fault) is some(flags) { flags.size == length }
  }
}

fn flag_faults(version: Version, notice: Size) -> FaultFlags {
  require notice < version.layers.size
  claim have_length(result, version.timeline.size)
  claim every fault: Fault {
    every at in 0..version.timeline.size {
      is_flagged(result, at, fault) == has_fault(version, notice, at, fault)
    }
  }

  length = version.timeline.size
  var flags_by_fault = Map<Fault, List<Bool>>()
  for position in 0..length {
    invariant have_length(flags_by_fault, length)
    invariant every fault: Fault {
      every at in 0..length {
        is_flagged(flags_by_fault, at, fault)
          == (at < position and has_fault(version, notice, at, fault))
      }
    }

    set_flags(edit flags_by_fault, version.faults(notice, position), position, length)
  }

  flags_by_fault
}

fn set_flags(edit flags_by_fault: FaultFlags, faults: [Fault], position: Size, length: Size) {
  proved require position < length and have_length(flags_by_fault, length)
  claim have_length(flags_by_fault, length)
  claim every fault: Fault {
    every at in 0..length {
      is_flagged(flags_by_fault, at, fault)
        == (is_flagged(old flags_by_fault, at, fault) or (at == position and faults.has(fault)))
    }
  }

  for done, fault in faults {
    invariant have_length(flags_by_fault, length)
    invariant every other: Fault {
      every at in 0..length {
        is_flagged(flags_by_fault, at, other)
          == (is_flagged(old flags_by_fault, at, other)
            or (at == position and faults[..done].has(other)))
      }
    }

    edit flags = flags_by_fault.get_or_insert_by(fault, () => List.filled(length, false))
    flags[position] = true
  }
}

fn failures_with(version: Version, notice: Size, fault: Fault, flags: [Bool]) -> List<Failure> {
  proved require notice < version.layers.size and flags.size == version.timeline.size
  proved require every at in 0..flags.size { flags[at] == has_fault(version, notice, at, fault) }
  claim every failure in result {
    failure.fault == fault and is_true_failure(version, notice, failure)
  }

  claim result.all_distinct(failure => failure.frames.first)
  claim every at in 0..flags.size {
    if flags[at] { mentions(result, at, fault) }
  }

  runs(flags)
    .map(frames => Failure { fault, frames, master_frames: master_spans(version.timeline, frames) })
}
