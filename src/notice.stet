// Steps through a version's frames, and says whether one notice can be read for long enough.
import json { Json }
import ./cut { are_master_spans, master_spans }
import ./reading { TextSize, is_long_enough }
import ./span { Span, is_run, longest_run, runs }
import ./version { Fault, Version, has_fault, is_readable }

pub data NoticeReport {
  notice: Text,
  claims: List<Text>,  // The claims in this version that call for the notice.
  required_frames: Int,
  longest_readable: Span?,
  extra_frames: Int,  // How much longer `longest_readable` has to be. It's 0 if the notice passes.
  failures: List<Failure>,  // In order of their first frames. It's empty if the notice passes.
}

// A range of the cut's frames that share a fault, and where to find those frames in the master.
pub data Failure { fault: Fault, frames: Span, master_frames: List<Span> }

pub NoticeReport is Json { writes_null = true }

pub fn NoticeReport.passes(self) -> Bool { @extra_frames == 0 }
pub fn NoticeReport.readable_frames(self) -> Int { @longest_readable?.size() else 0 }

spec fn is_readable_throughout(version: Version, notice: Size, span: Span) -> Bool {
  span.last < version.timeline.size
    and every position in span.first..=span.last { is_readable(version, notice, position) }
}

spec fn is_enough_time(version: Version, notice: Size, frames: Int) -> Bool {
  version.layers[notice].text is some(text)
    and is_long_enough(
      version.reading_time,
      TextSize.measure(text.content),
      version.frame_rate,
      frames,
    )
}

// Whether one unbroken stretch of readable frames lasts for the notice's whole reading time.
pub spec fn can_be_read(version: Version, notice: Size) -> Bool {
  any span: Span {
    is_readable_throughout(version, notice, span) and is_enough_time(version, notice, span.size())
  }
}

// Whether the fault holds on all of the failure's frames and on neither of those beside them, and
// the master's frames are the ones behind them.
spec fn is_true_failure(version: Version, notice: Size, failure: Failure) -> Bool {
  Span { first, last } = failure.frames
  are_master_spans(failure.master_frames, version.timeline, failure.frames)
    and (every position in first..=last { has_fault(version, notice, position, failure.fault) })
    and (first == 0 or not has_fault(version, notice, first - 1, failure.fault))
    and (last + 1 == version.timeline.size
      or not has_fault(version, notice, last + 1, failure.fault))
}

spec fn mentions(failures: [Failure], position: Int, fault: Fault) -> Bool {
  any failure in failures { failure.fault == fault and failure.frames.has(position) }
}

// Whether the list has every fault of every frame, once, and nothing else.
spec fn are_all_failures(version: Version, notice: Size, failures: [Failure]) -> Bool {
  (every failure in failures { is_true_failure(version, notice, failure) })
    and failures.all_distinct(failure => (failure.fault, failure.frames.first))
    and every fault: Fault {
      every position in 0..version.timeline.size {
        if has_fault(version, notice, position, fault) { mentions(failures, position, fault) }
      }
    }
}

spec fn are_in_order(failures: [Failure]) -> Bool {
  every at in 1..failures.size { failures[at - 1].frames.first <= failures[at].frames.first }
}

// The notice has to be a layer that has text.
pub fn check_notice(version: Version, notice: Size, take claims: List<Text>) -> NoticeReport {
  require notice < version.layers.size
  claim result.notice == version.layers[notice].name
  claim result.passes() == can_be_read(version, notice)
  claim if result.passes() {
    any frame in version.timeline { version.layers[notice].shows_in(version.picture, frame) }
  }

  claim if result.longest_readable is some(span) { is_readable_throughout(version, notice, span) }
  claim every span: Span {
    if is_readable_throughout(version, notice, span) { span.size() <= result.readable_frames() }
  }

  claim is_enough_time(version, notice, result.required_frames)
  claim not is_enough_time(version, notice, result.required_frames - 1)

  // The extra frames are enough, and one fewer is not.
  claim is_enough_time(version, notice, result.readable_frames() + result.extra_frames)
  claim result.passes()
    or not is_enough_time(version, notice, result.readable_frames() + result.extra_frames - 1)

  claim if result.passes() {
    result.failures.is_empty()
  } else {
    are_all_failures(version, notice, result.failures) and are_in_order(result.failures)
  }

  required = required_frames(version, notice)
  readable = List.filled_by(version.timeline.size, at => version.faults(notice, at).is_empty())
  prove every span: Span {
    is_run(readable, span) == is_readable_throughout(version, notice, span)
  }

  longest = longest_run(readable)
  extra_frames = max(required - (longest?.size() else 0), 0)

  NoticeReport {
    notice: version.layers[notice].name,
    claims,
    required_frames: required,
    longest_readable: longest,
    extra_frames,
    failures: if extra_frames == 0 { [] } else { find_failures(version, notice) },
  }
}

fn required_frames(version: Version, notice: Size) -> Int {
  claim result >= 1
  claim every frames: Int {
    is_enough_time(version, notice, frames) == (frames >= result)
  }

  text = version.layers[notice].text else panic("a notice has text")
  version.reading_time.required_frames(TextSize.measure(text.content), version.frame_rate)
}

fn find_failures(version: Version, notice: Size) -> List<Failure> {
  require notice < version.layers.size
  claim are_all_failures(version, notice, result)
  claim are_in_order(result)

  flags_by_fault = flag_faults(version, notice)
  var failures = List<Failure>()
  for fault, flags in flags_by_fault {
    invariant every failure in failures { is_true_failure(version, notice, failure) }
    invariant every failure in failures { not _rest.has(failure.fault) }
    invariant failures.all_distinct(failure => (failure.fault, failure.frames.first))
    invariant every done: Fault {
      every position in 0..version.timeline.size {
        if has_fault(version, notice, position, done) and not _rest.has(done) {
          mentions(failures, position, done)
        }
      }
    }

    failures.append(failures_with(version, notice, fault, flags))
  }

  failures.sort_by(failure => failure.frames.first)
  failures
}

// For each fault that a notice ever has, a flag for each frame of the cut.
type FaultFlags = Map<Fault, List<Bool>>

spec fn is_flagged(flags_by_fault: FaultFlags, position: Int, fault: Fault) -> Bool {
  flags_by_fault.get(fault) is some(flags) and 0 <= position < flags.size and flags[position]
}

spec fn have_length(flags_by_fault: FaultFlags, length: Int) -> Bool {
  every fault: Fault {
    if flags_by_fault.get(fault) is some(flags) { flags.size == length }
  }
}

fn flag_faults(version: Version, notice: Size) -> FaultFlags {
  require notice < version.layers.size
  claim have_length(result, version.timeline.size)
  claim every fault: Fault {
    every at in 0..version.timeline.size {
      is_flagged(result, at, fault) == has_fault(version, notice, at, fault)
    }
  }

  length = version.timeline.size
  var flags_by_fault = Map<Fault, List<Bool>>()
  for position in 0..length {
    invariant have_length(flags_by_fault, length)
    invariant every fault: Fault {
      every at in 0..length {
        is_flagged(flags_by_fault, at, fault)
          == (at < position and has_fault(version, notice, at, fault))
      }
    }

    set_flags(edit flags_by_fault, version.faults(notice, position), position, length)
  }

  flags_by_fault
}

fn set_flags(edit flags_by_fault: FaultFlags, faults: [Fault], position: Size, length: Size) {
  proved require position < length and have_length(flags_by_fault, length)
  claim have_length(flags_by_fault, length)
  claim every fault: Fault {
    every at in 0..length {
      is_flagged(flags_by_fault, at, fault)
        == (is_flagged(old flags_by_fault, at, fault) or (at == position and faults.has(fault)))
    }
  }

  for done, fault in faults {
    invariant have_length(flags_by_fault, length)
    invariant every other: Fault {
      every at in 0..length {
        is_flagged(flags_by_fault, at, other)
          == (is_flagged(old flags_by_fault, at, other)
            or (at == position and faults[..done].has(other)))
      }
    }

    edit flags = flags_by_fault.get_or_insert_by(fault, () => List.filled(length, false))
    flags[position] = true
  }
}

fn failures_with(version: Version, notice: Size, fault: Fault, flags: [Bool]) -> List<Failure> {
  proved require notice < version.layers.size and flags.size == version.timeline.size
  proved require every at in 0..flags.size { flags[at] == has_fault(version, notice, at, fault) }
  claim every failure in result {
    failure.fault == fault and is_true_failure(version, notice, failure)
  }

  claim result.all_distinct(failure => failure.frames.first)
  claim every at in 0..flags.size {
    if flags[at] { mentions(result, at, fault) }
  }

  runs(flags)
    .map(frames => Failure { fault, frames, master_frames: master_spans(version.timeline, frames) })
}
