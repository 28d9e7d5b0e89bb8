// Steps through a version's frames, and says whether one notice can be read for long enough.
import json { Json }
import ./cut { master_spans }
import ./reading { TextSize }
import ./span { Span, longest_run, runs }
import ./version { Fault, Version }

pub data NoticeReport {
  notice: Text,
  claims: List<Text>,  // The claims in this version that call for the notice.
  required_frames: Int,
  longest_readable: Span?,
  extra_frames: Int,  // How much longer `longest_readable` has to be. It's 0 if the notice passes.
  failures: List<Failure>,  // In order of their first frames. It's empty if the notice passes.
}

// A range of the cut's frames that share a fault, and where to find those frames in the master.
pub data Failure { fault: Fault, frames: Span, master_frames: List<Span> }

pub NoticeReport is Json { writes_null = true }

pub fn NoticeReport.passes(self) -> Bool { @extra_frames == 0 }

// The notice has to be a layer that has text.
pub fn check_notice(version: Version, notice: Size, take claims: List<Text>) -> NoticeReport {
  required = required_frames(version, notice)
  readable = List.filled_by(version.timeline.size, at => version.faults(notice, at).is_empty())
  longest = longest_run(readable)
  extra_frames = max(required - (longest?.size() else 0), 0)

  NoticeReport {
    notice: version.layers[notice].name,
    claims,
    required_frames: required,
    longest_readable: longest,
    extra_frames,
    failures: if extra_frames == 0 { [] } else { find_failures(version, notice) },
  }
}

fn required_frames(version: Version, notice: Size) -> Int {
  text = version.layers[notice].text else panic("a notice has text")
  version.reading_time.required_frames(TextSize.measure(text.content), version.frame_rate)
}

fn find_failures(version: Version, notice: Size) -> List<Failure> {
  length = version.timeline.size
  var flags_by_fault = Map<Fault, List<Bool>>()
  for position in 0..length {
    for fault in version.faults(notice, position) {
      edit flags = flags_by_fault.get_or_insert_by(fault, () => List.filled(length, false))
      flags[position] = true
    }
  }

  var failures = List<Failure>()
  for fault, flags in flags_by_fault {
    for frames in runs(flags) {
      failures.push(Failure {
        fault,
        frames,
        master_frames: master_spans(version.timeline, frames),
      })
    }
  }

  failures.sort_by(failure => failure.frames.first)
  failures
}
