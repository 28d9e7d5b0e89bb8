// Steps through a version's frames, and says whether one notice can be read for long enough.
import json { Json }
import ./entry { Entry, is_judged }
import ./failure { Failure, are_all_failures, are_in_order, find_failures }
import ./fault { entry_faults, is_readable }
import ./reading { TextSize, is_long_enough }
import ./span { Span, is_run, longest_run }
import ./version { Version }

pub data NoticeReport {
  notice: Text,
  claims: List<Text>,  // The claims in this version that call for this entry.
  required_frames: Int,
  longest_readable: Span?,
  extra_frames: Int,  // How much longer `longest_readable` has to be. It's 0 if the notice passes.
  failures: List<Failure>,  // In order of their first frames. It's empty if the notice passes.
}

pub NoticeReport is Json { writes_null = true }

pub fn NoticeReport.passes(self) -> Bool { @extra_frames == 0 }

pub fn NoticeReport.readable_frames(self) -> Int {
  claim result == if @longest_readable is some(span) { span.last + 1 - span.first } else { 0 }

  @longest_readable?.size() else 0
}

spec fn is_readable_throughout(version: Version, entry: Entry, span: Span) -> Bool {
  opaque
  span.last < version.timeline.size and every position in span.first..=span.last {
    is_judged(version, entry, position) and is_readable(version, entry, position)
  }
}

spec fn is_enough_time(version: Version, notice: Size, frames: Int) -> Bool {
  version.layers[notice].text is some(text)
    and is_long_enough(
      version.reading_time,
      TextSize.measure(text.content),
      version.frame_rate,
      frames,
    )
}

// Whether one unbroken stretch of readable frames lasts for the notice's whole reading time.
pub spec fn can_be_read(version: Version, entry: Entry) -> Bool {
  opaque
  any span: Span {
    is_readable_throughout(version, entry, span)
      and is_enough_time(version, entry.notice, span.size())
  }
}

spec fn gives_longest_stretch(report: NoticeReport, version: Version, entry: Entry) -> Bool {
  if report.longest_readable is some(longest)
      and not is_readable_throughout(version, entry, longest) {
    return false
  }

  every span: Span {
    if is_readable_throughout(version, entry, span) {
      report.longest_readable is some(best)
        and span.size() <= report.readable_frames()
        and (span.size() < report.readable_frames() or best.first <= span.first)
    }
  }
}

// Whether this many frames are enough, and one fewer is not.
spec fn is_just_enough(version: Version, notice: Size, frames: Int) -> Bool {
  is_enough_time(version, notice, frames) and not is_enough_time(version, notice, frames - 1)
}

// Whether all that the report says about this notice is right. Its `claims` depend on the links.
internal spec fn NoticeReport.describes(self, version: Version, entry: Entry) -> Bool {
  opaque
  @notice == version.layers[entry.notice].name
    and is_just_enough(version, entry.notice, @required_frames)
    and gives_longest_stretch(self, version, entry)
    and is_enough_time(version, entry.notice, @readable_frames() + @extra_frames)
    and @passes() == can_be_read(version, entry)
    and if @passes() {
      @extra_frames == 0 and @failures.is_empty()
    } else {
      is_just_enough(version, entry.notice, @readable_frames() + @extra_frames)
        and are_all_failures(version, entry, @failures)
        and are_in_order(@failures)
    }
}

// The notice has to be a layer that has text. The report names the entry's claim, if it has one.
pub fn check_notice(version: Version, entry: Entry) -> NoticeReport {
  require entry.fits(version)
  claim result.describes(version, entry)
  claim if entry.during is some(claim_layer) {
    result.claims == [version.layers[claim_layer].name]
  } else {
    result.claims.is_empty()
  }

  claim result.passes() == can_be_read(version, entry)
  claim if result.passes() {
    any frame in version.timeline {
      version.layers[entry.notice].shows_in(version.picture, frame)
    }
  }

  required = required_frames(version, entry.notice)
  readable = List.filled_by(
    version.timeline.size,
    at => entry.judges(version, at) and entry_faults(version, entry, at).is_empty(),
  )
  prove every span: Span {
    is_run(readable, span) == is_readable_throughout(version, entry, span)
  }

  longest = longest_run(readable)
  prove if longest is some(span) {
    is_readable(version, entry, span.first)
      and version.layers[entry.notice].shows_in(version.picture, version.timeline[span.first])
  }

  extra_frames = max(required - (longest?.size() else 0), 0)
  prove if extra_frames == 0 {
    longest is some(span)
      and is_readable_throughout(version, entry, span)
      and is_enough_time(version, entry.notice, span.size())
  }

  prove (extra_frames == 0) == can_be_read(version, entry)

  NoticeReport {
    notice: version.layers[entry.notice].name,
    claims: if entry.during is some(claim_layer) { [version.layers[claim_layer].name] } else { [] },
    required_frames: required,
    longest_readable: longest,
    extra_frames,
    failures: if extra_frames == 0 { [] } else { find_failures(version, entry) },
  }
}

fn required_frames(version: Version, notice: Size) -> Int {
  claim result >= 1
  claim every frames: Int {
    is_enough_time(version, notice, frames) == (frames >= result)
  }

  text = version.layers[notice].text else panic("a notice has text")
  version.reading_time.required_frames(TextSize.measure(text.content), version.frame_rate)
}

// A notice that can be read is in the picture on some frame that's judged.
internal proof fn read_notice_is_seen(version: Version, entry: Entry) {
  claim if entry.fits(version) and can_be_read(version, entry) {
    any position, frame in version.timeline {
      is_judged(version, entry, position)
        and version.layers[entry.notice].shows_in(version.picture, frame)
    }
  }

  prove every span: Span {
    if entry.fits(version) and is_readable_throughout(version, entry, span) {
      is_judged(version, entry, span.first)
        and is_readable(version, entry, span.first)
        and version.layers[entry.notice].shows_in(version.picture, version.timeline[span.first])
    }
  }
}
