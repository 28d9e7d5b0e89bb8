// Writes a report for a person to read.
import printf
import ./failure { Failure }
import ./fault { Fault }
import ./notice { NoticeReport }
import ./smallprint { Report }
import ./span { Span }

pub fn summarize(report: Report) -> Text {
  var lines = List<Text>()
  for version in report.versions {
    verdict = if version.passes { "PASS" } else { "FAIL" }
    layouts = if version.layouts.is_empty() { "" } else { " (with {version.layouts.join(", ")})" }
    lines.push("{verdict} {version.channel} / {version.crop} / {version.cut}{layouts}")
    if version.notices.is_empty() { lines.push("  no notice is required") }
    for notice in version.notices {
      lines.push("  {describe_notice(notice, version.during_claim)}")
      for failure in notice.failures { lines.push("    {describe_failure(failure)}") }
    }
  }

  passed = report.versions.count(version => version.passes)
  lines.push("{passed} of {describe_count(report.versions.size, "version")} passed")

  // Names come from the input, and a line break in one mustn't pass for another verdict.
  lines.map(line => printf.replace_control_chars(line) + "\n").join("")
}

fn describe_notice(report: NoticeReport, during_claim: Bool) -> Text {
  reason = if report.claims.is_empty() {
    "always required"
  } else if during_claim {
    "during {report.claims.join(", ")}"
  } else {
    "for {report.claims.join(", ")}"
  }

  needed = describe_count(report.required_frames, "frame")
  readable = if report.longest_readable is some(span) {
    "readable for {span.size()} ({describe_span(span)})"
  } else {
    "never readable"
  }

  shortfall = if report.passes() { "" } else { ", needs {report.extra_frames} more" }
  "{report.notice} ({reason}): takes {needed}, {readable}{shortfall}"
}

fn describe_failure(failure: Failure) -> Text {
  noun = if failure.frames.size() == 1 { "frame" } else { "frames" }
  var place = "{noun} {describe_span(failure.frames)}"
  if failure.master_frames != [failure.frames] {
    place += " (master {failure.master_frames.map(describe_span).join(", ")})"
  }

  "{place}: {describe_fault(failure.fault)}"
}

// This avoids Int.with_noun, which puts commas in large numbers.
fn describe_count(count: Int, noun: Str) -> Text {
  if count == 1 { "1 {noun}" } else { "{count} {noun}s" }
}

fn describe_span(span: Span) -> Text {
  if span.size() == 1 { "{span.first}" } else { "{span.first}-{span.last}" }
}

fn describe_fault(fault: Fault) -> Text {
  match fault {
    :absent => "not shown"
    :too_small => "too small"
    :moving => "moving too fast"
    :faint => "too faint"
    :cropped => "cut off by the crop"
    :in_margin => "in the channel's margin"
    :covered(obstruction) => "covered by {obstruction.layer}"
    :claim_covered(obstruction) => "claim covered by {obstruction.layer}"
  }
}
