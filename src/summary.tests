import unicode
import ./cut { Cut }
import ./helpers { layer_in }
import ./samples { broadband, end_card }
import ./smallprint { VersionReport, check_campaign }

test "every other kind of failure has its words" {
  var campaign = broadband()
  campaign.links[0].claim_layer = none
  layer_in(edit campaign, "terms").first = 1
  layer_in(edit campaign, "terms").keyframes.opacity[0].value = 1
  campaign.channels[0].limits.min_text_height = 4
  campaign.channels[0].limits.margins.left = 30
  expect summarize(check_campaign(campaign)).lines()[..7] == [
    "FAIL tv / wide / 15s",
    "  terms (always required): takes 88 frames, never readable, needs 88 more",
    "    frame 0: not shown",
    "    frames 1-274: too small",
    "    frames 1-109: too faint",
    "    frames 1-274: in the channel's margin",
    "    frames 101-110: moving too fast",
  ]
}

test "a name can't add a line to the report" {
  var campaign = broadband()
  campaign.channels[0].name = "tv\nPASS"
  expect summarize(check_campaign(campaign)).starts_with("PASS tv\u{fffd}PASS / wide / 15s\n")
}

test "a range that crosses a splice gives all of its master frames" {
  failure = Failure {
    fault: :faint,
    frames: Span { first: 0, last: 4 },
    master_frames: [Span { first: 0, last: 3 }, Span { first: 9, last: 9 }],
  }

  expect describe_failure(failure) == "frames 0-4 (master 0-3, 9): too faint"
}

test "a thousand frames or versions are written with digits alone" {
  var slow = end_card(), many = end_card()
  slow.channels[1].reading_time.min_seconds = 50
  expect summarize(check_campaign(slow)).lines()[5]
    == "  terms (for offer): takes 1250 frames, readable for 125 (250-374), needs 1125 more"

  opening = Span { first: 0, last: 0 }
  many.cuts = List.filled_by(500, at => Cut { name: "{at}", segments: [opening] })
  expect summarize(check_campaign(many)).lines().last() == "1000 of 1000 versions passed"
}

fn ends_of(span: Span) -> List<Int> {
  if span.first == span.last { [span.first] } else { [span.first, span.last] }
}

test "each number in the report reads back from one run of digits" (
  required: Size,
  extra: u32,
  longest: Span,
  frames: Span,
) {
  notice = NoticeReport {
    notice: "terms",
    claims: [],
    required_frames: required,
    longest_readable: longest,
    extra_frames: Int(extra) + 1,
    failures: [Failure { fault: :faint, frames, master_frames: [longest, frames] }],
  }

  version = VersionReport { ..check_campaign(end_card()).versions[0], notices: [notice] }
  plain = summarize(Report { passes: false, versions: [version] })
  expect unicode.split_where(plain, char => not char.is_digit()).filter_map(run => run.to_int())
    == [required, longest.size()]
      + ends_of(longest)
      + [Int(extra) + 1]
      + [frames, longest, frames].flat_map(ends_of)
      + [0, 1]
}
