import ./campaign { Mistake }
import ./samples { broadband }
import ./units { FrameRate }

fn summary(version: VersionReport) -> Text {
  extra = version.notices.map(notice => notice.extra_frames)
  "{version.channel} {version.crop} {version.cut}: {version.passes} {extra}"
}

// On tv, the terms need 88 frames. They rest from frame 111, and the router covers them from 210.
test "each channel's cuts are checked in each of its crops, by its own rules" {
  report = check_campaign(broadband())
  expect not report.passes
  expect report.versions.map(summary) == [
    "tv wide 15s: true [0]",
    "tv wide 6s: false [43]",
    "tv wide teaser: false [88]",
    "tv wide end card: true []",
    "social square 15s: true [0]",
    "social tall 15s: false [75]",
  ]
}

test "adding the extra frames mends a version, and adding one fewer doesn't" {
  added = each(42, 43)
  var campaign = broadband()
  campaign.cuts[1].segments[1].first -= added
  expect check_campaign(campaign).versions[1].passes == (added == 43)
}

test "a campaign passes when all of its versions do" {
  var campaign = broadband()
  campaign.cuts.truncate(1)
  campaign.crops[2] = Crop { ..campaign.crops[2], x: 528, width: 864 }
  expect check_campaign(campaign).passes
}

test "a campaign with a mistake gets no verdict" {
  var campaign = broadband()
  campaign.links[0].claim_layer = "ofer"
  expect check_campaign(campaign) fails Mistake.unknown(:layer, "ofer")
}

// On tv, the terms take 3.5 seconds.
fn frames_for_terms(rate: FrameRate) -> Int {
  var campaign = broadband()
  campaign.master.frame_rate = rate
  check_campaign(campaign).versions[0].notices[0].required_frames
}

test frames_for_terms {
  0.001  => 1
  23.976 => 84
  59.94  => 210
  60     => 210
  120    => 420
  1000   => 3500
}
