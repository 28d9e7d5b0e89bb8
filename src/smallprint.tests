import ./campaign { Crop }
import ./helpers { depth_of, layer_in }
import ./layer { Lettering }
import ./mistake { Mistake }
import ./samples { broadband, early_terms }
import ./summary { summarize }
import ./units { FrameRate }

fn summary(version: VersionReport) -> Text {
  extra = version.notices.map(notice => notice.extra_frames)
  "{version.channel} {version.crop} {version.cut}: {version.passes} {extra}"
}

// On tv, the terms need 88 frames. They rest from frame 111, and the router covers them from 210.
test "each channel's cuts are checked in each of its crops, by its own rules" {
  report = check_campaign(broadband())
  expect not report.passes
  expect report.versions.map(summary) == [
    "tv wide 15s: true [0]",
    "tv wide 6s: false [43]",
    "tv wide teaser: false [88]",
    "tv wide end card: true []",
    "social square 15s: true [0]",
    "social tall 15s: false [75]",
  ]
}

test "versions follow the campaign's own list of crops, and a repeated name adds none" {
  var campaign = early_terms()
  campaign.crops.push(Crop { name: "wide", x: 0, y: 0, width: 1920, height: 1080 })
  campaign.channels[0].crops = ["wide", "square", "wide"]
  campaign.channels[1].crops = ["wide"]
  expect summarize(check_campaign(campaign)).lines().filter(line => not line.starts_with(" ")) == [
    "PASS tv / square / full",
    "PASS tv / wide / full",
    "PASS web / wide / full",
    "3 of 3 versions passed",
  ]
}

test "adding the extra frames mends a version, and adding one fewer doesn't" {
  added = each(42, 43)
  var campaign = broadband()
  campaign.cuts[1].segments[1].first -= added
  expect check_campaign(campaign).versions[1].passes == (added == 43)
}

test "a campaign passes when all of its versions do" {
  var campaign = broadband()
  campaign.cuts.truncate(1)
  campaign.crops[2] = Crop { ..campaign.crops[2], x: 528, width: 864 }
  expect check_campaign(campaign).passes
}

test "a campaign with a mistake gets no verdict" {
  var campaign = broadband()
  campaign.links[0].claim_layer = "ofer"
  expect check_campaign(campaign) fails Mistake.unknown(:layer, "ofer")
}

// A designer might expect each of these to fail or be mentioned, but none is checked.
type Oversight = narrow_box | text_behind | unlinked_notice | layer_never_shown

test "a box's width, text behind a notice, and layers that no link names go unremarked" {
  var campaign = early_terms()
  terms = layer_in(campaign, "terms")
  match each(Oversight.all) {
    :narrow_box => layer_in(edit campaign, "terms").width = 1
    :text_behind => {
      text = Lettering { content: "Half price", height: 90 }
      campaign.master.layers.insert(depth_of(campaign, "terms"), Layer {
        ..terms,
        name: "price",
        text,
      })
    }
    :unlinked_notice =>
      campaign.master.layers.push(Layer { ..terms, name: "rate", y: 700, last: 1 })
    :layer_never_shown =>
      campaign.master.layers.push(Layer { ..terms, name: "router", text: none, first: 1800 })
  }

  expect check_campaign(campaign) == check_campaign(early_terms())
}

// On tv, the terms take 3.5 seconds.
fn frames_for_terms(rate: FrameRate) -> Int {
  var campaign = broadband()
  campaign.master.frame_rate = rate
  check_campaign(campaign).versions[0].notices[0].required_frames
}

test frames_for_terms {
  0.001  => 1
  23.976 => 84
  59.94  => 210
  60     => 210
  120    => 420
  1000   => 3500
}
