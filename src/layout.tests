import ./campaign { Campaign }
import ./helpers { lines_for }
import ./samples { layouts_example, with_extra }
import ./smallprint { check_campaign }

// Returns the report's lines for one of social's cuts, once it's seen that tv's haven't changed.
fn social(campaign: Campaign, cut: Str) -> List<Text> {
  expect check_campaign(campaign).versions[..2] == check_campaign(layouts_example()).versions[..2]
  lines_for("social / tall / {cut}", campaign)
}

fn readable_for(frames: Str) -> Text {
  "terms (for offer): takes 100 frames, readable for {frames}"
}

const never_readable = "terms (for offer): takes 100 frames, never readable, needs 100 more"

test "without its layouts, only the example's first version passes" {
  report = check_campaign(Campaign { ..layouts_example(), layouts: [] })
  expect report.versions.map(version => version.passes) == [true, false, false, false]
  expect report.versions.all(version => version.layouts.is_empty())
}

test "a notice that's moved can be covered, but not by a hidden layer" {
  moved = `{"name": "terms", "y": 700}`
  expect social(with_extra(moved), "15s") == [
    "FAIL (with narrow, extra)",
    readable_for("80 (100-179), needs 20 more"),
    "frames 0-99: not shown",
    "frames 180-249: covered by router",
    "frames 250-374: not shown",
  ]
  expect social(with_extra(moved + `, {"name": "router", "hidden": true}`), "15s")
    == ["PASS (with narrow, extra)", readable_for("150 (100-249)")]
}

test "the later layout wins" {
  var campaign = with_extra(`{"name": "terms", "x": 600}`)
  expect social(campaign, "15s").has("frames 100-249: cut off by the crop")
  expect social(campaign, "6s").has("frames 0-149: cut off by the crop")

  campaign.layouts.insert(0, campaign.layouts.remove(2))
  expect social(campaign, "15s")[0] == "PASS (with extra, narrow)"
  expect social(campaign, "6s")[0] == "PASS (with extra, narrow, early)"
}

fn with_keyframes(tracks: Str) -> Campaign {
  with_extra(`{"name": "terms", "keyframes": ` + tracks + "}")
}

test "keyframes scale the letters from the size that the layouts leave" {
  expect social(with_keyframes(`{"width": [{"frame": 0, "value": 504}]}`), "15s")[1..]
    == [readable_for("139 (111-249)")]
  expect social(with_keyframes(`{"width": [{"frame": 0, "value": 503}]}`), "15s")[1..] == [
    never_readable,
    "frames 0-99: not shown",
    "frames 100-249: too small",
    "frames 101-110: moving too fast",
    "frames 250-374: not shown",
  ]
}

test "an empty list of keyframes stops a slide" {
  expect social(with_keyframes(`{"y": []}`), "15s")[1..] == [readable_for("150 (100-249)")]
}

const hidden_terms = `{"name": "terms", "hidden": true}`

test "a hidden notice fails as not shown, unless its claim is hidden too" {
  expect social(with_extra(hidden_terms), "15s")[1..] == [never_readable, "frames 0-374: not shown"]

  both = with_extra(hidden_terms + `, {"name": "offer", "hidden": true}`)
  expect check_campaign(both).passes
  expect social(both, each("15s", "6s"))[1..] == ["no notice is required"]
}

test "a later layout can show a hidden layer again" {
  var campaign = with_extra(hidden_terms)
  shown = Change { name: "terms", hidden: false }
  campaign.layouts.push(Layout { name: "again", channels: ["social"], layers: [shown] })
  cut = each("15s", "6s")
  expect social(campaign, cut)[1..] == social(layouts_example(), cut)[1..]
}

test "a claim may be moved out of the crop" {
  campaign = with_extra(`{"name": "offer", "x": 100}`)
  expect check_campaign(campaign).passes
  expect social(campaign, each("15s", "6s"))[1..] == ["no notice is required"]
}

test "reading time follows the version's own text" {
  var campaign = with_extra(`{"name": "terms", "text": {"content": "新規のお客様に限ります。"}}`)
  campaign.channels[1].reading_time.characters_per_minute = 240
  expect check_campaign(campaign).passes
  expect social(campaign, each("15s", "6s"))[1].contains("takes 125 frames")
}

test "a version is only checked once all of its layouts are applied" {
  var campaign = with_extra(`{"name": "terms", "last": 50}`)
  campaign.layouts[2].cuts = ["6s"]
  campaign.layouts.insert(0, campaign.layouts.remove(2))
  expect social(campaign, "6s")[..2]
    == ["FAIL (with extra, narrow, early)", readable_for("51 (0-50), needs 49 more")]
}
