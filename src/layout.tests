import ./campaign { Campaign }
import ./helpers { complaint, layer_in, lines_for }
import ./samples { layouts_json, with_extra }
import ./smallprint { check_campaign }

fn example() -> Campaign { Campaign.parse(layouts_json) }

// Returns the report's lines for one of social's cuts, once it's seen that tv's haven't changed.
fn social(campaign: Campaign, cut: Str) -> List<Text> {
  expect check_campaign(campaign).versions[..2] == check_campaign(example()).versions[..2]
  lines_for("social / tall / {cut}", campaign)
}

fn readable_for(frames: Str) -> Text {
  "terms (for offer): takes 100 frames, readable for {frames}"
}

const never_readable = "terms (for offer): takes 100 frames, never readable, needs 100 more"

test "without its layouts, only the example's first version passes" {
  report = check_campaign(Campaign { ..example(), layouts: [] })
  expect report.versions.map(version => version.passes) == [true, false, false, false]
  expect report.versions.all(version => version.layouts.is_empty())
}

test "a notice that's moved can be covered, but not by a hidden layer" {
  moved = `{"name": "terms", "y": 700}`
  expect social(with_extra(moved), "15s") == [
    "FAIL (with narrow, extra)",
    readable_for("80 (100-179), needs 20 more"),
    "frames 0-99: not shown",
    "frames 180-249: covered by router",
    "frames 250-374: not shown",
  ]
  expect social(with_extra(moved + `, {"name": "router", "hidden": true}`), "15s")
    == ["PASS (with narrow, extra)", readable_for("150 (100-249)")]
}

test "the later layout wins" {
  var campaign = with_extra(`{"name": "terms", "x": 600}`)
  expect social(campaign, "15s").has("frames 100-249: cut off by the crop")
  expect social(campaign, "6s").has("frames 0-149: cut off by the crop")

  campaign.layouts.insert(0, campaign.layouts.remove(2))
  expect social(campaign, "15s")[0] == "PASS (with extra, narrow)"
  expect social(campaign, "6s")[0] == "PASS (with extra, narrow, early)"
}

fn with_keyframes(tracks: Str) -> Campaign {
  with_extra(`{"name": "terms", "keyframes": ` + tracks + "}")
}

test "keyframes scale the letters from the size that the layouts leave" {
  expect social(with_keyframes(`{"width": [{"frame": 0, "value": 504}]}`), "15s")[1..]
    == [readable_for("139 (111-249)")]
  expect social(with_keyframes(`{"width": [{"frame": 0, "value": 503}]}`), "15s")[1..] == [
    never_readable,
    "frames 0-99: not shown",
    "frames 100-249: too small",
    "frames 101-110: moving too fast",
    "frames 250-374: not shown",
  ]
}

test "an empty list of keyframes stops a slide" {
  expect social(with_keyframes(`{"y": []}`), "15s")[1..] == [readable_for("150 (100-249)")]
}

const hidden_terms = `{"name": "terms", "hidden": true}`

test "a hidden notice fails as not shown, unless its claim is hidden too" {
  expect social(with_extra(hidden_terms), "15s")[1..] == [never_readable, "frames 0-374: not shown"]

  both = with_extra(hidden_terms + `, {"name": "offer", "hidden": true}`)
  expect check_campaign(both).passes
  expect social(both, each("15s", "6s"))[1..] == ["no notice is required"]
}

test "a later layout can show a hidden layer again" {
  var campaign = with_extra(hidden_terms)
  shown = Change { name: "terms", hidden: false }
  campaign.layouts.push(Layout { name: "again", channels: ["social"], layers: [shown] })
  cut = each("15s", "6s")
  expect social(campaign, cut)[1..] == social(example(), cut)[1..]
}

test "a claim may be moved out of the crop" {
  campaign = with_extra(`{"name": "offer", "x": 100}`)
  expect check_campaign(campaign).passes
  expect social(campaign, each("15s", "6s"))[1..] == ["no notice is required"]
}

test "reading time follows the version's own text" {
  var campaign = with_extra(`{"name": "terms", "text": {"content": "新規のお客様に限ります。"}}`)
  campaign.channels[1].reading_time.characters_per_minute = 240
  expect check_campaign(campaign).passes
  expect social(campaign, each("15s", "6s"))[1].contains("takes 125 frames")
}

fn complaint_of(layer: Str, fields: Str) -> Text? {
  complaint(with_extra("\{\"name\": \"{layer}\", {fields}}"))
}

test "a change that resizes a linked notice has to give its letters' height itself" {
  fields = each(`"width": 560`, `"height": 150`, `"height": 90, "text": {"content": "Terms"}`)
  expect complaint_of("terms", fields)
    == `the layout "extra" resizes the notice "terms" without giving its letters' height`
}

test "other layers may be resized without it, even if they have text" {
  var campaign = with_extra(`{"name": "offer", "width": 400}, {"name": "router", "height": 9}`)
  layer_in(edit campaign, "offer").text = layer_in(campaign, "terms").text
  expect complaint(campaign) is none
}

test "one channel has to run a layout's crop and cut together" {
  var campaign = example()
  campaign.channels[1].cuts = ["15s"]
  campaign.layouts[1].crops = ["tall"]
  expect complaint(campaign) == `no version uses the layout "early"`
}

test "a layout can't excuse a mistake in the master" {
  var campaign = with_extra(`{"name": "offer", "opacity": 100}`)
  campaign.layouts[2].channels = none
  layer_in(edit campaign, "offer").opacity = 0
  expect complaint(campaign) == `the claim "offer" is never in the master's picture`
}

test "a version is only checked once all of its layouts are applied" {
  var campaign = with_extra(`{"name": "terms", "last": 50}`)
  campaign.layouts[2].cuts = ["6s"]
  campaign.layouts.insert(0, campaign.layouts.remove(2))
  expect social(campaign, "6s")[..2]
    == ["FAIL (with extra, narrow, early)", readable_for("51 (0-50), needs 49 more")]
}

test "two layouts that are each sound can clash in the one version that they share" {
  var campaign = with_extra(`{"name": "router", "last": 200}`)
  var clashing = copy campaign
  campaign.layouts[1].layers.push(Change { name: "router", first: 200 })
  expect complaint(campaign) is none

  clashing.layouts[1].layers.push(Change { name: "router", first: 201 })
  expect complaint(clashing) == `in social / tall / 6s, the layer "router" ends before it begins`
}

test "layouts can't clash in a version that no channel runs" {
  var campaign = with_extra(`{"name": "router", "last": 200}`)
  late = Change { name: "router", first: 201 }
  campaign.layouts.push(Layout { name: "late", crops: ["wide"], layers: [late] })
  expect complaint(campaign) is none
}

test "a notice is checked even if it's hidden, and its version doesn't require it" {
  (fields, message) = each(
    (`"last": 50`, `the layer "terms" ends before it begins`),
    (`"text": {"content": " "}`, `the notice "terms" has no text`),
    (`"text": {"height": 150.001}`, `the notice "terms" has letters that are taller than its box`),
    (
      `"text": {"content": "円"}`,
      `the channel "social" needs characters_per_minute to time the notice "terms"`,
    ),
  )
  campaign = with_extra(
    `{"name": "offer", "hidden": true}, {"name": "terms", "hidden": true, ` + fields + "}"
  )
  expect complaint(campaign) == "in social / tall / 15s, {message}"
}

test "letters may fill the version's own box, and text that's no notice isn't checked" {
  expect complaint_of("terms", `"text": {"height": 150}`) is none

  var campaign = with_extra(`{"name": "offer", "text": {"content": "", "height": 999}}`)
  layer_in(edit campaign, "offer").text = layer_in(campaign, "terms").text
  expect complaint(campaign) is none
}

test "a claim that's nowhere in the master's picture has to be hidden by the last word on it" {
  gone = each(`"x": 1920`, `"first": 375`, `"keyframes": {"width": [{"frame": 0, "value": 0}]}`)
  var campaign = with_extra(`{"name": "offer", "hidden": true, ` + gone + "}")
  expect complaint(campaign) is none

  shown = Change { name: "offer", hidden: false }
  campaign.layouts.push(Layout { name: "again", cuts: ["6s"], layers: [shown] })
  expect complaint(campaign)
    == `in social / tall / 6s, the claim "offer" is never in the master's picture`
}
