// Which campaigns are refused for their layouts, and with what words.
import server/scenarios
import ./change { Change, TextChange }
import ./helpers { complaint, layer_in, lines_for }
import ./layout { Layout }
import ./main { refusal, run_on }
import ./samples { early_terms, layouts_example, tv, web, with_extra }

test "a change that doesn't fit its layer is refused" with scenarios {
  (changes, message) = each(
    (`{"name": "term", "y": 700}`, `there's no layer named "term"`),
    (
      `{"name": "terms", "y": 700}, {"name": "offer"}, {"name": "terms", "x": 690}`,
      `the layout "extra" changes the layer "terms" twice`,
    ),
    (
      `{"name": "router", "text": {"height": 30}}`,
      `the layout "extra" changes the text of the layer "router", which has none`,
    ),
    (
      `{"name": "terms", "width": 280}`,
      `the layout "extra" resizes the notice "terms" without giving its letters' height`,
    ),
  )
  expect run_on(with_extra(changes)) == refusal(message)
}

test "a layout that's misnamed or unused is refused" with scenarios {
  var campaign = with_extra(`{"name": "terms", "y": 700}`)
  extra = campaign.layouts[2]
  (layout, message) = each(
    (Layout { ..extra, name: "early" }, `two layouts are named "early"`),
    (Layout { ..extra, channels: ["socal"] }, `there's no channel named "socal"`),
    (Layout { ..extra, crops: ["tal"] }, `there's no crop named "tal"`),
    (Layout { ..extra, cuts: ["6s", "15"] }, `there's no cut named "15"`),
    (Layout { ..extra, crops: ["wide"] }, `no version uses the layout "extra"`),
    (Layout { ..extra, cuts: List<Text>() }, `no version uses the layout "extra"`),
  )
  campaign.layouts[2] = layout
  expect run_on(campaign) == refusal(message)
}

test "a version that its layouts leave unfit is refused by name" with scenarios {
  (changes, message) = each(
    (`{"name": "terms", "last": 50}`, `the layer "terms" ends before it begins`),
    (
      `{"name": "terms", "text": {"height": 151}}`,
      `the notice "terms" has letters that are taller than its box`,
    ),
    (
      `{"name": "terms", "text": {"content": "新規のお客様に限ります。"}}`,
      `the channel "social" needs characters_per_minute to time the notice "terms"`,
    ),
    (`{"name": "offer", "first": 2500}`, `the claim "offer" is never in the master's picture`),
    (`{"name": "offer", "opacity": 0}`, `the claim "offer" is never in the master's picture`),
  )
  expect run_on(with_extra(changes)) == refusal("in social / tall / 15s, {message}")
}

fn complaint_of(layer: Str, fields: Str) -> Text? {
  complaint(with_extra("\{\"name\": \"{layer}\", {fields}}"))
}

test "a change that resizes a linked notice has to give its letters' height itself" {
  fields = each(`"width": 560`, `"height": 150`, `"height": 90, "text": {"content": "Terms"}`)
  expect complaint_of("terms", fields)
    == `the layout "extra" resizes the notice "terms" without giving its letters' height`
}

test "other layers may be resized without it, even if they have text" {
  var campaign = with_extra(`{"name": "offer", "width": 400}, {"name": "router", "height": 9}`)
  layer_in(edit campaign, "offer").text = layer_in(campaign, "terms").text
  expect complaint(campaign) is none
}

test "one channel has to run a layout's crop and cut together" {
  var campaign = layouts_example()
  campaign.channels[1].cuts = ["15s"]
  campaign.layouts[1].crops = ["tall"]
  expect complaint(campaign) == `no version uses the layout "early"`
}

test "a layout can't excuse a mistake in the master" {
  var campaign = with_extra(`{"name": "offer", "opacity": 100}`)
  campaign.layouts[2].channels = none
  layer_in(edit campaign, "offer").opacity = 0
  expect complaint(campaign) == `the claim "offer" is never in the master's picture`
}

fn rewording(name: Str, content: Str) -> Layout {
  Layout { name, layers: [Change { name: "terms", text: TextChange { content } }] }
}

test "a notice may be blank until a later layout mends it, in each version" with scenarios {
  var campaign = early_terms()
  spare = Layout { name: "spare", layers: [] }
  campaign.layouts = [rewording("blank", " "), rewording("short", "Terms apply"), spare]
  lines = lines_for(each(tv, web), campaign)
  expect lines[0] == "PASS (with blank, short, spare)" and lines[1].contains("takes 60 frames")

  campaign.layouts[1].channels = ["tv"]
  expect run_on(campaign) == refusal(`in web / square / full, the notice "terms" has no text`)
}

test "two layouts that are each sound can clash in the one version that they share" {
  var campaign = with_extra(`{"name": "router", "last": 200}`)
  var clashing = copy campaign
  campaign.layouts[1].layers.push(Change { name: "router", first: 200 })
  expect complaint(campaign) is none

  clashing.layouts[1].layers.push(Change { name: "router", first: 201 })
  expect complaint(clashing) == `in social / tall / 6s, the layer "router" ends before it begins`
}

test "layouts can't clash in a version that no channel runs" {
  var campaign = with_extra(`{"name": "router", "last": 200}`)
  late = Change { name: "router", first: 201 }
  campaign.layouts.push(Layout { name: "late", crops: ["wide"], layers: [late] })
  expect complaint(campaign) is none
}

test "a notice is checked even if it's hidden, and its version doesn't require it" {
  (fields, message) = each(
    (`"last": 50`, `the layer "terms" ends before it begins`),
    (`"text": {"content": " "}`, `the notice "terms" has no text`),
    (`"text": {"height": 150.001}`, `the notice "terms" has letters that are taller than its box`),
    (
      `"text": {"content": "円"}`,
      `the channel "social" needs characters_per_minute to time the notice "terms"`,
    ),
  )
  campaign = with_extra(
    `{"name": "offer", "hidden": true}, {"name": "terms", "hidden": true, ` + fields + "}"
  )
  expect complaint(campaign) == "in social / tall / 15s, {message}"
}

test "letters may fill the version's own box, and text that's no notice isn't checked" {
  expect complaint_of("terms", `"text": {"height": 150}`) is none

  var campaign = with_extra(`{"name": "offer", "text": {"content": "", "height": 999}}`)
  layer_in(edit campaign, "offer").text = layer_in(campaign, "terms").text
  expect complaint(campaign) is none
}

test "a claim that's nowhere in the master's picture has to be hidden by the last word on it" {
  gone = each(`"x": 1920`, `"first": 375`, `"keyframes": {"width": [{"frame": 0, "value": 0}]}`)
  var campaign = with_extra(`{"name": "offer", "hidden": true, ` + gone + "}")
  expect complaint(campaign) is none

  shown = Change { name: "offer", hidden: false }
  campaign.layouts.push(Layout { name: "again", cuts: ["6s"], layers: [shown] })
  expect complaint(campaign)
    == `in social / tall / 6s, the claim "offer" is never in the master's picture`
}
