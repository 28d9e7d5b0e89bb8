// Whole campaigns in which tv asks for the notice during its claim, and web doesn't.
import json
import ./campaign { Campaign }
import ./layer { Layer }
import ./layout { Layout }
import ./link { Link }
import ./samples { during_claim_json }
import ./smallprint { Report, check_campaign }
import ./summary { summarize }
import ./track { Keyframe }

// The offer is on frames 100 to 249, and the terms, which are in front, begin at 250.
fn late_terms() -> Campaign { Campaign.parse(during_claim_json) }

fn terms_from(first: Int) -> Campaign {
  var campaign = late_terms()
  campaign.master.layers[1].first = first
  campaign
}

// One channel's verdict, and then the lines below it in the plain report.
fn lines_for(channel: Str, campaign: Campaign) -> List<Text> {
  report = check_campaign(campaign)
  versions = report.versions.filter(version => version.channel == channel)
  plain = summarize(Report { ..report, versions }).replace(" {channel} / square / full", "")
  lines = plain.lines()
  lines[..lines.size - 1].map(line => "{line.trim()}")
}

test "a notice passes with exactly its reading time during the claim, and not with a frame less" {
  expect lines_for("tv", terms_from(150))
    == ["PASS", "terms (during offer): takes 100 frames, readable for 100 (150-249)"]
  expect lines_for("tv", terms_from(151)) == [
    "FAIL",
    "terms (during offer): takes 100 frames, readable for 99 (151-249), needs 1 more",
    "frames 100-150: not shown",
  ]
}

test "a claim that ends or leaves the crop too soon fails its notice, with no range" {
  var brief = terms_from(0), sliding = terms_from(0)
  brief.master.layers[0].last = 159
  sliding.master.layers[0].keyframes.x = [
    Keyframe { frame: 100, value: 700 },
    Keyframe { frame: 200, value: 1700 },
  ]
  expect lines_for("tv", brief)
    == ["FAIL", "terms (during offer): takes 100 frames, readable for 60 (100-159), needs 40 more"]
  expect lines_for("tv", sliding)
    == ["FAIL", "terms (during offer): takes 100 frames, readable for 80 (100-179), needs 20 more"]
  expect lines_for("web", each(brief, sliding))
    == ["PASS", "terms (for offer): takes 100 frames, readable for 375 (0-374)"]
}

test "frames keep the cut's own numbers, and a range ends with the claim" {
  var campaign = terms_from(0)
  campaign.cuts[0].segments[0].first = 50
  campaign.master.layers.push(Layer {
    name: "router",
    x: 1100,
    y: 850,
    width: 300,
    height: 200,
    first: 180,
    last: 299,
  })

  expect lines_for("tv", campaign) == [
    "FAIL",
    "terms (during offer): takes 100 frames, readable for 80 (50-129), needs 20 more",
    "frames 130-199 (master 180-249): covered by router",
  ]
  expect lines_for("web", campaign)
    == ["PASS", "terms (for offer): takes 100 frames, readable for 130 (0-129)"]
}

test "a shared notice is judged once for each claim, in the order of the links" {
  var campaign = late_terms()
  price = Layer { ..campaign.master.layers[0], name: "price", first: 260, last: 374 }
  campaign.master.layers.insert(0, price)
  campaign.links =
    ["offer", "price", "offer"].map(name => Link { claim_layer: name, notice: "terms" })
  expect lines_for("tv", campaign) == [
    "FAIL",
    "terms (during offer): takes 100 frames, never readable, needs 100 more",
    "frames 100-249: not shown",
    "terms (during price): takes 100 frames, readable for 115 (260-374)",
  ]
  expect lines_for("web", campaign)
    == ["PASS", "terms (for offer, price): takes 100 frames, readable for 125 (250-374)"]
}

test "a link with no claim gets an entry of its own, which is judged on the whole cut" {
  var campaign = late_terms()
  campaign.links.insert(0, Link { notice: "terms" })
  expect lines_for("tv", campaign) == [
    "FAIL",
    "terms (always required): takes 100 frames, readable for 125 (250-374)",
    "terms (during offer): takes 100 frames, never readable, needs 100 more",
    "frames 100-249: not shown",
  ]
  expect lines_for("web", campaign) == lines_for("web", late_terms())

  report = json.parse(json.encode(check_campaign(campaign)))
  entries = report.at("versions").item(0).at("notices")
  expect List.filled_by(2, at => entries.item(at).at("claims").json()) == [`[]`, `["offer"]`]
}

fn with_offer_changed(fields: Str) -> Campaign {
  source = `{"name": "longer", "layers": [{"name": "offer", ` + fields + `}]}`
  Campaign { ..late_terms(), layouts: [json.decode_strict<Layout>(source)] }
}

test "a claim's frames are those that the version's layouts leave it" {
  expect lines_for("tv", with_offer_changed(`"last": 349`))
    == ["PASS (with longer)", "terms (during offer): takes 100 frames, readable for 100 (250-349)"]
  expect lines_for(each("tv", "web"), with_offer_changed(`"hidden": true`))
    == ["PASS (with longer)", "no notice is required"]
}
