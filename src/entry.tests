// Whole campaigns in which tv asks for the notice during its claim, and web doesn't.
import json
import ./campaign { Campaign }
import ./change { Change }
import ./helpers { depth_of, layer_in, lines_for }
import ./layer { Layer }
import ./layout { Layout }
import ./link { Link }
import ./samples { early_terms, end_card, late_terms, tv, web, with_terms_from }
import ./smallprint { check_campaign }
import ./span { Span }
import ./track { Keyframe }
import ./units { Frame, Percent }

test "a notice passes with exactly its reading time during the claim, and not with a frame less" {
  expect lines_for(tv, with_terms_from(late_terms(), 150))
    == ["PASS", "terms (during offer): takes 100 frames, readable for 100 (150-249)"]
  expect lines_for(tv, with_terms_from(late_terms(), 151)) == [
    "FAIL",
    "terms (during offer): takes 100 frames, readable for 99 (151-249), needs 1 more",
    "frames 100-150: not shown",
  ]
}

test "a claim that ends or leaves the crop too soon fails its notice, with no range" {
  var brief = early_terms(), sliding = early_terms()
  layer_in(edit brief, "offer").last = 159
  layer_in(edit sliding, "offer").keyframes.x = [
    Keyframe { frame: 100, value: 700 },
    Keyframe { frame: 200, value: 1700 },
  ]
  expect lines_for(tv, brief)
    == ["FAIL", "terms (during offer): takes 100 frames, readable for 60 (100-159), needs 40 more"]
  expect lines_for(tv, sliding)
    == ["FAIL", "terms (during offer): takes 100 frames, readable for 80 (100-179), needs 20 more"]
  expect lines_for(web, each(brief, sliding))
    == ["PASS", "terms (for offer): takes 100 frames, readable for 375 (0-374)"]
}

test "frames keep the cut's own numbers, and a range ends with the claim" {
  var campaign = early_terms()
  campaign.cuts[0].segments[0].first = 50
  campaign.master.layers.push(Layer {
    name: "router",
    x: 1100,
    y: 850,
    width: 300,
    height: 200,
    first: 180,
    last: 299,
  })

  expect lines_for(tv, campaign) == [
    "FAIL",
    "terms (during offer): takes 100 frames, readable for 80 (50-129), needs 20 more",
    "frames 130-199 (master 180-249): covered by router",
  ]
  expect lines_for(web, campaign)
    == ["PASS", "terms (for offer): takes 100 frames, readable for 130 (0-129)"]
}

test "a shared notice is judged once for each claim, in the order of the links" {
  var campaign = late_terms()
  price = Layer { ..layer_in(campaign, "offer"), name: "price", first: 260, last: 374 }
  campaign.master.layers.insert(0, price)
  campaign.links =
    ["offer", "price", "offer"].map(name => Link { claim_layer: name, notice: "terms" })
  expect lines_for(tv, campaign) == [
    "FAIL",
    "terms (during offer): takes 100 frames, never readable, needs 100 more",
    "frames 100-249: not shown",
    "terms (during price): takes 100 frames, readable for 115 (260-374)",
  ]
  expect lines_for(web, campaign)
    == ["PASS", "terms (for offer, price): takes 100 frames, readable for 125 (250-374)"]
}

test "a link with no claim gets an entry of its own, which is judged on the whole cut" {
  var campaign = late_terms()
  campaign.links.insert(0, Link { notice: "terms" })
  expect lines_for(tv, campaign) == [
    "FAIL",
    "terms (always required): takes 100 frames, readable for 125 (250-374)",
    "terms (during offer): takes 100 frames, never readable, needs 100 more",
    "frames 100-249: not shown",
  ]
  expect lines_for(web, campaign) == lines_for(web, late_terms())

  report = json.parse(json.encode(check_campaign(campaign)))
  entries = report.at("versions").item(0).at("notices")
  expect List.filled_by(2, at => entries.item(at).at("claims").json()) == [`[]`, `["offer"]`]
}

fn with_offer_changed(fields: Str) -> Campaign {
  source = `{"name": "longer", "layers": [{"name": "offer", ` + fields + `}]}`
  Campaign { ..late_terms(), layouts: [json.decode_strict<Layout>(source)] }
}

test "a claim's frames are those that the version's layouts leave it" {
  expect lines_for(tv, with_offer_changed(`"last": 349`))
    == ["PASS (with longer)", "terms (during offer): takes 100 frames, readable for 100 (250-349)"]
  expect lines_for(each(tv, web), with_offer_changed(`"hidden": true`))
    == ["PASS (with longer)", "no notice is required"]
}

test "reading stops on the frame when a card covers the claim" {
  expect lines_for(tv, with_terms_from(end_card(), 150))
    == ["PASS", "terms (during offer): takes 100 frames, readable for 100 (150-249)"]
  expect lines_for(tv, with_terms_from(end_card(), 151)) == [
    "FAIL",
    "terms (during offer): takes 100 frames, readable for 99 (151-249), needs 1 more",
    "frames 100-150: not shown",
    "frames 250-374: claim covered by card",
  ]

  var fading = with_terms_from(end_card(), 160)
  layer_in(edit fading, "card").keyframes.opacity = [
    Keyframe { frame: 250, value: 0 },
    Keyframe { frame: 260, value: 100 },
  ]
  expect lines_for(tv, fading)
    == ["PASS", "terms (during offer): takes 100 frames, readable for 100 (160-259)"]
}

test "a card only has to fit the part of the claim that's in the crop" {
  var exact = end_card(), cropped = end_card()
  layer_in(edit exact, "card") = Layer { ..layer_in(exact, "offer"), name: "card", first: 250 }
  layer_in(edit cropped, "offer").x = 300
  layer_in(edit cropped, "card") = Layer { ..layer_in(cropped, "card"), x: 420, width: 1080 }
  expect check_campaign(each(exact, cropped)) == check_campaign(end_card())
}

const read_on_card = "terms (during offer): takes 100 frames, readable for 125 (250-374)"

test "a claim counts unless one opaque layer in front covers all of it" {
  var campaign = end_card()
  [offer, card, terms] =
    ["offer", "card", "terms"].map(name => layer_in(campaign, name)) else panic("there are three")
  layers: List<Layer> = each(
    [offer, Layer { ..card, x: 700.001 }, terms],
    [offer, Layer { ..card, opacity: 99.999 }, terms],
    [card, offer, terms],
    [
      offer,
      Layer { ..card, width: 960 },
      Layer { ..card, name: "right", x: 960, width: 960 },
      terms,
    ],
  )
  campaign.master.layers = layers
  expect lines_for(tv, campaign) == ["PASS", read_on_card]
}

test "a card that a layout hides covers no claim" {
  source = `{"name": "bare", "layers": [{"name": "card", "hidden": true}]}`
  campaign = Campaign { ..end_card(), layouts: [json.decode_strict<Layout>(source)] }
  expect lines_for(tv, campaign) == ["PASS (with bare)", read_on_card]
}

test "a card that a layout moves covers the claim, in a cut that repeats and reorders frames" {
  var campaign = early_terms()
  card = Layer { name: "card", x: 0, y: 0, width: 100, height: 200 }
  campaign.master.layers.insert(depth_of(campaign, "terms"), card)
  change = Change { name: "card", x: 700, y: 300, width: 500, first: 200 }
  campaign.layouts = [Layout { name: "moved", layers: [change] }]
  campaign.cuts[0].segments = [
    Span { first: 200, last: 249 },
    Span { first: 200, last: 259 },
    Span { first: 140, last: 199 },
  ]
  expect lines_for(web, campaign)
    == ["PASS (with moved)", "terms (for offer): takes 100 frames, readable for 170 (0-169)"]
  expect lines_for(tv, campaign) == [
    "FAIL (with moved)",
    "terms (during offer): takes 100 frames, readable for 60 (110-169), needs 40 more",
    "frames 0-99 (master 200-249, 200-249): claim covered by card",
  ]
}

test "a claim that's covered throughout is still kept, and each layer that covers it is named" {
  var campaign = end_card()
  campaign.cuts[0].segments[0].first = 250
  wipe = Layer { ..layer_in(campaign, "card"), name: "wipe", first: 300 }
  campaign.master.layers.insert(depth_of(campaign, "terms"), wipe)
  expect lines_for(tv, campaign) == [
    "FAIL",
    "terms (during offer): takes 100 frames, never readable, needs 100 more",
    "frames 0-124 (master 250-374): claim covered by card",
    "frames 50-124 (master 300-374): claim covered by wipe",
  ]
  expect lines_for(web, campaign)
    == ["PASS", "terms (for offer): takes 100 frames, readable for 125 (0-124)"]
}

test "a covered claim is given beside the notice's own faults, in that claim's entry alone" {
  var campaign = with_terms_from(end_card(), 270)
  campaign.links.push(Link { notice: "terms" })
  expect lines_for(tv, campaign) == [
    "FAIL",
    "terms (during offer): takes 100 frames, never readable, needs 100 more",
    "frames 100-269: not shown",
    "frames 250-374: claim covered by card",
    "terms (always required): takes 100 frames, readable for 105 (270-374)",
  ]
}

fn held(values: [(Frame, Percent)]) -> List<Keyframe> {
  values.map(((frame, value)) => Keyframe { frame, value, easing: :hold })
}

test "ranges that begin together come in the order in which their faults first occur" {
  var campaign = early_terms()
  var card = Layer { name: "card", x: 0, y: 0, width: 1920, height: 1080 }
  card.keyframes.opacity = held([(0, 0), (120, 100), (130, 0), (190, 100), (200, 0)])
  campaign.master.layers.push(card)
  layer_in(edit campaign, "terms").keyframes.opacity = held([(0, 100), (190, 50), (200, 100)])
  expect lines_for(web, campaign)
    == ["PASS", "terms (for offer): takes 100 frames, readable for 175 (200-374)"]
  expect lines_for(tv, campaign) == [
    "FAIL",
    "terms (during offer): takes 100 frames, readable for 60 (130-189), needs 40 more",
    "frames 120-129: covered by card",
    "frames 120-129: claim covered by card",
    "frames 190-199: covered by card",
    "frames 190-199: claim covered by card",
    "frames 190-199: too faint",
  ]
}

test "a notice's box can cover its own claim" {
  var campaign = early_terms()
  layer_in(edit campaign, "offer") = Layer { ..layer_in(campaign, "offer"), y: 900, height: 150 }
  expect lines_for(tv, campaign) == [
    "FAIL",
    "terms (during offer): takes 100 frames, never readable, needs 100 more",
    "frames 100-249: claim covered by terms",
  ]
}
