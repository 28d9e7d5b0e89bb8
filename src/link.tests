import tasks
import ./cut { Timeline }
import ./helpers { layer_in, lines_for }
import ./layer { Layer }
import ./samples { early_terms, late_terms, offer, terms, tv, version_of, web, with_terms_from }
import ./units { Percent }

const offer_needs_terms = Link { claim_layer: "offer", notice: "terms" }

// Returns each required notice, with the extra frames that it needs.
fn shortfalls(
  layers: [Layer],
  timeline: Timeline,
  links: [Link] = [offer_needs_terms],
) -> List<(Text, Int)> {
  check_links(version_of(layers, timeline), links)
    .map(report => (report.notice, report.extra_frames))
}

test "a cut that keeps one frame of a claim has to keep its notice" {
  layers = [Layer { ..offer, last: 2 }, Layer { ..terms, first: 6 }]
  expect shortfalls(layers, [2, 3, 4, 5]) == [("terms", 4)]
  expect shortfalls(layers, [2, 6, 7, 8, 9]) == [("terms", 0)]
  expect shortfalls(layers, [3, 4, 5, 6]) == []
}

test "a faint, covered or mostly cropped claim is kept" {
  expect shortfalls([Layer { ..offer, opacity: 0.001 }, terms], [0]) == [("terms", 3)]
  expect shortfalls([offer, Layer { ..offer, name: "lid" }, terms], [0]) == [("terms", 3)]
  expect shortfalls([Layer { ..offer, x: 99.999 }, terms], [0]) == [("terms", 3)]
}

test "a claim that's never in the picture needs no notice" {
  unseen = each(Layer { ..offer, x: 100 }, Layer { ..offer, opacity: 0 })
  expect shortfalls([unseen, terms], [0]) == []
}

test "a link with no claim always applies" {
  expect shortfalls([terms], [0], [Link { notice: "terms" }]) == [("terms", 3)]
}

test "a claim may need several notices" {
  layers = [offer, terms, Layer { ..terms, name: "rate", y: 50, last: 1 }]
  links = [Link { claim_layer: "offer", notice: "rate" }, offer_needs_terms]
  expect shortfalls(layers, [0, 1, 2, 3], links) == [("terms", 0), ("rate", 2)]
}

test "two notices may be read on the same frames" {
  var campaign = with_terms_from(late_terms(), 150)
  campaign.master.layers.push(Layer { ..layer_in(campaign, "terms"), name: "rate", y: 700 })
  campaign.links.push(Link { claim_layer: "offer", notice: "rate" })
  expect lines_for(tv, campaign) == [
    "PASS",
    "terms (during offer): takes 100 frames, readable for 100 (150-249)",
    "rate (during offer): takes 100 frames, readable for 100 (150-249)",
  ]
}

test "one linked copy of a notice can't stand in for another" {
  var campaign = early_terms()
  campaign.master.layers.push(Layer { ..layer_in(campaign, "terms"), name: "again", first: 100 })
  layer_in(edit campaign, "terms").last = 99
  campaign.links.push(Link { claim_layer: "offer", notice: "again" })
  expect lines_for(web, campaign)[0] == "PASS"
  expect lines_for(tv, campaign) == [
    "FAIL",
    "terms (during offer): takes 100 frames, never readable, needs 100 more",
    "frames 100-249: not shown",
    "again (during offer): takes 100 frames, readable for 150 (100-249)",
  ]
}

test "a shared notice is reported once, with the claims that were kept" {
  layers = [
    offer,
    Layer { ..offer, name: "price" },
    Layer { ..offer, name: "gift", first: 5 },
    terms,
  ]
  links =
    ["offer", "gift", "price", "offer"].map(name => Link { claim_layer: name, notice: "terms" })
  [report] = check_links(version_of(layers, [0]), links) else panic("there's one notice")
  expect report.claims == ["offer", "price"]
}

test "entries during claims go from back to front, and then by the links that apply" {
  layers = [
    terms,
    Layer { ..terms, name: "rate", y: 50 },
    offer,
    Layer { ..offer, name: "price" },
    Layer { ..offer, name: "gift", first: 5 },
  ]
  links = [
    Link { claim_layer: "offer", notice: "rate" },
    Link { claim_layer: "price", notice: "terms" },
    Link { notice: "terms" },
    Link { claim_layer: "gift", notice: "terms" },
    offer_needs_terms,
    Link { notice: "terms" },
  ]
  var version = version_of(layers, [0])
  version.reading_time.during_claim = true
  expect check_links(version, links).map(report => "{report.notice}/{report.claims.join(",")}")
    == ["terms/price", "terms/", "terms/offer", "rate/offer"]
}

type Role = obstruction | claim_layer | notice

// A byte for each layer on each frame would be 5 MB.
test "memory doesn't grow with layers times frames, whatever the layers are for" {
  set_time_limit(120s)
  (role, stay) = each(
    (Role.obstruction, 1),
    (Role.obstruction, 2000),
    (Role.claim_layer, 2000),
    (Role.notice, 1),
  )

  reported = tasks.isolated(limits: tasks.Limits { memory: 1 << 20 }, () => {
    var layers: List<Layer> = [Layer { ..terms, opacity: 1 }]
    var links: List<Link> = [Link { notice: "terms" }]
    for at in 0..250 {
      name = "layer {at}"
      model = if role is :claim_layer { offer } else { terms }
      layers.push(Layer { ..model, name, first: at, last: at + stay - 1 })
      match role {
        :obstruction => {}
        :claim_layer => links.push(Link { claim_layer: name, notice: "terms" })
        :notice => links.push(Link { notice: name })
      }
    }

    shortfalls(layers, List.filled_by(20_000, at => at), links)
  })

  expect reported[0] == ("terms", 4)
  expect reported.size == if role is :notice { 251 } else { 1 }
}

// A byte for each claim on each frame would be 2 MB.
test "memory doesn't grow with claims times frames, when each claim has its own entry" {
  set_time_limit(120s)

  // The claims lie on one another, so if they're opaque, each covers the one before it.
  (opacity, expected) = each((99, 100), (100, 1))
  passed = tasks.isolated(limits: tasks.Limits { memory: 1 << 20 }, () => {
    claims = List.filled_by(100, at => Layer {
      ..offer,
      name: "{at}",
      opacity: Percent(opacity),
      first: at,
      last: at + 3,
    })

    layers = claims + [terms]
    var version = version_of(layers, List.filled_by(20_000, at => at))
    version.reading_time.during_claim = true
    links = claims.map(layer => Link { claim_layer: layer.name, notice: "terms" })
    check_links(version, links).count(report => report.passes())
  })

  expect passed == expected
}
