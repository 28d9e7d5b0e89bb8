// Compares the library with the slow model in model/, on random campaigns.
import json
import ./campaign { Channel }
import ./helpers { complaint }
import ./layer { Layer }
import ./link { Link }
import ./model/drawing { random_blinking_world, random_carded_world, random_overlays, random_world }
import ./model/layouts { complaints_of, rewrites_of }
import ./model/rules { Entry, World, layer_count }
import ./model/writing { campaign_of, campaign_with }
import ./notice { NoticeReport }
import ./smallprint { VersionReport, check_campaign }

fn compare_version(world: World, entries: [Entry], version: VersionReport) {
  expect version.notices.size == entries.size
  for at, entry in entries { compare_entry(world, entry, version.notices[at]) }
  expect version.passes == entries.all(entry => world.can_read(entry))
}

fn compare_entry(world: World, entry: Entry, report: NoticeReport) {
  needed = world.frames_needed(entry.notice)
  longest = world.longest_read(entry)
  expect report.notice == "{entry.notice}" and report.required_frames == needed
  expect (report.longest_readable?.size() else 0) == longest
  if longest >= needed {
    expect report.extra_frames == 0 and report.failures.is_empty()
    return
  }

  expect report.extra_frames == needed - longest
  played = world.played()
  var reported = List.filled(played.size, Set<Text>())
  for failure in report.failures {
    fault = json.parse(json.encode(failure.fault))
    name = fault.at("kind").text() + (fault.at("layer").opt_text() else "")
    for at in failure.frames.first..=failure.frames.last { reported[at].add(name) }

    sources =
      failure.master_frames.flat_map(span => List.filled_by(span.size(), at => span.first + at))
    expect sources == played[failure.frames.first..failure.frames.last + 1]
  }

  expect reported == List.filled_by(played.size, at => world.problems(entry, at))
}

test "the library agrees with the model" {
  set_time_limit(120s)
  var passed = 0, failed = 0, refused = 0
  for seed in 0..1000 {
    drawn = random_world(seed)
    unseen = drawn.unseen_claims()
    if not unseen.is_empty() {
      refusal = complaint(campaign_of(drawn))
      expect unseen.any(
        layer => refusal == "the claim \"{layer}\" is never in the master's picture"
      )
      refused += 1
    }

    // Without those links, the rest of the campaign can still be compared.
    world = drawn.without_unseen_claims()
    entries = world.entries()
    report = check_campaign(campaign_of(world))
    expect report.versions.size == 1 and report.passes == report.versions[0].passes
    compare_version(world, entries, report.versions[0])

    if not report.passes { failed += 1 } else if not entries.is_empty() { passed += 1 }
  }

  // The comparison only means something if both verdicts, and refusals, are common.
  expect passed >= 100 and failed >= 100 and refused >= 100
}

test "each version agrees with the model of a master that's written that way by hand" {
  set_time_limit(120s)
  var mended = 0, broken = 0, refused = 0
  for seed in 0..1000 {
    world = random_world(seed).without_unseen_claims()
    overlays = random_overlays(seed)
    rewrites = rewrites_of(world, overlays)
    complaints = complaints_of(world, overlays, rewrites)
    campaign = campaign_with(world, overlays)
    report = check_campaign(campaign) catch mistake {
      expect complaints.has(mistake.message())
      refused += 1
      continue
    }

    expect complaints == [] and report.versions.size == rewrites.size
    master_passes = world.entries().all(entry => world.can_read(entry))
    for at, version in report.versions {
      by_hand = rewrites[at].world
      expect version.layouts == rewrites[at].layouts
      compare_version(by_hand, by_hand.entries(), version)

      if version.passes and not master_passes { mended += 1 }
      if master_passes and not version.passes { broken += 1 }
    }
  }

  // Layouts have to turn verdicts both ways, and be refused, for the comparison to mean something.
  expect mended >= 100 and broken >= 100 and refused >= 100
}

test "a channel with during_claim agrees with the model, and changes nothing for another" {
  set_time_limit(120s)
  has_cards = each(false, true)
  var passed = 0, turned = 0, sharing = 0, covered = 0
  for seed in 0..1000 {
    world = if has_cards { random_carded_world(seed) } else { random_blinking_world(seed) }

    // One link in five has no claim.
    var links = List<(Int?, Int)>()
    for at, (from, to) in world.links {
      links.push((if (seed + at) % 5 == 0 { none } else { from }, to))
    }

    // Layouts that would be refused are left out, so that every seed is compared.
    var overlays = random_overlays(seed)
    if not complaints_of(world, overlays, rewrites_of(world, overlays)).is_empty() { overlays = [] }

    var campaign = campaign_with(world, overlays)
    campaign.links =
      links.map(((from, to)) => Link { claim_layer: from.map(layer => "{layer}"), notice: "{to}" })
    before = check_campaign(campaign).versions
    campaign.channels[0].reading_time.during_claim = true
    after = check_campaign(campaign).versions
    expect after[4..] == before[4..]

    rewrites = rewrites_of(world, overlays)
    for at, version in after[..4] {
      by_hand = rewrites[at].world
      entries = by_hand.entries_during(links)
      expect version.during_claim
      compare_version(by_hand, entries, version)
      for index, entry in entries {
        claims: List<Text> = if entry.during is some(layer) { ["{layer}"] } else { [] }
        expect version.notices[index].claims == claims
      }

      if version.passes and entries.any(entry => entry.during is not none) { passed += 1 }
      if before[at].passes and not version.passes { turned += 1 }
      if entries.size > before[at].notices.size { sharing += 1 }
      if json.encode(version.notices).contains("claim_covered") { covered += 1 }
    }
  }

  // The comparison only means something if all of these are common.
  expect passed >= 100 and turned >= 100 and sharing >= 100
  if has_cards { expect covered >= 400 }
}

test "a card over the whole picture, at any depth, drops no entry and helps none" {
  set_time_limit(120s)
  for seed in 0..200 {
    var campaign = campaign_of(random_blinking_world(seed))
    campaign.channels.push(Channel { ..campaign.channels[0], name: "during" })
    campaign.channels[1].reading_time.during_claim = true
    before = check_campaign(campaign).versions.flat_map(version => version.notices)

    card = Layer { name: "card", x: 0, y: 0, width: 100, height: 100 }
    for depth in 0..=layer_count {
      var covered = copy campaign
      covered.master.layers.insert(depth, card)
      after = check_campaign(covered).versions.flat_map(version => version.notices)
      expect after.size == before.size
      for at, entry in after {
        expect entry.notice == before[at].notice and entry.claims == before[at].claims
        expect entry.extra_frames >= before[at].extra_frames
      }
    }
  }
}
