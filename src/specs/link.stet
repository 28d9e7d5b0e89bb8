// Which entries a version has to have, in the words that check_links's claims use.
part of link

// The index of the layer that the link names as its claim.
spec fn claim_of(link: Link, version: Version) -> Size? {
  claim if result is some(at) {
    at < version.layers.size and link.claim_layer == version.layers[at].name
  }

  name = try link.claim_layer
  version.layers.find_where(layer => layer.name == name)
}

// Whether the version keeps the link's claim, on any frame.
spec fn applies(link: Link, version: Version) -> Bool {
  // With the distinct names of a valid campaign, no layer that the link names is overlooked.
  claim if link.claim_layer is some(name) and version.layers.all_distinct(layer => layer.name) {
    result == any layer in version.layers {
      layer.name == name
        and any frame in version.timeline { layer.shows_in(version.picture, frame) }
    }
  }

  if link.claim_layer is none { return true }
  at = claim_of(link, version) else return false
  any frame in version.timeline { version.layers[at].shows_in(version.picture, frame) }
}

spec fn is_required(version: Version, links: [Link], notice: Int) -> Bool {
  layer = version.layers.get(notice) else return false
  any link in links { link.notice == layer.name and applies(link, version) }
}

// The claim on whose frames the link's notice is judged, or none for the whole cut.
spec fn judged_during(link: Link, version: Version) -> Size? {
  if version.reading_time.during_claim { claim_of(link, version) } else { none }
}

// Whether the notice can be read for each link that requires it.
spec fn keeps_notice(version: Version, links: [Link], notice: Size) -> Bool {
  every link in links {
    if link.notice == version.layers[notice].name and applies(link, version) {
      can_be_read(version, Entry { notice, during: judged_during(link, version) })
    }
  }
}

pub spec fn keeps_its_notices(version: Version, links: [Link]) -> Bool {
  opaque
  every notice in 0..version.layers.size { keeps_notice(version, links, notice) }
}

// Each link where it first appears.
spec fn first_of_each(links: [Link]) -> List<Link> {
  claim every link: Link { result.has(link) == links.has(link) }

  final = links.last() else return []
  earlier = links[..links.size - 1]
  if earlier.has(final) { first_of_each(earlier) } else { first_of_each(earlier) + [final] }
}

// The links that require the notice in this version, in order.
spec fn reasons_for(version: Version, links: [Link], notice: Text) -> List<Link> {
  opaque

  claim every link: Link {
    result.has(link) == (links.has(link) and link.notice == notice and applies(link, version))
  }

  links.filter(link => applies(link, version)).filter(link => link.notice == notice)
}

// A required notice has one entry, or with `during_claim` one for each link that isn't a repeat.
spec fn entries_for(version: Version, notice: Size, reasons: [Link]) -> List<Entry> {
  if not version.reading_time.during_claim { return [Entry { notice }] }
  first_of_each(reasons).map(link => Entry { notice, during: claim_of(link, version) })
}

// A layer's entries, which are none unless it's a required notice.
spec fn entries_of(version: Version, links: [Link], notice: Int) -> List<Entry> {
  opaque
  if not is_required(version, links, notice) { return [] }
  entries_for(version, notice, reasons_for(version, links, version.layers[notice].name))
}

// The entries of the required notices among the first `end` layers, from back to front.
spec fn required_entries(version: Version, links: [Link], end: Int) -> List<Entry> {
  opaque
  range_list(0, end).flat_map(notice => entries_of(version, links, notice))
}

// Whether the report names each kept claim that calls for its entry, once, and no other.
spec fn names_its_claims(
  report: NoticeReport,
  version: Version,
  links: [Link],
  entry: Entry,
) -> Bool {
  opaque
  report.claims.all_distinct(name => name) and every name: Text {
    report.claims.has(name) == any link in links {
      link.claim_layer == name
        and link.notice == report.notice
        and applies(link, version)
        and judged_during(link, version) == entry.during
    }
  }
}

spec fn describe_each(
  reports: [NoticeReport],
  version: Version,
  links: [Link],
  entries: [Entry],
) -> Bool {
  opaque
  reports.size == entries.size and every at, report in reports {
    entries[at].fits(version)
      and report.describes(version, entries[at])
      and names_its_claims(report, version, links, entries[at])
  }
}

// Whether there's one report for each required entry, in order, and all that it says is right.
pub spec fn are_its_reports(reports: [NoticeReport], version: Version, links: [Link]) -> Bool {
  describe_each(reports, version, links, required_entries(version, links, version.layers.size))
}

// Whether the layer draws a dot in the picture that `front` doesn't paint over at full opacity.
spec fn is_seen_past(layer: Layer, front: Layer, picture: Rect, frame: Frame) -> Bool {
  layer.pose_at(frame) is some(pose) and any dot: Dot {
    pose.box.has(dot)
      and picture.has(dot)
      and not (front.pose_at(frame) is some(lid) and lid.opacity == 100 and lid.box.has(dot))
  }
}

// Whether the claim is in the picture on this frame, and no single layer covers all of it.
spec fn is_in_view(version: Version, name: Text, frame: Frame) -> Bool {
  opaque
  any at, layer in version.layers {
    layer.name == name
      and layer.shows_in(version.picture, frame)
      and every front in version.layers[at + 1..] {
        is_seen_past(layer, front, version.picture, frame)
      }
  }
}

// Whether the report's claims are in view on every frame that it counts as reading.
pub spec fn is_read_with_claims_in_view(report: NoticeReport, version: Version) -> Bool {
  counted = report.longest_readable else return true
  counted.last < version.timeline.size and every name in report.claims {
    every position in counted.first..=counted.last {
      is_in_view(version, name, version.timeline[position])
    }
  }
}

spec fn are_seen_together(version: Version, notice: Layer, name: Text) -> Bool {
  any frame in version.timeline {
    notice.shows_in(version.picture, frame) and any layer in version.layers {
      layer.name == name and layer.shows_in(version.picture, frame)
    }
  }
}

// Whether each claim that's kept shares a frame of the picture with each of its notices.
spec fn shows_notices_with_claims(version: Version, links: [Link]) -> Bool {
  every link in links {
    every notice in version.layers {
      if link.notice == notice.name and link.claim_layer is some(name) and applies(link, version) {
        are_seen_together(version, notice, name)
      }
    }
  }
}
