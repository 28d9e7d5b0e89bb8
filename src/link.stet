// Links from claims to their notices, which decide the notices that a version has to show.
import json { Json }
import ./entry { Entry }
import ./notice { NoticeReport, can_be_read, check_notice }
import ./version { Version }

// Both are names of layers. With no claim, the notice is required in every version.
pub data Link { claim_layer: Text? = none, notice: Text }

pub Link is Json { claim_layer as "claim" }

// Whether the version keeps the link's claim, on any frame.
spec fn applies(link: Link, version: Version) -> Bool {
  name = link.claim_layer else return true
  any layer in version.layers {
    layer.name == name and any frame in version.timeline { layer.shows_in(version.picture, frame) }
  }
}

spec fn is_required(version: Version, links: [Link], notice: Int) -> Bool {
  layer = version.layers.get(notice) else return false
  any link in links { link.notice == layer.name and applies(link, version) }
}

// The claim on whose frames the link's notice is judged, or none for the whole cut.
spec fn judged_during(link: Link, version: Version) -> Text? {
  if version.reading_time.during_claim { link.claim_layer } else { none }
}

pub spec fn keeps_its_notices(version: Version, links: [Link]) -> Bool {
  opaque
  every notice, layer in version.layers {
    every link in links {
      if link.notice == layer.name and applies(link, version) {
        can_be_read(version, Entry { notice, during: judged_during(link, version) })
      }
    }
  }
}

// Each link where it first appears.
spec fn first_of_each(links: [Link]) -> List<Link> {
  claim every link: Link { result.has(link) == links.has(link) }

  final = links.last() else return []
  earlier = links[..links.size - 1]
  if earlier.has(final) { first_of_each(earlier) } else { first_of_each(earlier) + [final] }
}

spec fn entries_of(version: Version, links: [Link], notice: Int) -> List<Entry> {
  if not is_required(version, links, notice) { return [] }
  if not version.reading_time.during_claim { return [Entry { notice }] }
  name = version.layers[notice].name
  reasons = links.filter(link => applies(link, version)).filter(link => link.notice == name)
  first_of_each(reasons).map(link => Entry { notice, during: link.claim_layer })
}

// The entries of the required notices among the first `end` layers, from back to front.
spec fn required_entries(version: Version, links: [Link], end: Int) -> List<Entry> {
  range_list(0, end).flat_map(notice => entries_of(version, links, notice))
}

// Whether the report names each kept claim that calls for its entry, once, and no other.
spec fn names_its_claims(
  report: NoticeReport,
  version: Version,
  links: [Link],
  entry: Entry,
) -> Bool {
  report.claims.all_distinct(name => name) and every name: Text {
    report.claims.has(name) == any link in links {
      link.claim_layer == name
        and link.notice == report.notice
        and applies(link, version)
        and judged_during(link, version) == entry.during
    }
  }
}

spec fn describe_each(
  reports: [NoticeReport],
  version: Version,
  links: [Link],
  entries: [Entry],
) -> Bool {
  reports.size == entries.size and every at, report in reports {
    report.describes(version, entries[at]) and names_its_claims(report, version, links, entries[at])
  }
}

// Whether there's one report for each required entry, in order, and all that it says is right.
pub spec fn are_its_reports(reports: [NoticeReport], version: Version, links: [Link]) -> Bool {
  describe_each(reports, version, links, required_entries(version, links, version.layers.size))
}

fn Link.applies_to(self, version: Version) -> Bool {
  claim result == applies(self, version)

  name = @claim_layer else return true
  for index, layer in version.layers {
    if layer.name != name { continue }
    for position in 0..version.timeline.size {
      if version.shows(index, position) { return true }
    }
  }

  false
}

// Checks each notice that the version requires, from back to front.
pub fn check_links(version: Version, links: [Link]) -> List<NoticeReport> {
  claim are_its_reports(result, version, links)
  claim result.all(report => report.passes()) == keeps_its_notices(version, links)

  // However lax the channel's rules are, a viewer never sees a claim whose notice is left out.
  claim if result.all(report => report.passes()) {
    every notice, layer in version.layers {
      if is_required(version, links, notice) {
        any frame in version.timeline { layer.shows_in(version.picture, frame) }
      }
    }
  }

  applying = links.filter(link => link.applies_to(version))
  var reports = List<NoticeReport>()
  for index, layer in version.layers {
    invariant describe_each(reports, version, links, required_entries(version, links, index))

    reasons = applying.filter(link => link.notice == layer.name)
    prove reasons.is_empty() != is_required(version, links, index)
    if reasons.is_empty() { continue }
    reports.append(check_entries(version, index, reasons))
  }

  reports
}

// Checks one notice for the links that require it: all at once, or else during each one's claim.
fn check_entries(version: Version, notice: Size, reasons: [Link]) -> List<NoticeReport> {
  if not version.reading_time.during_claim {
    return [check_notice(version, Entry { notice }, claim_names(reasons))]
  }

  without_repeats(reasons)
    .map(link => check_notice(version, Entry { notice, during: link.claim_layer }, claim_names([
      link,
    ])))
}

fn without_repeats(links: [Link]) -> List<Link> {
  claim result == first_of_each(links)

  var distinct = List<Link>()
  for link in links { distinct.push_unique(link) }
  distinct
}

fn claim_names(links: [Link]) -> List<Text> {
  claim result.all_distinct(name => name)
  claim every name: Text {
    result.has(name) == any link in links { link.claim_layer == name }
  }

  Set.of(links.filter_map(link => link.claim_layer)).keys()
}
