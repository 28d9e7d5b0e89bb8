// Links from claims to their notices, which decide the notices that a version has to show.
import json { Json }
import ./entry { Entry }
import ./notice { NoticeReport, can_be_read, check_notice }
import ./version { Version }

// Both are names of layers. With no claim, the notice is required in every version.
pub data Link { claim_layer: Text? = none, notice: Text }

pub Link is Json { claim_layer as "claim" }

// Whether the version keeps the link's claim, on any frame.
spec fn applies(link: Link, version: Version) -> Bool {
  name = link.claim_layer else return true
  any layer in version.layers {
    layer.name == name and any frame in version.timeline { layer.shows_in(version.picture, frame) }
  }
}

spec fn is_required(version: Version, links: [Link], notice: Int) -> Bool {
  layer = version.layers.get(notice) else return false
  any link in links { link.notice == layer.name and applies(link, version) }
}

pub spec fn keeps_its_notices(version: Version, links: [Link]) -> Bool {
  opaque
  every notice in 0..version.layers.size {
    if is_required(version, links, notice) { can_be_read(version, Entry { notice }) }
  }
}

// The indexes of the required notices among the first `end` layers, from back to front.
spec fn required_notices(version: Version, links: [Link], end: Int) -> List<Int> {
  range_list(0, end).filter(notice => is_required(version, links, notice))
}

// Whether the report names each kept claim that calls for its notice, once, and no other.
spec fn names_its_claims(report: NoticeReport, version: Version, links: [Link]) -> Bool {
  report.claims.all_distinct(name => name) and every name: Text {
    report.claims.has(name) == any link in links {
      link.claim_layer == name and link.notice == report.notice and applies(link, version)
    }
  }
}

// Whether there's one report for each required notice, in order, and all that it says is right.
pub spec fn are_its_reports(reports: [NoticeReport], version: Version, links: [Link]) -> Bool {
  required = required_notices(version, links, version.layers.size)
  reports.size == required.size
    and (every at, report in reports { report.describes(version, Entry { notice: required[at] }) })
    and every report in reports { names_its_claims(report, version, links) }
}

fn Link.applies_to(self, version: Version) -> Bool {
  claim result == applies(self, version)

  name = @claim_layer else return true
  for index, layer in version.layers {
    if layer.name != name { continue }
    for position in 0..version.timeline.size {
      if version.shows(index, position) { return true }
    }
  }

  false
}

// Checks each notice that the version requires, once, from back to front.
pub fn check_links(version: Version, links: [Link]) -> List<NoticeReport> {
  claim are_its_reports(result, version, links)
  claim result.all(report => report.passes()) == keeps_its_notices(version, links)

  // However lax the channel's rules are, a viewer never sees a claim whose notice is left out.
  claim if result.all(report => report.passes()) {
    every notice, layer in version.layers {
      if is_required(version, links, notice) {
        any frame in version.timeline { layer.shows_in(version.picture, frame) }
      }
    }
  }

  applying = links.filter(link => link.applies_to(version))
  var reports = List<NoticeReport>()
  for index, layer in version.layers {
    invariant reports.size == required_notices(version, links, index).size
    invariant every at, report in reports {
      report.describes(version, Entry { notice: required_notices(version, links, index)[at] })
    }

    invariant every report in reports { names_its_claims(report, version, links) }

    reasons = applying.filter(link => link.notice == layer.name)
    prove reasons.is_empty() != is_required(version, links, index)
    if reasons.is_empty() { continue }
    checked = check_notice(version, Entry { notice: index }, claim_names(reasons))
    prove every link in links {
      reasons.has(link) == (link.notice == layer.name and applies(link, version))
    }

    prove every link in reasons { links.has(link) }
    prove names_its_claims(checked, version, links)
    reports.push(checked)
  }

  reports
}

fn claim_names(links: [Link]) -> List<Text> {
  claim result.all_distinct(name => name)
  claim every name: Text {
    result.has(name) == any link in links { link.claim_layer == name }
  }

  Set.of(links.filter_map(link => link.claim_layer)).keys()
}
