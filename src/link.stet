// Links from claims to their notices, which decide the notices that a version has to show.
import json { Json }
import ./notice { NoticeReport, can_be_read, check_notice }
import ./version { Version }

// Both are names of layers. With no claim, the notice is required in every version.
pub data Link { claim_layer: Text? = none, notice: Text }

pub Link is Json { claim_layer as "claim" }

// Whether the version keeps the link's claim, on any frame.
spec fn applies(link: Link, version: Version) -> Bool {
  name = link.claim_layer else return true
  any layer in version.layers {
    layer.name == name and any frame in version.timeline { layer.shows_in(version.picture, frame) }
  }
}

spec fn is_required(version: Version, links: [Link], notice: Size) -> Bool {
  any link in links {
    link.notice == version.layers[notice].name and applies(link, version)
  }
}

pub spec fn keeps_its_notices(version: Version, links: [Link]) -> Bool {
  every notice in 0..version.layers.size {
    if is_required(version, links, notice) { can_be_read(version, notice) }
  }
}

fn Link.applies_to(self, version: Version) -> Bool {
  claim result == applies(self, version)

  name = @claim_layer else return true
  for index, layer in version.layers {
    if layer.name != name { continue }
    for position in 0..version.timeline.size {
      if version.shows(index, position) { return true }
    }
  }

  false
}

// Checks each notice that the version requires, once, from back to front.
pub fn check_links(version: Version, links: [Link]) -> List<NoticeReport> {
  claim result.all(report => report.passes()) == keeps_its_notices(version, links)

  // However lax the channel's rules are, a viewer never sees a claim whose notice is left out.
  claim if result.all(report => report.passes()) {
    every notice, layer in version.layers {
      if is_required(version, links, notice) {
        any frame in version.timeline { layer.shows_in(version.picture, frame) }
      }
    }
  }

  applying = links.filter(link => link.applies_to(version))
  var reports = List<NoticeReport>()
  for index, layer in version.layers {
    reasons = applying.filter(link => link.notice == layer.name)
    prove reasons.is_empty() != is_required(version, links, index)
    if reasons.is_empty() { continue }
    claims = Set.of(reasons.filter_map(link => link.claim_layer))
    reports.push(check_notice(version, index, claims.keys()))
  }

  reports
}
