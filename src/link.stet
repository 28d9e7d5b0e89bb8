// Links from claims to their notices, which decide the notices that a version has to show.
import json { Json }
import ./notice { NoticeReport, check_notice }
import ./version { Version }

// Both are names of layers. With no claim, the notice is required in every version.
pub data Link { claim_layer: Text? = none, notice: Text }

pub Link is Json { claim_layer as "claim" }

fn Link.applies_to(self, version: Version) -> Bool {
  name = @claim_layer else return true
  for index, layer in version.layers {
    if layer.name != name { continue }
    for position in 0..version.timeline.size {
      if version.shows(index, position) { return true }
    }
  }

  false
}

// Checks each notice that the version requires, once, from back to front.
pub fn check_links(version: Version, links: [Link]) -> List<NoticeReport> {
  applying = links.filter(link => link.applies_to(version))
  var reports = List<NoticeReport>()
  for index, layer in version.layers {
    reasons = applying.filter(link => link.notice == layer.name)
    if reasons.is_empty() { continue }
    reports.push(check_notice(version, index, reasons.filter_map(link => link.claim_layer)))
  }

  reports
}
