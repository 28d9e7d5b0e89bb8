// Links from claims to their notices, which decide the notices that a version has to show.
part specs/link, proofs/link

import json { Json }
import ./entry { Entry, is_judged }
import ./fault { is_readable }
import ./layer { Layer }
import ./notice { NoticeReport, can_be_read, check_notice, read_notice_is_seen }
import ./rect { Dot, Rect }
import ./units { Frame }
import ./version { Version }

// Both are names of layers. With no claim, the notice is required in every version.
pub data Link { claim_layer: Text? = none, notice: Text }

pub Link is Json { claim_layer as "claim" }

// Checks each notice that the version requires, from back to front.
pub fn check_links(version: Version, links: [Link]) -> List<NoticeReport> {
  claim are_its_reports(result, version, links)
  claim result.all(report => report.passes()) == keeps_its_notices(version, links)

  // However lax the channel's rules are, a viewer never sees a claim whose notice is left out.
  claim if result.all(report => report.passes()) {
    every notice, layer in version.layers {
      if is_required(version, links, notice) {
        any frame in version.timeline { layer.shows_in(version.picture, frame) }
      }
    }
  }

  // Where the channel asks for it, the two are on screen together.
  claim if version.reading_time.during_claim and result.all(report => report.passes()) {
    shows_notices_with_claims(version, links)
  }

  applying = links.filter(link => link.applies_to(version))
  var reports = List<NoticeReport>()
  for index, layer in version.layers {
    invariant describe_each(reports, version, links, required_entries(version, links, index))

    reasons = applying.filter(link => link.notice == layer.name)
    if reasons.is_empty() { continue }
    checked = check_entries(version, index, reasons)
    proof other_links_add_nothing(checked, version, links, index)
    proof joined_reports_line_up(reports, checked, version, links, index)
    reports.append(checked)
  }

  proof reports_give_verdict(reports, version, links)
  proof kept_notices_are_seen(version, links)
  reports
}

// Whether the version keeps the link's claim, or it has none.
fn Link.applies_to(self, version: Version) -> Bool {
  claim result == applies(self, version)

  if @claim_layer is none { return true }
  claim_layer = @find_claim(version) else return false
  any position in 0..version.timeline.size { version.shows(claim_layer, position) }
}

// Checks one notice for the links that require it: all at once, or else during each one's claim.
fn check_entries(version: Version, notice: Size, reasons: [Link]) -> List<NoticeReport> {
  proved require notice < version.layers.size
  proved require every link in reasons {
    link.notice == version.layers[notice].name and applies(link, version)
  }

  claim describe_each(result, version, reasons, entries_for(version, notice, reasons))

  if not version.reading_time.during_claim {
    return [
      NoticeReport { ..check_notice(version, Entry { notice }), claims: claim_names(reasons) },
    ]
  }

  prove every link in first_of_each(reasons) { reasons.has(link) }
  reports = without_repeats(reasons)
    .map(link => check_notice(version, Entry { notice, during: link.find_claim(version) }))
  prove every at, report in reports {
    names_its_claims(report, version, reasons, Entry {
      notice,
      during: claim_of(first_of_each(reasons)[at], version),
    })
  } by {
    names_one_claim(report, version, reasons, notice, first_of_each(reasons)[at])
  }

  reports
}

// Returns the index of the link's claim. No two layers of a valid campaign share a name.
fn Link.find_claim(self, version: Version) -> Size? {
  claim result == claim_of(self, version)

  name = try @claim_layer
  version.layers.find_where(layer => layer.name == name)
}

fn without_repeats(links: [Link]) -> List<Link> {
  claim result == first_of_each(links)

  var distinct = List<Link>()
  for link in links { distinct.push_unique(link) }
  distinct
}

fn claim_names(links: [Link]) -> List<Text> {
  claim result.all_distinct(name => name)
  claim every name: Text {
    result.has(name) == any link in links { link.claim_layer == name }
  }

  Set.of(links.filter_map(link => link.claim_layer)).keys()
}
