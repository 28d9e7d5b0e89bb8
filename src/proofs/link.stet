// A rule that compares two versions, and then the lemmas behind check_links's claims.
part of link

// Covering a claim never frees a version from its notice, whatever layers are added and wherever.
pub proof fn more_layers_free_no_notice(version: Version, covered: Version, link: Link) {
  require covered.picture == version.picture, covered.timeline == version.timeline
  require every layer in version.layers { covered.layers.has(layer) }
  require covered.layers.all_distinct(layer => layer.name)
  claim if applies(link, version) { applies(link, covered) }
}

spec fn is_called_for(version: Version, links: [Link], entry: Entry) -> Bool {
  entry.fits(version) and any link in links {
    link.notice == version.layers[entry.notice].name
      and applies(link, version)
      and judged_during(link, version) == entry.during
  }
}

proof fn notice_has_its_entries(version: Version, links: [Link], notice: Size, entry: Entry) {
  claim entries_of(version, links, notice).has(entry)
    == (entry.notice == notice and is_called_for(version, links, entry))
}

proof fn version_has_its_entries(version: Version, links: [Link], end: Size, entry: Entry) {
  claim required_entries(version, links, end).has(entry)
    == (entry.notice < end and is_called_for(version, links, entry))

  if end > 0 {
    version_has_its_entries(version, links, end - 1, entry)
    notice_has_its_entries(version, links, end - 1, entry)
  }
}

proof fn one_more_notice(version: Version, links: [Link], notice: Size) {
  claim required_entries(version, links, notice + 1)
    == required_entries(version, links, notice) + entries_of(version, links, notice)
}

proof fn joined_reports_line_up(
  earlier: [NoticeReport],
  added: [NoticeReport],
  version: Version,
  links: [Link],
  notice: Size,
) {
  require describe_each(earlier, version, links, required_entries(version, links, notice))
  require describe_each(added, version, links, entries_of(version, links, notice))
  claim describe_each(earlier + added, version, links, required_entries(version, links, notice + 1))

  one_more_notice(version, links, notice)
}

// Each report is about a notice that some link names.
internal proof fn reports_are_linked(reports: [NoticeReport], version: Version, links: [Link]) {
  require are_its_reports(reports, version, links)
  claim every at, report in reports {
    any entry: Entry {
      entry.fits(version)
        and report.describes(version, entry)
        and any link in links { link.notice == version.layers[entry.notice].name }
    }
  } by {
    version_has_its_entries(
      version,
      links,
      version.layers.size,
      required_entries(version, links, version.layers.size)[at],
    )
  }
}

proof fn reports_give_verdict(reports: [NoticeReport], version: Version, links: [Link]) {
  require are_its_reports(reports, version, links)
  claim reports.all(report => report.passes()) == keeps_its_notices(version, links)

  spec entries = required_entries(version, links, version.layers.size)
  prove every entry: Entry { entries.has(entry) == is_called_for(version, links, entry) } by {
    version_has_its_entries(version, links, version.layers.size, entry)
  }

  prove every at, report in reports { report.passes() == can_be_read(version, entries[at]) }
  prove reports.all(report => report.passes())
    == every entry in entries { can_be_read(version, entry) }
  prove every entry in entries { is_called_for(version, links, entry) }
  prove every notice, layer in version.layers {
    every link in links {
      if link.notice == layer.name and applies(link, version) {
        entries.has(Entry { notice, during: judged_during(link, version) })
      }
    }
  }
}

proof fn kept_notices_are_seen(version: Version, links: [Link]) {
  claim every notice, layer in version.layers {
    if keeps_its_notices(version, links) and is_required(version, links, notice) {
      any frame in version.timeline { layer.shows_in(version.picture, frame) }
    }
  }

  claim if keeps_its_notices(version, links) and version.reading_time.during_claim {
    shows_notices_with_claims(version, links)
  }

  prove every entry: Entry {
    if entry.fits(version) and can_be_read(version, entry) {
      any position, frame in version.timeline {
        is_judged(version, entry, position)
          and version.layers[entry.notice].shows_in(version.picture, frame)
      }
    }
  } by {
    read_notice_is_seen(version, entry)
  }

  prove every link in links {
    every notice, layer in version.layers {
      if keeps_its_notices(version, links)
          and version.reading_time.during_claim
          and link.notice == layer.name
          and link.claim_layer is some(name)
          and applies(link, version) {
        are_seen_together(version, layer, name)
      }
    }
  } by {
    read_notice_meets_claim(version, Entry { notice, during: claim_of(link, version) })
  }
}

proof fn read_notice_meets_claim(version: Version, entry: Entry) {
  claim if entry.fits(version) and can_be_read(version, entry) and entry.during is some(at) {
    are_seen_together(version, version.layers[entry.notice], version.layers[at].name)
  }

  read_notice_is_seen(version, entry)
}

proof fn names_one_claim(
  report: NoticeReport,
  version: Version,
  links: [Link],
  notice: Size,
  link: Link,
) {
  require version.reading_time.during_claim
  require links.has(link), link.notice == report.notice, applies(link, version)
  require if link.claim_layer is some(name) {
    report.claims == [name]
  } else {
    report.claims.is_empty()
  }

  claim names_its_claims(report, version, links, Entry { notice, during: claim_of(link, version) })
}

// Reports that are right for a notice's own links are right for all of the campaign's.
proof fn other_links_add_nothing(
  reports: [NoticeReport],
  version: Version,
  links: [Link],
  notice: Size,
) {
  require is_required(version, links, notice)

  spec reasons = reasons_for(version, links, version.layers[notice].name)

  require describe_each(reports, version, reasons, entries_for(version, notice, reasons))

  claim describe_each(reports, version, links, entries_of(version, links, notice))

  spec entries = entries_for(version, notice, reasons)
  prove every at, report in reports {
    entries[at].notice == notice and report.notice == version.layers[notice].name
  }
}

internal proof fn reports_keep_to_claims(reports: [NoticeReport], version: Version, links: [Link]) {
  require are_its_reports(reports, version, links)
  claim every at, report in reports {
    if version.reading_time.during_claim { is_read_with_claims_in_view(report, version) }
  } by {
    report_keeps_to_claim(
      report,
      version,
      links,
      required_entries(version, links, version.layers.size)[at],
    )
  }
}

proof fn report_keeps_to_claim(
  report: NoticeReport,
  version: Version,
  links: [Link],
  entry: Entry,
) {
  require version.reading_time.during_claim, entry.fits(version)
  require report.describes(version, entry), names_its_claims(report, version, links, entry)
  claim is_read_with_claims_in_view(report, version)

  prove every position, frame in version.timeline {
    if entry.during is some(at)
        and is_judged(version, entry, position)
        and is_readable(version, entry, position) {
      is_in_view(version, version.layers[at].name, frame)
    }
  } by {
    read_claim_is_in_view(version, entry, position)
  }
}

proof fn read_claim_is_in_view(version: Version, entry: Entry, position: Size) {
  require entry.fits(version), position < version.timeline.size
  require is_judged(version, entry, position), is_readable(version, entry, position)
  claim if entry.during is some(at) {
    is_in_view(version, version.layers[at].name, version.timeline[position])
  }
}
