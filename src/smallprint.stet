// Checks every version of a campaign.
part proofs/smallprint

import json { Json }
import ./campaign {
  Campaign, Master, claim_is_shown, is_valid, leaves_nothing_out, notice_has_its_pace,
}
import ./change { is_hidden_by }
import ./choice {
  Choice, all_choices, choices_in, has_version, is_for, layouts_for, no_version_is_missed,
  used_layouts,
}
import ./layer { Layer }
import ./layout { by_hand, changes_to, lay_out }
import ./link {
  are_its_reports, check_links, is_read_during_claims, is_read_with_claims_uncovered,
  keeps_its_notices, reports_are_linked, reports_keep_to_claims,
}
import ./notice { NoticeReport }
import ./reading { allows_for_script, has_unspaced_script }
import ./rect { Dot, Rect }
import ./version { Version }

pub data Report { passes: Bool, versions: List<VersionReport> }

pub data VersionReport {
  channel: Text,
  crop: Text,
  cut: Text,
  layouts: List<Text>,  // Those that this version uses, in order.
  during_claim: Bool,   // Whether each claim has its own entry, judged on its frames.
  passes: Bool,
  notices: List<NoticeReport>,  // Just the notices that this version requires.
}

pub Report is Json

// The layers of a master that was written by hand for this one version.
spec fn layers_for(campaign: Campaign, choice: Choice) -> List<Layer> {
  opaque

  claim result.size == campaign.master.layers.size
  claim if used_layouts(campaign, choice).is_empty() { result == campaign.master.layers }

  claim every at, layer in result {
    layer == by_hand(campaign.master.layers[at], used_layouts(campaign, choice))
  }

  campaign.master.layers.map(layer => by_hand(layer, used_layouts(campaign, choice)))
}

// The version that the designer asked for. The claims use this and not `make_version`, or they'd
// follow a slip in it.
spec fn version_for(campaign: Campaign, choice: Choice) -> Version {
  Version {
    layers: layers_for(campaign, choice),
    frame_rate: campaign.master.frame_rate,
    picture: Rect {
      x: choice.crop.x,
      y: choice.crop.y,
      width: choice.crop.width,
      height: choice.crop.height,
    },
    timeline: choice.cut.played(),
    limits: choice.channel.limits,
    reading_time: choice.channel.reading_time,
  }
}

// Whether the report has this version's names, its layouts, its verdict and its notices.
spec fn VersionReport.describes(self, campaign: Campaign, choice: Choice) -> Bool {
  version = version_for(campaign, choice)
  @channel == choice.channel.name
    and @crop == choice.crop.name
    and @cut == choice.cut.name
    and @layouts == used_layouts(campaign, choice).map(layout => layout.name)
    and @during_claim == choice.channel.reading_time.during_claim
    and @passes == keeps_its_notices(version, campaign.links)
    and are_its_reports(@notices, version, campaign.links)
}

spec fn describe_each(reports: [VersionReport], campaign: Campaign, choices: [Choice]) -> Bool {
  reports.size == choices.size
    and every at, report in reports { report.describes(campaign, choices[at]) }
}

// Whether the time that the report asks for suits the script that its notice is written in.
spec fn suits_its_script(report: NoticeReport, campaign: Campaign, choice: Choice) -> Bool {
  rate = campaign.master.frame_rate
  every layer in layers_for(campaign, choice) {
    if layer.name == report.notice and layer.text is some(text) {
      allows_for_script(choice.channel.reading_time, text.content, rate, report.required_frames)
    }
  }
}

spec fn VersionReport.keeps_to_claims(self, campaign: Campaign, choice: Choice) -> Bool {
  version = version_for(campaign, choice)
  every report in @notices {
    is_read_during_claims(report, version) and is_read_with_claims_uncovered(report, version)
  }
}

// Whether the layer ever draws a dot that someone watching the whole master would be shown.
spec fn is_ever_drawn(layer: Layer, master: Master) -> Bool {
  any frame in 0..master.frames {
    layer.pose_at(frame) is some(pose) and any dot: Dot {
      pose.box.has(dot) and 0 <= dot.x < master.width.units and 0 <= dot.y < master.height.units
    }
  }
}

// Whether the version's layouts leave each linked claim somewhere in the master, or else hide it.
spec fn loses_no_claim(campaign: Campaign, choice: Choice) -> Bool {
  layouts = used_layouts(campaign, choice)
  every layer in campaign.master.layers {
    if any link in campaign.links { link.claim_layer == layer.name } {
      is_ever_drawn(by_hand(layer, layouts), campaign.master)
        or is_hidden_by(changes_to(layer.name, layouts))
    }
  }
}

// Fails with a Mistake if the campaign's parts don't fit together.
pub fn check_campaign(campaign: Campaign) -> Report {
  claim succeeds == is_valid(campaign)
  claim if succeeds { leaves_nothing_out(campaign) }
  claim if succeeds {
    result.passes == every choice: Choice {
      if has_version(campaign, choice) {
        keeps_its_notices(version_for(campaign, choice), campaign.links)
      }
    }
  }

  // No version is dropped, repeated, mislabeled or given another's notices.
  claim if succeeds {
    describe_each(result.versions, campaign, all_choices(campaign))
  }

  // A notice that has no spaces between its words is never timed by its words alone.
  claim if succeeds {
    every at, version in result.versions {
      every report in version.notices {
        suits_its_script(report, campaign, all_choices(campaign)[at])
      }
    }
  }

  // Where a channel asks for it, a frame without a claim never counts toward reading its notice.
  // Nor does one on which an opaque layer hides the whole claim.
  claim if succeeds {
    every at, version in result.versions {
      if version.during_claim { version.keeps_to_claims(campaign, all_choices(campaign)[at]) }
    }
  }

  // A limit that's so slight that anything would meet it never gets a report.
  claim if succeeds {
    every channel in campaign.channels { channel.limits.are_off_or_in_force() }
  }

  // A claim that's nowhere in the master never gets a report, since its notice would go unchecked.
  claim if succeeds {
    every link in campaign.links {
      every layer in campaign.master.layers {
        if link.claim_layer == layer.name { is_ever_drawn(layer, campaign.master) }
      }
    }
  }

  // Nor does one that a layout loses by a slip.
  claim if succeeds {
    every choice in all_choices(campaign) { loses_no_claim(campaign, choice) }
  }

  campaign.validate()
  proof versions_lose_no_claim(campaign, all_choices(campaign))
  versions = choices_in(campaign).map(choice => check_version(campaign, choice))
  proof versions_give_verdict(campaign, versions)
  proof versions_suit_scripts(campaign, versions, all_choices(campaign))
  proof versions_are_read_during_claims(campaign, versions, all_choices(campaign))
  Report { passes: versions.all(version => version.passes), versions }
}

fn make_version(campaign: Campaign, layers: [Layer], choice: Choice) -> Version {
  claim if layers == layers_for(campaign, choice) {
    identical(result, version_for(campaign, choice))
  }

  Version {
    layers,
    frame_rate: campaign.master.frame_rate,
    picture: choice.crop.picture(),
    timeline: choice.cut.timeline(),
    limits: choice.channel.limits,
    reading_time: choice.channel.reading_time,
  }
}

fn check_version(campaign: Campaign, choice: Choice) -> VersionReport {
  claim result.describes(campaign, choice)
  claim result.passes == keeps_its_notices(version_for(campaign, choice), campaign.links)

  used = layouts_for(campaign, choice)

  // A version that has no layout reads the master's own layers, which saves copying them.
  layers: [Layer] = if used.is_empty() {
    campaign.master.layers
  } else {
    lay_out(campaign.master.layers, used)
  }

  notices = check_links(make_version(campaign, layers, choice), campaign.links)
  layouts = used.map(layout => layout.name)
  passes = notices.all(notice => notice.passes())
  VersionReport {
    channel: choice.channel.name,
    crop: choice.crop.name,
    cut: choice.cut.name,
    layouts,
    during_claim: choice.channel.reading_time.during_claim,
    passes,
    notices,
  }
}

// A version's report is what it would get from a master that was written that way by hand.
pub proof fn same_as_by_hand(campaign: Campaign, written: Campaign, choice: Choice) {
  require written.layouts.is_empty(), written.links == campaign.links
  require written.master.frame_rate == campaign.master.frame_rate
  require written.master.layers == layers_for(campaign, choice)
  claim if check_version(campaign, choice) returns report {
    if check_version(written, choice) returns expected {
      report.passes == expected.passes and report.notices == expected.notices
    }
  }
}

// A layout never affects a version that doesn't use it, wherever it is in the list.
pub proof fn other_layouts_change_nothing(
  campaign: Campaign,
  fewer: Campaign,
  at: Size,
  choice: Choice,
) {
  require at < campaign.layouts.size, not is_for(campaign.layouts[at], choice)
  require fewer.layouts == campaign.layouts.without(at)
  require fewer.master == campaign.master, fewer.links == campaign.links
  claim if check_version(campaign, choice) returns report {
    if check_version(fewer, choice) returns expected { report == expected }
  }

  prove used_layouts(campaign, choice) == used_layouts(fewer, choice)
}

// What the other channels ask for never affects a version.
pub proof fn other_channels_change_nothing(campaign: Campaign, other: Campaign, choice: Choice) {
  require other.master == campaign.master, other.links == campaign.links
  require other.layouts == campaign.layouts
  claim if check_version(campaign, choice) returns report {
    if check_version(other, choice) returns expected { report == expected }
  }
}
