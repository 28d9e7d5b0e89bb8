// Checks every version of a campaign.
part proofs/smallprint

import json { Json }
import ./campaign {
  Campaign, Channel, Crop, Master, has_version, notice_has_its_pace, is_for, is_valid,
  claim_is_shown, leaves_nothing_out, used_layouts,
}
import ./change { is_hidden_by }
import ./cut { Cut }
import ./layer { Layer }
import ./layout { by_hand, changes_to, lay_out }
import ./link {
  are_its_reports, check_links, is_read_during_claims, is_read_with_claims_uncovered,
  keeps_its_notices, reports_are_linked, reports_keep_to_claims,
}
import ./notice { NoticeReport }
import ./reading { TextSize, allows_for_script, has_unspaced_script, is_long_enough }
import ./rect { Dot, Rect }
import ./version { Version }

pub data Report { passes: Bool, versions: List<VersionReport> }

pub data VersionReport {
  channel: Text,
  crop: Text,
  cut: Text,
  layouts: List<Text>,  // Those that this version uses, in order.
  during_claim: Bool,   // Whether each claim has its own entry, judged on its frames.
  passes: Bool,
  notices: List<NoticeReport>,  // Just the notices that this version requires.
}

pub Report is Json

// The layers of a master that was written by hand for this one version.
spec fn layers_for(campaign: Campaign, channel: Channel, crop: Crop, cut: Cut) -> List<Layer> {
  opaque

  claim result.size == campaign.master.layers.size
  claim if used_layouts(campaign, channel, crop, cut).is_empty() {
    result == campaign.master.layers
  }

  claim every at, layer in result {
    layer == by_hand(campaign.master.layers[at], used_layouts(campaign, channel, crop, cut))
  }

  campaign.master.layers.map(layer => by_hand(layer, used_layouts(campaign, channel, crop, cut)))
}

// The version that the designer asked for. The claims use this and not `make_version`, or they'd
// follow a slip in it.
spec fn version_for(campaign: Campaign, channel: Channel, crop: Crop, cut: Cut) -> Version {
  Version {
    layers: layers_for(campaign, channel, crop, cut),
    frame_rate: campaign.master.frame_rate,
    picture: Rect { x: crop.x, y: crop.y, width: crop.width, height: crop.height },
    timeline: cut.played(),
    limits: channel.limits,
    reading_time: channel.reading_time,
  }
}

spec fn cut_passes(campaign: Campaign, channel: Channel, crop: Crop, cut: Cut) -> Bool {
  if not (channel.runs_crop(crop) and channel.runs_cut(cut)) { return true }
  keeps_its_notices(version_for(campaign, channel, crop, cut), campaign.links)
}

spec fn crop_passes(campaign: Campaign, channel: Channel, crop: Crop) -> Bool {
  every cut in campaign.cuts { cut_passes(campaign, channel, crop, cut) }
}

spec fn channel_passes(campaign: Campaign, channel: Channel) -> Bool {
  every crop in campaign.crops { crop_passes(campaign, channel, crop) }
}

// What makes one version.
spec data Choice { channel: Channel, crop: Crop, cut: Cut }

spec fn crop_choices(campaign: Campaign, channel: Channel, crop: Crop) -> List<Choice> {
  cuts = campaign.cuts.filter(cut => channel.runs_crop(crop) and channel.runs_cut(cut))
  cuts.map(cut => Choice { channel, crop, cut })
}

spec fn channel_choices(campaign: Campaign, channel: Channel) -> List<Choice> {
  campaign.crops.flat_map(crop => crop_choices(campaign, channel, crop))
}

// All of the campaign's versions: by channel, then crop, then cut.
spec fn all_choices(campaign: Campaign) -> List<Choice> {
  claim every choice in result {
    choice.channel.runs_crop(choice.crop) and choice.channel.runs_cut(choice.cut)
  }

  claim every choice in result { campaign.channels.has(choice.channel) }
  claim every choice in result {
    campaign.crops.has(choice.crop) and campaign.cuts.has(choice.cut)
  }

  campaign.channels.flat_map(channel => channel_choices(campaign, channel))
}

// No cut that a channel runs in a crop is missing from that list.
pub proof fn no_version_is_missed(campaign: Campaign, channel: Channel, crop: Crop, cut: Cut) {
  require campaign.channels.has(channel), campaign.crops.has(crop), campaign.cuts.has(cut)
  require channel.runs_crop(crop), channel.runs_cut(cut)
  claim all_choices(campaign).has(Choice { channel, crop, cut })

  prove crop_choices(campaign, channel, crop).has(Choice { channel, crop, cut })
  prove channel_choices(campaign, channel).has(Choice { channel, crop, cut })
}

// Whether the report has this version's names, its layouts, its verdict and its notices.
spec fn VersionReport.describes(self, campaign: Campaign, choice: Choice) -> Bool {
  version = version_for(campaign, choice.channel, choice.crop, choice.cut)
  @channel == choice.channel.name
    and @crop == choice.crop.name
    and @cut == choice.cut.name
    and @layouts
      == used_layouts(campaign, choice.channel, choice.crop, choice.cut).map(layout => layout.name)
    and @during_claim == choice.channel.reading_time.during_claim
    and @passes == keeps_its_notices(version, campaign.links)
    and are_its_reports(@notices, version, campaign.links)
}

spec fn describe_each(reports: [VersionReport], campaign: Campaign, choices: [Choice]) -> Bool {
  reports.size == choices.size
    and every at, report in reports { report.describes(campaign, choices[at]) }
}

// Whether the time that the report asks for suits the script that its notice is written in.
spec fn suits_its_script(report: NoticeReport, campaign: Campaign, choice: Choice) -> Bool {
  Choice { channel, crop, cut } = choice
  rate = campaign.master.frame_rate
  every layer in layers_for(campaign, channel, crop, cut) {
    if layer.name == report.notice and layer.text is some(text) {
      allows_for_script(channel.reading_time, text.content, rate, report.required_frames)
    }
  }
}

spec fn VersionReport.keeps_to_claims(self, campaign: Campaign, choice: Choice) -> Bool {
  version = version_for(campaign, choice.channel, choice.crop, choice.cut)
  every report in @notices {
    is_read_during_claims(report, version) and is_read_with_claims_uncovered(report, version)
  }
}

// Whether the layer ever draws a dot that someone watching the whole master would be shown.
spec fn is_ever_drawn(layer: Layer, master: Master) -> Bool {
  any frame in 0..master.frames {
    layer.pose_at(frame) is some(pose) and any dot: Dot {
      pose.box.has(dot) and 0 <= dot.x < master.width.units and 0 <= dot.y < master.height.units
    }
  }
}

// Whether the version's layouts leave each linked claim somewhere in the master, or else hide it.
spec fn loses_no_claim(campaign: Campaign, choice: Choice) -> Bool {
  layouts = used_layouts(campaign, choice.channel, choice.crop, choice.cut)
  every layer in campaign.master.layers {
    if any link in campaign.links { link.claim_layer == layer.name } {
      is_ever_drawn(by_hand(layer, layouts), campaign.master)
        or is_hidden_by(changes_to(layer.name, layouts))
    }
  }
}

// Fails with a Mistake if the campaign's parts don't fit together.
pub fn check_campaign(campaign: Campaign) -> Report {
  claim succeeds == is_valid(campaign)
  claim if succeeds { leaves_nothing_out(campaign) }
  claim if succeeds {
    result.passes == every channel in campaign.channels { channel_passes(campaign, channel) }
  }

  // No version is dropped, repeated, mislabeled or given another's notices.
  claim if succeeds {
    describe_each(result.versions, campaign, all_choices(campaign))
  }

  // A notice that has no spaces between its words is never timed by its words alone.
  claim if succeeds {
    every at, version in result.versions {
      every report in version.notices {
        suits_its_script(report, campaign, all_choices(campaign)[at])
      }
    }
  }

  // Where a channel asks for it, a frame without a claim never counts toward reading its notice.
  // Nor does one on which an opaque layer hides the whole claim.
  claim if succeeds {
    every at, version in result.versions {
      if version.during_claim { version.keeps_to_claims(campaign, all_choices(campaign)[at]) }
    }
  }

  // A limit that's so slight that anything would meet it never gets a report.
  claim if succeeds {
    every channel in campaign.channels { channel.limits.are_off_or_in_force() }
  }

  // A claim that's nowhere in the master never gets a report, since its notice would go unchecked.
  claim if succeeds {
    every link in campaign.links {
      every layer in campaign.master.layers {
        if link.claim_layer == layer.name { is_ever_drawn(layer, campaign.master) }
      }
    }
  }

  // Nor does one that a layout loses by a slip.
  claim if succeeds {
    every choice in all_choices(campaign) { loses_no_claim(campaign, choice) }
  }

  campaign.validate()
  proof versions_lose_no_claim(campaign, all_choices(campaign))
  versions = campaign.channels.flat_map(channel => check_channel(campaign, channel))
  proof lists_line_up(
    campaign,
    campaign.channels,
    channel => check_channel(campaign, channel),
    channel => channel_choices(campaign, channel),
  )
  proof versions_suit_scripts(campaign, versions, all_choices(campaign))
  proof versions_are_read_during_claims(campaign, versions, all_choices(campaign))
  Report { passes: versions.all(version => version.passes), versions }
}

fn check_channel(campaign: Campaign, channel: Channel) -> List<VersionReport> {
  claim result.all(version => version.passes) == channel_passes(campaign, channel)
  claim describe_each(result, campaign, channel_choices(campaign, channel))

  versions = campaign.crops.flat_map(crop => check_crop(campaign, channel, crop))
  proof lists_line_up(
    campaign,
    campaign.crops,
    crop => check_crop(campaign, channel, crop),
    crop => crop_choices(campaign, channel, crop),
  )
  versions
}

fn check_crop(campaign: Campaign, channel: Channel, crop: Crop) -> List<VersionReport> {
  claim result.all(version => version.passes) == crop_passes(campaign, channel, crop)
  claim describe_each(result, campaign, crop_choices(campaign, channel, crop))

  cuts = campaign.cuts.filter(cut => channel.runs_crop(crop) and channel.runs_cut(cut))
  cuts.map(cut => check_version(campaign, channel, crop, cut))
}

fn make_version(
  campaign: Campaign,
  layers: [Layer],
  channel: Channel,
  crop: Crop,
  cut: Cut,
) -> Version {
  claim if layers == layers_for(campaign, channel, crop, cut) {
    identical(result, version_for(campaign, channel, crop, cut))
  }

  Version {
    layers,
    frame_rate: campaign.master.frame_rate,
    picture: crop.picture(),
    timeline: cut.timeline(),
    limits: channel.limits,
    reading_time: channel.reading_time,
  }
}

fn check_version(campaign: Campaign, channel: Channel, crop: Crop, cut: Cut) -> VersionReport {
  claim result.describes(campaign, Choice { channel, crop, cut })
  claim result.passes
    == keeps_its_notices(version_for(campaign, channel, crop, cut), campaign.links)

  used = campaign.layouts_for(channel, crop, cut)

  // A version that has no layout reads the master's own layers, which saves copying them.
  layers: [Layer] = if used.is_empty() {
    campaign.master.layers
  } else {
    lay_out(campaign.master.layers, used)
  }

  notices = check_links(make_version(campaign, layers, channel, crop, cut), campaign.links)
  layouts = used.map(layout => layout.name)
  passes = notices.all(notice => notice.passes())
  VersionReport {
    channel: channel.name,
    crop: crop.name,
    cut: cut.name,
    layouts,
    during_claim: channel.reading_time.during_claim,
    passes,
    notices,
  }
}

// A version's report is what it would get from a master that was written that way by hand.
pub proof fn same_as_by_hand(
  campaign: Campaign,
  written: Campaign,
  channel: Channel,
  crop: Crop,
  cut: Cut,
) {
  require written.layouts.is_empty(), written.links == campaign.links
  require written.master.frame_rate == campaign.master.frame_rate
  require written.master.layers == layers_for(campaign, channel, crop, cut)
  claim if check_version(campaign, channel, crop, cut) returns report {
    if check_version(written, channel, crop, cut) returns expected {
      report.passes == expected.passes and report.notices == expected.notices
    }
  }
}

// A layout never affects a version that doesn't use it, wherever it is in the list.
pub proof fn other_layouts_change_nothing(
  campaign: Campaign,
  fewer: Campaign,
  at: Size,
  channel: Channel,
  crop: Crop,
  cut: Cut,
) {
  require at < campaign.layouts.size, not is_for(campaign.layouts[at], channel, crop, cut)
  require fewer.layouts == campaign.layouts.without(at)
  require fewer.master == campaign.master, fewer.links == campaign.links
  claim if check_version(campaign, channel, crop, cut) returns report {
    if check_version(fewer, channel, crop, cut) returns expected { report == expected }
  }

  prove used_layouts(campaign, channel, crop, cut) == used_layouts(fewer, channel, crop, cut)
}

// What the other channels ask for never affects a version.
pub proof fn other_channels_change_nothing(
  campaign: Campaign,
  other: Campaign,
  channel: Channel,
  crop: Crop,
  cut: Cut,
) {
  require other.master == campaign.master, other.links == campaign.links
  require other.layouts == campaign.layouts
  claim if check_version(campaign, channel, crop, cut) returns report {
    if check_version(other, channel, crop, cut) returns expected { report == expected }
  }
}
