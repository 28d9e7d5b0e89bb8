// The library's entry point, which checks every version of a campaign.
import json { Json }
import ./campaign { Campaign, Channel, Crop, leaves_nothing_out }
import ./cut { Cut }
import ./link { check_links, keeps_its_notices }
import ./notice { NoticeReport }
import ./rect { Rect }
import ./span { frames_of }
import ./version { Version }

pub data Report { passes: Bool, versions: List<VersionReport> }

pub data VersionReport {
  channel: Text,
  crop: Text,
  cut: Text,
  passes: Bool,
  notices: List<NoticeReport>,  // Just the notices that this version requires.
}

pub Report is Json

spec fn cut_passes(campaign: Campaign, channel: Channel, crop: Crop, cut: Cut) -> Bool {
  if not (channel.runs_crop(crop) and channel.runs_cut(cut)) { return true }
  keeps_its_notices(make_version(campaign, channel, crop, cut), campaign.links)
}

spec fn crop_passes(campaign: Campaign, channel: Channel, crop: Crop) -> Bool {
  every cut in campaign.cuts { cut_passes(campaign, channel, crop, cut) }
}

spec fn channel_passes(campaign: Campaign, channel: Channel) -> Bool {
  every crop in campaign.crops { crop_passes(campaign, channel, crop) }
}

// Fails with a campaign.Mistake if the campaign's parts don't fit together.
pub fn check_campaign(campaign: Campaign) -> Report {
  claim if succeeds { leaves_nothing_out(campaign) }
  claim if succeeds {
    result.passes == every channel in campaign.channels { channel_passes(campaign, channel) }
  }

  campaign.validate()
  versions = campaign.channels.flat_map(channel => check_channel(campaign, channel))
  Report { passes: versions.all(version => version.passes), versions }
}

fn check_channel(campaign: Campaign, channel: Channel) -> List<VersionReport> {
  claim result.all(version => version.passes) == channel_passes(campaign, channel)

  campaign.crops.flat_map(crop => check_crop(campaign, channel, crop))
}

fn check_crop(campaign: Campaign, channel: Channel, crop: Crop) -> List<VersionReport> {
  claim result.all(version => version.passes) == crop_passes(campaign, channel, crop)

  cuts = campaign.cuts.filter(cut => channel.runs_crop(crop) and channel.runs_cut(cut))
  cuts.map(cut => check_version(campaign, channel, crop, cut))
}

fn make_version(campaign: Campaign, channel: Channel, crop: Crop, cut: Cut) -> Version {
  // The other claims here call this function, so these tie it to what the designer supplied.
  claim result.layers == campaign.master.layers and result.frame_rate == campaign.master.frame_rate
  claim result.picture == Rect { x: crop.x, y: crop.y, width: crop.width, height: crop.height }
  claim result.timeline == frames_of(cut.segments)
  claim result.limits == channel.limits and result.reading_time == channel.reading_time

  Version {
    layers: campaign.master.layers,
    frame_rate: campaign.master.frame_rate,
    picture: crop.picture(),
    timeline: cut.timeline(),
    limits: channel.limits,
    reading_time: channel.reading_time,
  }
}

fn check_version(campaign: Campaign, channel: Channel, crop: Crop, cut: Cut) -> VersionReport {
  claim result.passes
    == keeps_its_notices(make_version(campaign, channel, crop, cut), campaign.links)

  notices = check_links(make_version(campaign, channel, crop, cut), campaign.links)
  passes = notices.all(notice => notice.passes())
  VersionReport { channel: channel.name, crop: crop.name, cut: cut.name, passes, notices }
}
