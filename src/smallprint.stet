// The library's entry point, which checks every version of a campaign.
import json { Json }
import ./campaign { Campaign, Channel, Crop }
import ./cut { Cut }
import ./link { check_links }
import ./notice { NoticeReport }
import ./version { Version }

pub data Report { passes: Bool, versions: List<VersionReport> }

pub data VersionReport {
  channel: Text,
  crop: Text,
  cut: Text,
  passes: Bool,
  notices: List<NoticeReport>,  // Just the notices that this version requires.
}

pub Report is Json

// Fails with a campaign.Mistake if the campaign's parts don't fit together.
pub fn check_campaign(campaign: Campaign) -> Report {
  campaign.validate()

  var versions = List<VersionReport>()
  for channel in campaign.channels {
    for crop in campaign.crops {
      for cut in campaign.cuts {
        if channel.runs_crop(crop) and channel.runs_cut(cut) {
          versions.push(check_version(campaign, channel, crop, cut))
        }
      }
    }
  }

  Report { passes: versions.all(version => version.passes), versions }
}

fn check_version(campaign: Campaign, channel: Channel, crop: Crop, cut: Cut) -> VersionReport {
  version = Version {
    layers: campaign.master.layers,
    frame_rate: campaign.master.frame_rate,
    picture: crop.picture(),
    timeline: cut.timeline(),
    limits: channel.limits,
    reading_time: channel.reading_time,
  }

  notices = check_links(version, campaign.links)
  passes = notices.all(notice => notice.passes())
  VersionReport { channel: channel.name, crop: crop.name, cut: cut.name, passes, notices }
}
