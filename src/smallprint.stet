// Checks every version of a campaign.
part specs/smallprint, proofs/smallprint

import json { Json }
import ./campaign {
  Campaign, Master, claim_is_shown, is_valid, leaves_nothing_out, notice_has_its_pace,
}
import ./change { is_hidden_by }
import ./choice {
  Choice, all_choices, choices_in, has_version, is_for, layouts_for, no_version_is_missed,
  used_layouts,
}
import ./layer { Layer }
import ./layout { by_hand, changes_to, lay_out }
import ./link {
  are_its_reports, check_links, is_read_with_claims_in_view, keeps_its_notices, reports_are_linked,
  reports_keep_to_claims,
}
import ./notice { NoticeReport }
import ./reading { allows_for_script, has_unspaced_script }
import ./rect { Dot, Rect }
import ./version { Version }

pub data Report { passes: Bool, versions: List<VersionReport> }

pub data VersionReport {
  channel: Text,
  crop: Text,
  cut: Text,
  layouts: List<Text>,  // Those that this version uses, in order.
  during_claim: Bool,   // Whether each claim has its own entry, judged on its frames.
  passes: Bool,
  notices: List<NoticeReport>,  // Just the notices that this version requires.
}

pub Report is Json

// Fails with a Mistake if the campaign's parts don't fit together.
pub fn check_campaign(campaign: Campaign) -> Report {
  claim succeeds == is_valid(campaign)
  claim if succeeds { leaves_nothing_out(campaign) }
  claim if succeeds {
    result.passes == every choice: Choice {
      if has_version(campaign, choice) {
        keeps_its_notices(version_for(campaign, choice), campaign.links)
      }
    }
  }

  // No version is dropped, repeated, mislabeled or given another's notices.
  claim if succeeds {
    describe_each(result.versions, campaign, all_choices(campaign))
  }

  // A notice that has no spaces between its words is never timed by its words alone.
  claim if succeeds {
    every at, version in result.versions {
      every report in version.notices {
        suits_its_script(report, campaign, all_choices(campaign)[at])
      }
    }
  }

  // Where a channel asks for it, a frame without a claim never counts toward reading its notice.
  // Nor does one on which an opaque layer covers the whole claim.
  claim if succeeds {
    every at, version in result.versions {
      if version.during_claim { version.keeps_to_claims(campaign, all_choices(campaign)[at]) }
    }
  }

  // A limit that's so slight that anything would meet it never gets a report.
  claim if succeeds {
    every channel in campaign.channels { channel.limits.are_off_or_in_force() }
  }

  // A claim that's nowhere in the master never gets a report, since its notice would go unchecked.
  claim if succeeds {
    every link in campaign.links {
      every layer in campaign.master.layers {
        if link.claim_layer == layer.name { is_ever_drawn(layer, campaign.master) }
      }
    }
  }

  // Nor does one that a layout loses by a slip.
  claim if succeeds {
    every choice in all_choices(campaign) { loses_no_claim(campaign, choice) }
  }

  campaign.validate()
  proof versions_lose_no_claim(campaign, all_choices(campaign))
  versions = choices_in(campaign).map(choice => check_version(campaign, choice))
  proof versions_give_verdict(campaign, versions)
  proof versions_suit_scripts(campaign, versions, all_choices(campaign))
  proof versions_are_read_during_claims(campaign, versions, all_choices(campaign))
  Report { passes: versions.all(version => version.passes), versions }
}

fn check_version(campaign: Campaign, choice: Choice) -> VersionReport {
  claim result.describes(campaign, choice)
  claim result.passes == keeps_its_notices(version_for(campaign, choice), campaign.links)

  used = layouts_for(campaign, choice)

  // A version that has no layout reads the master's own layers, which saves copying them.
  layers: [Layer] = if used.is_empty() {
    campaign.master.layers
  } else {
    lay_out(campaign.master.layers, used)
  }

  notices = check_links(make_version(campaign, layers, choice), campaign.links)
  layouts = used.map(layout => layout.name)
  passes = notices.all(notice => notice.passes())
  VersionReport {
    channel: choice.channel.name,
    crop: choice.crop.name,
    cut: choice.cut.name,
    layouts,
    during_claim: choice.channel.reading_time.during_claim,
    passes,
    notices,
  }
}

fn make_version(campaign: Campaign, layers: [Layer], choice: Choice) -> Version {
  claim if layers == layers_for(campaign, choice) {
    identical(result, version_for(campaign, choice))
  }

  Version {
    layers,
    frame_rate: campaign.master.frame_rate,
    picture: choice.crop.picture(),
    timeline: choice.cut.timeline(),
    limits: choice.channel.limits,
    reading_time: choice.channel.reading_time,
  }
}
