// What a right report on a campaign is, in the words that check_campaign's claims use.
part of smallprint

// The layers of a master that was written by hand for this one version.
spec fn layers_for(campaign: Campaign, choice: Choice) -> List<Layer> {
  opaque

  claim result.size == campaign.master.layers.size
  claim if used_layouts(campaign, choice).is_empty() { result == campaign.master.layers }

  claim every at, layer in result {
    layer == by_hand(campaign.master.layers[at], used_layouts(campaign, choice))
  }

  campaign.master.layers.map(layer => by_hand(layer, used_layouts(campaign, choice)))
}

// The version that the designer asked for. The claims use this and not `make_version`, or they'd
// follow a slip in it.
spec fn version_for(campaign: Campaign, choice: Choice) -> Version {
  Version {
    layers: layers_for(campaign, choice),
    frame_rate: campaign.master.frame_rate,
    picture: Rect {
      x: choice.crop.x,
      y: choice.crop.y,
      width: choice.crop.width,
      height: choice.crop.height,
    },
    timeline: choice.cut.played(),
    limits: choice.channel.limits,
    reading_time: choice.channel.reading_time,
  }
}

// Whether the report has this version's names, its layouts, its verdict and its notices.
spec fn VersionReport.describes(self, campaign: Campaign, choice: Choice) -> Bool {
  version = version_for(campaign, choice)
  @channel == choice.channel.name
    and @crop == choice.crop.name
    and @cut == choice.cut.name
    and @layouts == used_layouts(campaign, choice).map(layout => layout.name)
    and @during_claim == choice.channel.reading_time.during_claim
    and @passes == keeps_its_notices(version, campaign.links)
    and are_its_reports(@notices, version, campaign.links)
}

spec fn describe_each(reports: [VersionReport], campaign: Campaign, choices: [Choice]) -> Bool {
  reports.size == choices.size
    and every at, report in reports { report.describes(campaign, choices[at]) }
}

// Whether the time that the report asks for suits the script that its notice is written in.
spec fn suits_its_script(report: NoticeReport, campaign: Campaign, choice: Choice) -> Bool {
  rate = campaign.master.frame_rate
  every layer in layers_for(campaign, choice) {
    if layer.name == report.notice and layer.text is some(text) {
      allows_for_script(choice.channel.reading_time, text.content, rate, report.required_frames)
    }
  }
}

spec fn VersionReport.keeps_to_claims(self, campaign: Campaign, choice: Choice) -> Bool {
  version = version_for(campaign, choice)
  every report in @notices { is_read_with_claims_in_view(report, version) }
}

// Whether the layer ever draws a dot that someone watching the whole master would be shown.
spec fn is_ever_drawn(layer: Layer, master: Master) -> Bool {
  any frame in 0..master.frames {
    layer.pose_at(frame) is some(pose) and any dot: Dot {
      pose.box.has(dot) and 0 <= dot.x < master.width.units and 0 <= dot.y < master.height.units
    }
  }
}

// Whether the version's layouts leave each linked claim somewhere in the master, or else hide it.
spec fn loses_no_claim(campaign: Campaign, choice: Choice) -> Bool {
  layouts = used_layouts(campaign, choice)
  every layer in campaign.master.layers {
    if any link in campaign.links { link.claim_layer == layer.name } {
      is_ever_drawn(by_hand(layer, layouts), campaign.master)
        or is_hidden_by(changes_to(layer.name, layouts))
    }
  }
}
