// What it means for a campaign's parts to fit together, in the words that validation's claims use.
part of campaign

// Whether the campaign has no Mistake.
pub spec fn is_valid(campaign: Campaign) -> Bool {
  not campaign.channels.is_empty()
    and campaign.master.layers.all_distinct(layer => layer.name)
    and campaign.crops.all_distinct(crop => crop.name)
    and campaign.cuts.all_distinct(cut => cut.name)
    and campaign.channels.all_distinct(channel => channel.name)
    and campaign.layouts.all_distinct(layout => layout.name)
    and (every link in campaign.links { is_valid_link(campaign, link) })
    and (every channel in campaign.channels { is_valid_channel(campaign, channel) })
    and (every crop in campaign.crops { is_valid_crop(campaign, crop) })
    and (every cut in campaign.cuts { is_valid_cut(campaign, cut) })
    and (every layer in campaign.master.layers { is_shown_or_no_claim(campaign, layer) })
    and (every layout in campaign.layouts { is_valid_layout(campaign, layout) })
    and (every channel in campaign.channels { has_valid_versions(campaign, channel) })
}

// Whether every link names real layers, and every crop and every cut is part of some version.
pub spec fn leaves_nothing_out(campaign: Campaign) -> Bool {
  (every link in campaign.links { names_real_layers(link, campaign.master.layers) })
    and (every channel in campaign.channels { has_versions(campaign, channel) })
    and (every crop in campaign.crops { campaign.channels.any(channel => channel.runs_crop(crop)) })
    and (every cut in campaign.cuts { campaign.channels.any(channel => channel.runs_cut(cut)) })
}

spec fn names_real_layers(link: Link, layers: [Layer]) -> Bool {
  if link.claim_layer is some(name) and not layers.any(layer => layer.name == name) { return false }
  layers.any(layer => layer.name == link.notice)
}

spec fn has_versions(campaign: Campaign, channel: Channel) -> Bool {
  (any crop in campaign.crops { channel.runs_crop(crop) })
    and (any cut in campaign.cuts { channel.runs_cut(cut) })
}

spec fn is_valid_link(campaign: Campaign, link: Link) -> Bool {
  opaque
  notice = campaign.master.layers.first_where(layer => layer.name == link.notice) else return false
  names_real_layers(link, campaign.master.layers)
    and link.claim_layer != link.notice
    and is_valid_notice(notice, campaign.channels)
}

spec fn is_valid_notice(notice: Layer, channels: [Channel]) -> Bool {
  notice.text is some(text)
    and TextSize.measure(text.content).words > 0
    and text.height <= notice.height
    and (not has_unspaced_script(text.content) or all_count_characters(channels))
}

spec fn all_count_characters(channels: [Channel]) -> Bool {
  every channel in channels { channel.reading_time.characters_per_minute is not none }
}

spec fn is_valid_channel(campaign: Campaign, channel: Channel) -> Bool {
  has_versions(campaign, channel)
    and channel.limits.are_in_percent()
    and (every name in channel.crops else [] { campaign.crops.any(crop => crop.name == name) })
    and (every name in channel.cuts else [] { campaign.cuts.any(cut => cut.name == name) })
}

spec fn is_valid_crop(campaign: Campaign, crop: Crop) -> Bool {
  crop.x + crop.width <= campaign.master.width
    and crop.y + crop.height <= campaign.master.height
    and any channel in campaign.channels { channel.runs_crop(crop) }
}

spec fn is_valid_cut(campaign: Campaign, cut: Cut) -> Bool {
  (every segment in cut.segments { segment.last < campaign.master.frames })
    and any channel in campaign.channels { channel.runs_cut(cut) }
}

spec fn is_shown_or_no_claim(campaign: Campaign, layer: Layer) -> Bool {
  campaign.master.shows(layer) or every link in campaign.links { link.claim_layer != layer.name }
}

spec fn is_valid_layout(campaign: Campaign, layout: Layout) -> Bool {
  opaque
  (every name in layout.channels else [] { campaign.channels.any(channel => channel.name == name) })
    and (every name in layout.crops else [] { campaign.crops.any(crop => crop.name == name) })
    and (every name in layout.cuts else [] { campaign.cuts.any(cut => cut.name == name) })
    and is_used(campaign, layout)
    and layout.layers.all_distinct(change => change.name)
    and every change in layout.layers { is_valid_change(campaign, change) }
}

spec fn is_used(campaign: Campaign, layout: Layout) -> Bool {
  any channel in campaign.channels {
    any crop in campaign.crops {
      any cut in campaign.cuts {
        channel.runs_crop(crop)
          and channel.runs_cut(cut)
          and is_for(layout, Choice { channel, crop, cut })
      }
    }
  }
}

spec fn is_valid_change(campaign: Campaign, change: Change) -> Bool {
  layer = campaign.master.layers.first_where(layer => layer.name == change.name) else return false
  if change.text is not none and layer.text is none { return false }
  if change.width is none and change.height is none { return true }
  (change.text is some(text) and text.height is not none)
    or every link in campaign.links { link.notice != change.name }
}

spec fn has_valid_versions(campaign: Campaign, channel: Channel) -> Bool {
  opaque
  every crop in campaign.crops {
    every cut in campaign.cuts {
      if channel.runs_crop(crop) and channel.runs_cut(cut) {
        is_valid_version(campaign, channel, used_layouts(campaign, Choice { channel, crop, cut }))
      }
    }
  }
}

// A layer that the layouts leave alone is covered by the rules for the master.
spec fn is_valid_version(campaign: Campaign, channel: Channel, layouts: [Layout]) -> Bool {
  opaque
  every layer in campaign.master.layers {
    changes_to(layer.name, layouts).is_empty()
      or is_valid_draft(campaign, channel, draft_of(layer, changes_to(layer.name, layouts)))
  }
}

spec fn is_valid_draft(campaign: Campaign, channel: Channel, draft: Draft) -> Bool {
  layer = draft.as_written()
  draft.first <= draft.last
    and (is_valid_notice(layer, [channel])
      or every link in campaign.links { link.notice != layer.name })
    and (draft.is_hidden or is_shown_or_no_claim(campaign, layer))
}
