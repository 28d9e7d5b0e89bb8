// Whether a campaign's layouts fit its master and its versions.
part of campaign

spec fn is_valid_layout(campaign: Campaign, layout: Layout) -> Bool {
  opaque
  (every name in layout.channels else [] { campaign.channels.any(channel => channel.name == name) })
    and (every name in layout.crops else [] { campaign.crops.any(crop => crop.name == name) })
    and (every name in layout.cuts else [] { campaign.cuts.any(cut => cut.name == name) })
    and is_used(campaign, layout)
    and layout.layers.all_distinct(change => change.name)
    and every change in layout.layers { is_valid_change(campaign, change) }
}

spec fn is_used(campaign: Campaign, layout: Layout) -> Bool {
  any channel in campaign.channels {
    any crop in campaign.crops {
      any cut in campaign.cuts {
        channel.runs_crop(crop) and channel.runs_cut(cut) and is_for(layout, channel, crop, cut)
      }
    }
  }
}

spec fn is_valid_change(campaign: Campaign, change: Change) -> Bool {
  layer = campaign.master.layers.first_where(layer => layer.name == change.name) else return false
  if change.text is not none and layer.text is none { return false }
  if change.width is none and change.height is none { return true }
  (change.text is some(text) and text.height is not none)
    or every link in campaign.links { link.notice != change.name }
}

spec fn has_valid_versions(campaign: Campaign, channel: Channel) -> Bool {
  opaque
  every crop in campaign.crops {
    every cut in campaign.cuts {
      if channel.runs_crop(crop) and channel.runs_cut(cut) {
        is_valid_version(campaign, channel, used_layouts(campaign, channel, crop, cut))
      }
    }
  }
}

// A layer that the layouts leave alone is covered by the rules for the master.
spec fn is_valid_version(campaign: Campaign, channel: Channel, layouts: [Layout]) -> Bool {
  opaque
  every layer in campaign.master.layers {
    changes_to(layer.name, layouts).is_empty()
      or is_valid_draft(campaign, channel, draft_of(layer, changes_to(layer.name, layouts)))
  }
}

spec fn is_valid_draft(campaign: Campaign, channel: Channel, draft: Draft) -> Bool {
  layer = draft.as_written()
  draft.first <= draft.last
    and (is_valid_notice(layer, [channel])
      or every link in campaign.links { link.notice != layer.name })
    and (draft.is_hidden or is_valid_layer(campaign, layer))
}

fn Campaign.validate_layout(self, layout: Layout) {
  claim succeeds == is_valid_layout(self, layout)

  for name in layout.channels else [] {
    if not @channels.any(channel => channel.name == name) { fail Mistake.unknown(:channel, name) }
  }

  for name in layout.crops else [] {
    if not @crops.any(crop => crop.name == name) { fail Mistake.unknown(:crop, name) }
  }

  for name in layout.cuts else [] {
    if not @cuts.any(cut => cut.name == name) { fail Mistake.unknown(:cut, name) }
  }

  if not @channels.any(channel => @uses_on(channel, layout)) {
    fail Mistake.unused_layout(layout.name)
  }

  if first_repeat(layout.layers.map(change => change.name)) is some(name) {
    fail Mistake.changed_twice(layout.name, name)
  }

  for change in layout.layers { @validate_change(layout.name, change) }
}

// Whether any of this channel's versions uses the layout.
fn Campaign.uses_on(self, channel: Channel, layout: Layout) -> Bool {
  is_listed(layout.channels, channel.name)
    and @crops.any(crop => channel.runs_crop(crop) and is_listed(layout.crops, crop.name))
    and @cuts.any(cut => channel.runs_cut(cut) and is_listed(layout.cuts, cut.name))
}

fn Campaign.validate_change(self, layout: Str, change: Change) {
  claim succeeds == is_valid_change(self, change)

  layer = @master.layers.first_where(layer => layer.name == change.name)
    else fail Mistake.unknown(:layer, change.name)
  if change.text is not none and layer.text is none {
    fail Mistake.no_text_to_change(layout, change.name)
  }

  // The letters may have been shrunk or rewrapped, and a wrong guess could pass ones too small.
  resizes = change.width is not none or change.height is not none
  if resizes and change.text?.height is none and @is_notice(change.name) {
    fail Mistake.resized_notice(layout, change.name)
  }
}

fn Campaign.is_notice(self, layer: Str) -> Bool { @links.any(link => link.notice == layer) }

fn Campaign.validate_versions(self, channel: Channel) {
  claim succeeds == has_valid_versions(self, channel)

  for crop in @crops {
    if not channel.runs_crop(crop) { continue }
    for cut in @cuts {
      if not channel.runs_cut(cut) { continue }
      @validate_version(channel, @layouts_for(channel, crop, cut)) catch mistake {
        version = VersionName { channel: channel.name, crop: crop.name, cut: cut.name }
        fail Mistake.in_version(version, mistake)
      }
    }
  }
}

fn Campaign.validate_version(self, channel: Channel, layouts: [Layout]) {
  claim succeeds == is_valid_version(self, channel, layouts)

  if layouts.is_empty() { return }
  changes = changes_by_layer(layouts)
  for layer in @master.layers {
    if changes.get(layer.name) is some(own) { @validate_draft(channel, Draft(layer, own)) }
  }
}

fn Campaign.validate_draft(self, channel: Channel, take draft: Draft) {
  claim succeeds == is_valid_draft(self, channel, old draft)

  if draft.last < draft.first { fail Mistake.reversed_layer(draft.layer.name) }
  is_hidden = draft.is_hidden
  layer = draft.into_layer()
  if @is_notice(layer.name) { validate_notice(layer, [channel]) }
  if not is_hidden { @validate_layer(layer) }
}
