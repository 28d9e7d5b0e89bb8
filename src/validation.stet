// Refuses a campaign whose parts don't fit together. specs/validation.stet has the rules.
part of campaign

// Fails with the first Mistake that it finds.
pub fn Campaign.validate(self) fails Mistake {
  claim succeeds == is_valid(self)
  claim if succeeds { leaves_nothing_out(self) }

  if @crops.is_empty() { fail Mistake.none_given(:crop) }
  if @cuts.is_empty() { fail Mistake.none_given(:cut) }
  if @channels.is_empty() { fail Mistake.none_given(:channel) }

  refuse_duplicates(:layer, @master.layers.map(layer => layer.name))
  refuse_duplicates(:crop, @crops.map(crop => crop.name))
  refuse_duplicates(:cut, @cuts.map(cut => cut.name))
  refuse_duplicates(:channel, @channels.map(channel => channel.name))
  refuse_duplicates(:layout, @layouts.map(layout => layout.name))

  for link in @links { @validate_link(link) }
  for channel in @channels { @validate_channel(channel) }
  for crop in @crops { @validate_crop(crop) }
  for cut in @cuts { @validate_cut(cut) }
  for layer in @master.layers { @refuse_unseen_claim(layer) }
  for layout in @layouts { @validate_layout(layout) }
  for channel in @channels { @validate_versions(channel) }

  // These take `is_valid` a part at a time. Without them, the search gets stuck.
  prove @master.layers.all_distinct(layer => layer.name)
  prove @crops.all_distinct(crop => crop.name)
  prove @cuts.all_distinct(cut => cut.name)
  prove @channels.all_distinct(channel => channel.name)
  prove @layouts.all_distinct(layout => layout.name)
  prove every link in @links { is_valid_link(self, link) }
  prove every channel in @channels { is_valid_channel(self, channel) }
  prove every crop in @crops { is_valid_crop(self, crop) }
  prove every cut in @cuts { is_valid_cut(self, cut) }
  prove every layer in @master.layers { is_shown_or_no_claim(self, layer) }
  prove every layout in @layouts { is_valid_layout(self, layout) }
  prove every channel in @channels { has_valid_versions(self, channel) }
}

fn refuse_duplicates(part: Part, names: [Text]) {
  claim succeeds == names.all_distinct(name => name)

  if first_repeat(names) is some(name) { fail Mistake.duplicate(part, name) }
}

fn first_repeat(names: [Text]) -> Text? {
  claim (result is none) == names.all_distinct(name => name)

  var seen = Set<Text>()
  for at, name in names {
    invariant every other: Text { seen.has(other) == names[..at].has(other) }

    if seen.has(name) { return name }
    seen.add(name)
  }

  none
}

fn Campaign.refuse_unknown(self, part: Part, names: List<Text>?) {
  claim succeeds == every name in names else [] { @has_part(part, name) }

  for name in names else [] {
    if not @has_part(part, name) { fail Mistake.unknown(part, name) }
  }
}

fn Campaign.has_part(self, part: Part, name: Str) -> Bool {
  match part {
    :layer => @master.layers.any(layer => layer.name == name)
    :crop => @crops.any(crop => crop.name == name)
    :cut => @cuts.any(cut => cut.name == name)
    :channel => @channels.any(channel => channel.name == name)
    :layout => @layouts.any(layout => layout.name == name)
  }
}

fn Campaign.validate_link(self, link: Link) {
  claim succeeds == is_valid_link(self, link)
  claim if succeeds { names_real_layers(link, @master.layers) }

  notice = @master.layers.first_where(layer => layer.name == link.notice)
    else fail Mistake.unknown(:layer, link.notice)
  validate_notice(notice, @channels)

  name = link.claim_layer else return
  if not @has_part(:layer, name) { fail Mistake.unknown(:layer, name) }

  if name == link.notice { fail Mistake.own_notice(name) }
}

fn validate_notice(notice: Layer, channels: [Channel]) {
  claim succeeds == is_valid_notice(notice, channels)

  text = notice.text else fail Mistake.notice_without_text(notice.name)
  if TextSize.measure(text.content).words == 0 { fail Mistake.notice_without_text(notice.name) }

  // Only the box is checked for cropping and overlap, so letters outside it could be lost unseen.
  if text.height > notice.height { fail Mistake.overflowing_notice(notice.name) }

  if has_unspaced_script(text.content) {
    for channel in channels {
      if channel.reading_time.characters_per_minute is none {
        fail Mistake.missing_pace(channel.name, notice.name)
      }
    }
  }
}

fn Campaign.validate_channel(self, channel: Channel) {
  claim succeeds == is_valid_channel(self, channel)

  @refuse_unknown(:crop, channel.crops)
  @refuse_unknown(:cut, channel.cuts)

  runs_something =
    @crops.any(crop => channel.runs_crop(crop)) and @cuts.any(cut => channel.runs_cut(cut))
  if not runs_something { fail Mistake.idle_channel(channel.name) }

  if channel.limits.find_fraction() is some(limit) {
    fail Mistake.fractional_limit(channel.name, limit)
  }
}

fn Campaign.validate_crop(self, crop: Crop) {
  claim succeeds == is_valid_crop(self, crop)

  if not @master.picture().contains(crop.picture()) {
    fail Mistake.outside_master(:crop, crop.name)
  }

  if not @channels.any(channel => channel.runs_crop(crop)) { fail Mistake.unused(:crop, crop.name) }
}

fn Campaign.validate_cut(self, cut: Cut) {
  claim succeeds == is_valid_cut(self, cut)

  if cut.segments.any(segment => segment.last >= @master.frames) {
    fail Mistake.outside_master(:cut, cut.name)
  }

  if not @channels.any(channel => channel.runs_cut(cut)) { fail Mistake.unused(:cut, cut.name) }
}

// This isn't done for each link, so a claim's frames are searched once however many notices it has.
fn Campaign.refuse_unseen_claim(self, layer: Layer) {
  claim succeeds == is_shown_or_no_claim(self, layer)

  is_claim = @links.any(link => link.claim_layer == layer.name)
  if is_claim and not @master.shows(layer) { fail Mistake.unseen_claim(layer.name) }
}

fn Campaign.validate_layout(self, layout: Layout) {
  claim succeeds == is_valid_layout(self, layout)

  @refuse_unknown(:channel, layout.channels)
  @refuse_unknown(:crop, layout.crops)
  @refuse_unknown(:cut, layout.cuts)

  if not @channels.any(channel => @uses_on(channel, layout)) {
    fail Mistake.unused_layout(layout.name)
  }

  if first_repeat(layout.layers.map(change => change.name)) is some(name) {
    fail Mistake.changed_twice(layout.name, name)
  }

  for change in layout.layers { @validate_change(layout.name, change) }
}

// Whether any of this channel's versions uses the layout.
fn Campaign.uses_on(self, channel: Channel, layout: Layout) -> Bool {
  is_listed(layout.channels, channel.name)
    and @crops.any(crop => channel.runs_crop(crop) and is_listed(layout.crops, crop.name))
    and @cuts.any(cut => channel.runs_cut(cut) and is_listed(layout.cuts, cut.name))
}

fn Campaign.validate_change(self, layout: Str, change: Change) {
  claim succeeds == is_valid_change(self, change)

  layer = @master.layers.first_where(layer => layer.name == change.name)
    else fail Mistake.unknown(:layer, change.name)
  if change.text is not none and layer.text is none {
    fail Mistake.no_text_to_change(layout, change.name)
  }

  // The letters may have been shrunk or rewrapped, and a wrong guess could pass ones too small.
  resizes = change.width is not none or change.height is not none
  if resizes and change.text?.height is none and @is_notice(change.name) {
    fail Mistake.resized_notice(layout, change.name)
  }
}

fn Campaign.is_notice(self, layer: Str) -> Bool { @links.any(link => link.notice == layer) }

fn Campaign.validate_versions(self, channel: Channel) {
  claim succeeds == has_valid_versions(self, channel)

  for crop in @crops {
    if not channel.runs_crop(crop) { continue }
    for cut in @cuts {
      if not channel.runs_cut(cut) { continue }
      @validate_version(channel, layouts_for(self, Choice { channel, crop, cut })) catch mistake {
        version = VersionName { channel: channel.name, crop: crop.name, cut: cut.name }
        fail Mistake.in_version(version, mistake)
      }
    }
  }
}

fn Campaign.validate_version(self, channel: Channel, layouts: [Layout]) {
  claim succeeds == is_valid_version(self, channel, layouts)

  if layouts.is_empty() { return }
  changes = changes_by_layer(layouts)
  for layer in @master.layers {
    if changes.get(layer.name) is some(own) { @validate_draft(channel, Draft(layer, own)) }
  }
}

fn Campaign.validate_draft(self, channel: Channel, take draft: Draft) {
  claim succeeds == is_valid_draft(self, channel, old draft)

  if draft.last < draft.first { fail Mistake.reversed_layer(draft.layer.name) }
  is_hidden = draft.is_hidden
  layer = draft.into_layer()
  if @is_notice(layer.name) { validate_notice(layer, [channel]) }
  if not is_hidden { @refuse_unseen_claim(layer) }
}
