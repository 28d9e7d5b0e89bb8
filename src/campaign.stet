// All that a designer supplies: a master, and the shapes, lengths and channels that it's made for.
part campaign_layouts, proofs/campaign

import json { Json }
import ./change { Change, Draft, draft_of, is_hidden_by }
import ./cut { Cut }
import ./layer { Layer }
import ./layout { Layout, by_hand, changes_by_layer, changes_to, is_listed }
import ./limits { LimitName, Limits }
import ./link { Link }
import ./reading { ReadingTime, TextSize, has_unspaced_script }
import ./rect { Rect }
import ./units { FrameRate, Length, PositiveLength, max_frames }

pub data Campaign {
  master: Master,
  links: List<Link>,
  crops: List<Crop>,
  cuts: List<Cut>,
  channels: List<Channel>,
  layouts: List<Layout> = [],
}

// The advertisement that every version is made from.
pub data Master {
  width: PositiveLength,
  height: PositiveLength,
  frame_rate: FrameRate,
  frames: FrameCount,
  layers: List<Layer>,  // From back to front.
}

pub type FrameCount = Int where 1 <= it <= max_frames

pub data Crop { name: Text, x: Length, y: Length, width: PositiveLength, height: PositiveLength }

// A channel runs each of its cuts in each of its crops. Without a list, it runs all that there are.
pub data Channel {
  name: Text,
  crops: List<Text>? = none,
  cuts: List<Text>? = none,
  limits: Limits,
  reading_time: ReadingTime,
}

pub Campaign is Json

// An unknown field is refused, since a misspelled rule would otherwise go unchecked.
pub fn Campaign.parse(source: [u8]) -> Campaign fails json.Error {
  json.decode_strict<Campaign>(source)
}

fn Master.picture(self) -> Rect { Rect { x: 0, y: 0, width: @width, height: @height } }

// Whether any part of the layer is ever in the master's picture, even if it's faint or covered.
fn Master.shows(self, layer: Layer) -> Bool {
  claim result == any frame in 0..@frames { layer.shows_in(@picture(), frame) }

  for frame in layer.first..min(layer.last + 1, @frames) {
    if layer.shows_in(@picture(), frame) { return true }
  }

  false
}

internal fn Crop.picture(self) -> Rect { Rect { x: @x, y: @y, width: @width, height: @height } }

pub fn Channel.runs_crop(self, crop: Crop) -> Bool {
  // Only a list that leaves a crop out lets a channel skip it. The same goes for a cut.
  claim result != (@crops is some(names) and every name in names { name != crop.name })

  @crops?.has(crop.name) else true
}

pub fn Channel.runs_cut(self, cut: Cut) -> Bool {
  claim result != (@cuts is some(names) and every name in names { name != cut.name })

  @cuts?.has(cut.name) else true
}

pub spec fn has_version(campaign: Campaign, channel: Channel, crop: Crop, cut: Cut) -> Bool {
  campaign.channels.has(channel)
    and campaign.crops.has(crop)
    and campaign.cuts.has(cut)
    and channel.runs_crop(crop)
    and channel.runs_cut(cut)
}

pub spec fn is_for(layout: Layout, channel: Channel, crop: Crop, cut: Cut) -> Bool {
  is_listed(layout.channels, channel.name)
    and is_listed(layout.crops, crop.name)
    and is_listed(layout.cuts, cut.name)
}

// The layouts that a version uses, in the order in which they're applied.
pub spec fn used_layouts(
  campaign: Campaign,
  channel: Channel,
  crop: Crop,
  cut: Cut,
) -> List<Layout> {
  campaign.layouts.filter(layout => is_for(layout, channel, crop, cut))
}

internal fn Campaign.layouts_for(self, channel: Channel, crop: Crop, cut: Cut) -> List<Layout> {
  claim result == used_layouts(self, channel, crop, cut)

  @layouts.filter(
    layout => is_listed(layout.channels, channel.name)
      and is_listed(layout.crops, crop.name)
      and is_listed(layout.cuts, cut.name)
  )
}

pub type Part = layer | crop | cut | channel | layout

// The names of a version's channel, crop and cut.
pub data VersionName { channel: Text, crop: Text, cut: Text }

// A way in which a campaign's parts don't fit together. Each Text is a part's name.
pub type Mistake =
  | none_given(Part)
  | duplicate(Part, Text)
  | unknown(Part, Text)
  | unused(Part, Text)
  | outside_master(Part, Text)
  | idle_channel(Text)
  | fractional_limit(Text, LimitName)
  | notice_without_text(Text)
  | overflowing_notice(Text)
  | own_notice(Text)
  | missing_pace(Text, Text)  // A channel, and the notice that it can't time.
  | unseen_claim(Text)
  | unused_layout(Text)
  | changed_twice(Text, Text)  // A layout, and the layer that it changes. So are the next two.
  | no_text_to_change(Text, Text)
  | resized_notice(Text, Text)
  | reversed_layer(Text)
  | in_version(VersionName, Mistake)  // What's wrong once all of a version's layouts are applied.

pub fn Mistake.message(self) -> Text {
  match self {
    :none_given(part) => "at least one {part.name} is needed"
    :duplicate(part, name) => "two {part.name}s are named \"{name}\""
    :unknown(part, name) => "there's no {part.name} named \"{name}\""
    :unused(part, name) => "no channel runs the {part.name} \"{name}\", so it wouldn't be checked"
    :outside_master(part, name) => "the {part.name} \"{name}\" reaches outside the master"
    :idle_channel(name) => "the channel \"{name}\" needs at least one crop and one cut"
    :fractional_limit(channel, limit) =>
      "the channel \"{channel}\" needs {limit.name} in percent, not as a fraction"
    :notice_without_text(name) => "the notice \"{name}\" has no text"
    :overflowing_notice(name) => "the notice \"{name}\" has letters that are taller than its box"
    :own_notice(name) => "the claim \"{name}\" can't be its own notice"
    :missing_pace(channel, notice) =>
      "the channel \"{channel}\" needs characters_per_minute to time the notice \"{notice}\""
    :unseen_claim(name) => "the claim \"{name}\" is never in the master's picture"
    :unused_layout(name) => "no version uses the layout \"{name}\""
    :changed_twice(layout, layer) => "the layout \"{layout}\" changes the layer \"{layer}\" twice"
    :no_text_to_change(layout, layer) =>
      "the layout \"{layout}\" changes the text of the layer \"{layer}\", which has none"
    :resized_notice(layout, notice) =>
      "the layout \"{layout}\" resizes the notice \"{notice}\" without giving its letters' height"
    :reversed_layer(name) => "the layer \"{name}\" ends before it begins"
    :in_version(version, mistake) =>
      "in {version.channel} / {version.crop} / {version.cut}, {mistake.message()}"
  }
}

// Whether every link names real layers, and every crop and every cut is part of some version.
pub spec fn leaves_nothing_out(campaign: Campaign) -> Bool {
  (every link in campaign.links { names_real_layers(link, campaign.master.layers) })
    and (every channel in campaign.channels { has_versions(campaign, channel) })
    and (every crop in campaign.crops { campaign.channels.any(channel => channel.runs_crop(crop)) })
    and (every cut in campaign.cuts { campaign.channels.any(channel => channel.runs_cut(cut)) })
}

spec fn names_real_layers(link: Link, layers: [Layer]) -> Bool {
  if link.claim_layer is some(name) and not layers.any(layer => layer.name == name) { return false }
  layers.any(layer => layer.name == link.notice)
}

spec fn has_versions(campaign: Campaign, channel: Channel) -> Bool {
  (any crop in campaign.crops { channel.runs_crop(crop) })
    and (any cut in campaign.cuts { channel.runs_cut(cut) })
}

// Whether the campaign has none of the mistakes above.
pub spec fn is_valid(campaign: Campaign) -> Bool {
  not campaign.channels.is_empty()
    and campaign.master.layers.all_distinct(layer => layer.name)
    and campaign.crops.all_distinct(crop => crop.name)
    and campaign.cuts.all_distinct(cut => cut.name)
    and campaign.channels.all_distinct(channel => channel.name)
    and campaign.layouts.all_distinct(layout => layout.name)
    and (every link in campaign.links { is_valid_link(campaign, link) })
    and (every channel in campaign.channels { is_valid_channel(campaign, channel) })
    and (every crop in campaign.crops { is_valid_crop(campaign, crop) })
    and (every cut in campaign.cuts { is_valid_cut(campaign, cut) })
    and (every layer in campaign.master.layers { is_valid_layer(campaign, layer) })
    and (every layout in campaign.layouts { is_valid_layout(campaign, layout) })
    and (every channel in campaign.channels { has_valid_versions(campaign, channel) })
}

spec fn is_valid_link(campaign: Campaign, link: Link) -> Bool {
  opaque
  notice = campaign.master.layers.first_where(layer => layer.name == link.notice) else return false
  names_real_layers(link, campaign.master.layers)
    and link.claim_layer != link.notice
    and is_valid_notice(notice, campaign.channels)
}

spec fn is_valid_notice(notice: Layer, channels: [Channel]) -> Bool {
  notice.text is some(text)
    and TextSize.measure(text.content).words > 0
    and text.height <= notice.height
    and (not has_unspaced_script(text.content) or all_count_characters(channels))
}

spec fn all_count_characters(channels: [Channel]) -> Bool {
  every channel in channels { channel.reading_time.characters_per_minute is not none }
}

spec fn is_valid_channel(campaign: Campaign, channel: Channel) -> Bool {
  has_versions(campaign, channel)
    and channel.limits.are_in_percent()
    and (every name in channel.crops else [] { campaign.crops.any(crop => crop.name == name) })
    and (every name in channel.cuts else [] { campaign.cuts.any(cut => cut.name == name) })
}

spec fn is_valid_crop(campaign: Campaign, crop: Crop) -> Bool {
  crop.x + crop.width <= campaign.master.width
    and crop.y + crop.height <= campaign.master.height
    and any channel in campaign.channels { channel.runs_crop(crop) }
}

spec fn is_valid_cut(campaign: Campaign, cut: Cut) -> Bool {
  (every segment in cut.segments { segment.last < campaign.master.frames })
    and any channel in campaign.channels { channel.runs_cut(cut) }
}

spec fn is_valid_layer(campaign: Campaign, layer: Layer) -> Bool {
  campaign.master.shows(layer) or every link in campaign.links { link.claim_layer != layer.name }
}

// Fails with the first Mistake that it finds.
pub fn Campaign.validate(self) fails Mistake {
  claim succeeds == is_valid(self)
  claim if succeeds { leaves_nothing_out(self) }

  if @crops.is_empty() { fail Mistake.none_given(:crop) }
  if @cuts.is_empty() { fail Mistake.none_given(:cut) }
  if @channels.is_empty() { fail Mistake.none_given(:channel) }

  refuse_duplicates(:layer, @master.layers.map(layer => layer.name))
  refuse_duplicates(:crop, @crops.map(crop => crop.name))
  refuse_duplicates(:cut, @cuts.map(cut => cut.name))
  refuse_duplicates(:channel, @channels.map(channel => channel.name))
  refuse_duplicates(:layout, @layouts.map(layout => layout.name))

  for link in @links { @validate_link(link) }
  for channel in @channels { @validate_channel(channel) }
  for crop in @crops { @validate_crop(crop) }
  for cut in @cuts { @validate_cut(cut) }
  for layer in @master.layers { @validate_layer(layer) }
  for layout in @layouts { @validate_layout(layout) }
  for channel in @channels { @validate_versions(channel) }

  // These take `is_valid` a part at a time. Without them, the search gets stuck.
  prove @master.layers.all_distinct(layer => layer.name)
  prove @crops.all_distinct(crop => crop.name)
  prove @cuts.all_distinct(cut => cut.name)
  prove @channels.all_distinct(channel => channel.name)
  prove @layouts.all_distinct(layout => layout.name)
  prove every link in @links { is_valid_link(self, link) }
  prove every channel in @channels { is_valid_channel(self, channel) }
  prove every crop in @crops { is_valid_crop(self, crop) }
  prove every cut in @cuts { is_valid_cut(self, cut) }
  prove every layer in @master.layers { is_valid_layer(self, layer) }
  prove every layout in @layouts { is_valid_layout(self, layout) }
  prove every channel in @channels { has_valid_versions(self, channel) }
}

fn refuse_duplicates(part: Part, names: [Text]) {
  claim succeeds == names.all_distinct(name => name)

  if first_repeat(names) is some(name) { fail Mistake.duplicate(part, name) }
}

fn first_repeat(names: [Text]) -> Text? {
  claim (result is none) == names.all_distinct(name => name)

  var seen = Set<Text>()
  for at, name in names {
    invariant every other: Text { seen.has(other) == names[..at].has(other) }

    if seen.has(name) { return name }
    seen.add(name)
  }

  none
}

fn Campaign.validate_link(self, link: Link) {
  claim succeeds == is_valid_link(self, link)
  claim if succeeds { names_real_layers(link, @master.layers) }

  notice = @master.layers.first_where(layer => layer.name == link.notice)
    else fail Mistake.unknown(:layer, link.notice)
  validate_notice(notice, @channels)

  name = link.claim_layer else return
  if not @master.layers.any(layer => layer.name == name) { fail Mistake.unknown(:layer, name) }
  if name == link.notice { fail Mistake.own_notice(name) }
}

fn validate_notice(notice: Layer, channels: [Channel]) {
  claim succeeds == is_valid_notice(notice, channels)

  text = notice.text else fail Mistake.notice_without_text(notice.name)
  if TextSize.measure(text.content).words == 0 { fail Mistake.notice_without_text(notice.name) }

  // Only the box is checked for cropping and overlap, so letters outside it could be lost unseen.
  if text.height > notice.height { fail Mistake.overflowing_notice(notice.name) }

  if has_unspaced_script(text.content) {
    for channel in channels {
      if channel.reading_time.characters_per_minute is none {
        fail Mistake.missing_pace(channel.name, notice.name)
      }
    }
  }
}

fn Campaign.validate_channel(self, channel: Channel) {
  claim succeeds == is_valid_channel(self, channel)

  for name in channel.crops else [] {
    if not @crops.any(crop => crop.name == name) { fail Mistake.unknown(:crop, name) }
  }

  for name in channel.cuts else [] {
    if not @cuts.any(cut => cut.name == name) { fail Mistake.unknown(:cut, name) }
  }

  runs_something =
    @crops.any(crop => channel.runs_crop(crop)) and @cuts.any(cut => channel.runs_cut(cut))
  if not runs_something { fail Mistake.idle_channel(channel.name) }

  if channel.limits.find_fraction() is some(limit) {
    fail Mistake.fractional_limit(channel.name, limit)
  }
}

fn Campaign.validate_crop(self, crop: Crop) {
  claim succeeds == is_valid_crop(self, crop)

  if not @master.picture().contains(crop.picture()) {
    fail Mistake.outside_master(:crop, crop.name)
  }

  if not @channels.any(channel => channel.runs_crop(crop)) { fail Mistake.unused(:crop, crop.name) }
}

fn Campaign.validate_cut(self, cut: Cut) {
  claim succeeds == is_valid_cut(self, cut)

  if cut.segments.any(segment => segment.last >= @master.frames) {
    fail Mistake.outside_master(:cut, cut.name)
  }

  if not @channels.any(channel => channel.runs_cut(cut)) { fail Mistake.unused(:cut, cut.name) }
}

// This isn't done for each link, so a claim's frames are searched once however many notices it has.
fn Campaign.validate_layer(self, layer: Layer) {
  claim succeeds == is_valid_layer(self, layer)

  is_claim = @links.any(link => link.claim_layer == layer.name)
  if is_claim and not @master.shows(layer) { fail Mistake.unseen_claim(layer.name) }
}
