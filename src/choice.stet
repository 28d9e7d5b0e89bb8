// Which versions a campaign has, and which layouts each of them uses.
part proofs/choice

import ./campaign { Campaign, Channel, Crop, is_listed }
import ./cut { Cut }
import ./layout { Layout }

// The channel, crop and cut that make one version.
pub data Choice { channel: read Channel, crop: read Crop, cut: read Cut }

// Returns all of the campaign's versions: by channel, then crop, then cut.
pub fn choices_in(campaign: Campaign) -> List<Choice> {
  claim result == all_choices(campaign)

  campaign.channels.flat_map(
    channel => campaign.crops.flat_map(crop => choices_for(campaign, channel, crop))
  )
}

fn choices_for(campaign: Campaign, channel: Channel, crop: Crop) -> List<Choice> {
  claim result == crop_choices(campaign, channel, crop)

  if not channel.runs_crop(crop) { return [] }
  var choices = List<Choice>()
  for cut in campaign.cuts {
    if channel.runs_cut(cut) { choices.push(Choice { channel, crop, cut }) }
  }

  choices
}

// Returns the layouts that a version uses, in the order in which they're applied.
pub fn layouts_for(campaign: Campaign, choice: Choice) -> List<Layout> {
  claim result == used_layouts(campaign, choice)

  campaign.layouts.filter(
    layout => is_listed(layout.channels, choice.channel.name)
      and is_listed(layout.crops, choice.crop.name)
      and is_listed(layout.cuts, choice.cut.name)
  )
}

pub spec fn has_version(campaign: Campaign, choice: Choice) -> Bool {
  Choice { channel, crop, cut } = choice
  campaign.channels.has(channel)
    and campaign.crops.has(crop)
    and campaign.cuts.has(cut)
    and channel.runs_crop(crop)
    and channel.runs_cut(cut)
}

pub spec fn all_choices(campaign: Campaign) -> List<Choice> {
  claim every choice in result { has_version(campaign, choice) }

  campaign.channels.flat_map(channel => channel_choices(campaign, channel))
}

spec fn channel_choices(campaign: Campaign, channel: Channel) -> List<Choice> {
  campaign.crops.flat_map(crop => crop_choices(campaign, channel, crop))
}

spec fn crop_choices(campaign: Campaign, channel: Channel, crop: Crop) -> List<Choice> {
  cuts = campaign.cuts.filter(cut => channel.runs_crop(crop) and channel.runs_cut(cut))
  cuts.map(cut => Choice { channel, crop, cut })
}

pub spec fn is_for(layout: Layout, choice: Choice) -> Bool {
  is_listed(layout.channels, choice.channel.name)
    and is_listed(layout.crops, choice.crop.name)
    and is_listed(layout.cuts, choice.cut.name)
}

pub spec fn used_layouts(campaign: Campaign, choice: Choice) -> List<Layout> {
  campaign.layouts.filter(layout => is_for(layout, choice))
}
