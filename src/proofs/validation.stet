// What a valid campaign guarantees of a version's layers, whether or not its layouts change them.
part of campaign

internal proof fn notice_has_its_pace(
  campaign: Campaign,
  channel: Channel,
  crop: Crop,
  cut: Cut,
  layer: Layer,
) {
  require is_valid(campaign), has_version(campaign, channel, crop, cut)
  require campaign.master.layers.has(layer),
    any link in campaign.links { link.notice == layer.name }

  spec layouts = used_layouts(campaign, channel, crop, cut)
  claim if by_hand(layer, layouts).text is some(text) and has_unspaced_script(text.content) {
    channel.reading_time.characters_per_minute is not none
  }

  prove has_valid_versions(campaign, channel)
  prove is_valid_version(campaign, channel, layouts)
  prove is_valid_notice(layer, campaign.channels)
  prove by_hand(layer, layouts) == draft_of(layer, changes_to(layer.name, layouts)).as_written()
  prove if not changes_to(layer.name, layouts).is_empty() {
    is_valid_notice(by_hand(layer, layouts), [channel])
  }

  prove [channel][0] == channel
}

internal proof fn claim_is_shown(
  campaign: Campaign,
  channel: Channel,
  crop: Crop,
  cut: Cut,
  layer: Layer,
) {
  require is_valid(campaign), has_version(campaign, channel, crop, cut)
  require campaign.master.layers.has(layer)

  spec layouts = used_layouts(campaign, channel, crop, cut)
  claim is_hidden_by(changes_to(layer.name, layouts))
    or is_shown_or_no_claim(campaign, by_hand(layer, layouts))

  prove is_valid_version(campaign, channel, layouts)
}
