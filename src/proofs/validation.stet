// What a valid campaign guarantees of a version's layers, whether or not its layouts change them.
part of campaign

internal proof fn notice_has_its_pace(campaign: Campaign, choice: Choice, layer: Layer) {
  require is_valid(campaign), has_version(campaign, choice)
  require campaign.master.layers.has(layer),
    any link in campaign.links { link.notice == layer.name }

  spec layouts = used_layouts(campaign, choice)
  claim if by_hand(layer, layouts).text is some(text) and has_unspaced_script(text.content) {
    choice.channel.reading_time.characters_per_minute is not none
  }

  prove has_valid_versions(campaign, choice.channel)
  prove is_valid_version(campaign, choice.channel, layouts)
  prove is_valid_notice(layer, campaign.channels)
  prove by_hand(layer, layouts) == draft_of(layer, changes_to(layer.name, layouts)).as_written()
  prove if not changes_to(layer.name, layouts).is_empty() {
    is_valid_notice(by_hand(layer, layouts), [choice.channel])
  }

  prove [choice.channel][0] == choice.channel
}

internal proof fn claim_is_shown(campaign: Campaign, choice: Choice, layer: Layer) {
  require is_valid(campaign), has_version(campaign, choice)
  require campaign.master.layers.has(layer)

  spec layouts = used_layouts(campaign, choice)
  claim is_hidden_by(changes_to(layer.name, layouts))
    or is_shown_or_no_claim(campaign, by_hand(layer, layouts))

  prove has_valid_versions(campaign, choice.channel)
  prove is_valid_version(campaign, choice.channel, layouts)
}
