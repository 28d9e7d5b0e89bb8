// What the list of a campaign's versions guarantees.
part of choice

// No cut that a channel runs in a crop is missing from the list.
pub proof fn no_version_is_missed(campaign: Campaign, choice: Choice) {
  require has_version(campaign, choice)
  claim all_choices(campaign).has(choice)

  prove crop_choices(campaign, choice.channel, choice.crop).has(choice)
  prove channel_choices(campaign, choice.channel).has(choice)
}
