// The rules that compare two checks of a version, and then the lemmas behind check_campaign's
// claims.
part of smallprint

// A version's report is what it would get from a master that was written that way by hand.
pub proof fn same_as_by_hand(campaign: Campaign, written: Campaign, choice: Choice) {
  require written.layouts.is_empty(), written.links == campaign.links
  require written.master.frame_rate == campaign.master.frame_rate
  require written.master.layers == layers_for(campaign, choice)
  claim if check_version(campaign, choice) returns report {
    if check_version(written, choice) returns expected {
      report.passes == expected.passes and report.notices == expected.notices
    }
  }
}

// A layout never affects a version that doesn't use it, wherever it is in the list.
pub proof fn other_layouts_change_nothing(
  campaign: Campaign,
  fewer: Campaign,
  at: Size,
  choice: Choice,
) {
  require at < campaign.layouts.size, not is_for(campaign.layouts[at], choice)
  require fewer.layouts == campaign.layouts.without(at)
  require fewer.master == campaign.master, fewer.links == campaign.links
  claim if check_version(campaign, choice) returns report {
    if check_version(fewer, choice) returns expected { report == expected }
  }

  prove used_layouts(campaign, choice) == used_layouts(fewer, choice)
}

// What the other channels ask for never affects a version.
pub proof fn other_channels_change_nothing(campaign: Campaign, other: Campaign, choice: Choice) {
  require other.master == campaign.master, other.links == campaign.links
  require other.layouts == campaign.layouts
  claim if check_version(campaign, choice) returns report {
    if check_version(other, choice) returns expected { report == expected }
  }
}

proof fn versions_give_verdict(campaign: Campaign, versions: [VersionReport]) {
  require describe_each(versions, campaign, all_choices(campaign))
  claim versions.all(version => version.passes) == every choice: Choice {
    if has_version(campaign, choice) {
      keeps_its_notices(version_for(campaign, choice), campaign.links)
    }
  }

  prove every choice: Choice {
    if has_version(campaign, choice) { all_choices(campaign).has(choice) }
  } by {
    no_version_is_missed(campaign, choice)
  }
}

proof fn versions_suit_scripts(campaign: Campaign, versions: [VersionReport], choices: [Choice]) {
  require is_valid(campaign), describe_each(versions, campaign, choices)
  require every choice in choices { has_version(campaign, choice) }

  claim every at, version in versions {
    every report in version.notices { suits_its_script(report, campaign, choices[at]) }
  } by {
    notices_suit_scripts(campaign, version, choices[at])
  }
}

// A notice is only reported if a link names it, so a valid campaign has the pace that it needs.
proof fn notices_suit_scripts(campaign: Campaign, version: VersionReport, choice: Choice) {
  require is_valid(campaign), version.describes(campaign, choice)
  require has_version(campaign, choice)
  claim every report in version.notices { suits_its_script(report, campaign, choice) }

  spec layers = layers_for(campaign, choice)
  reports_are_linked(version.notices, version_for(campaign, choice), campaign.links)

  prove every at, layer in layers {
    if (any link in campaign.links { link.notice == layer.name })
        and layer.text is some(text)
        and has_unspaced_script(text.content) {
      choice.channel.reading_time.characters_per_minute is not none
    }
  } by {
    notice_has_its_pace(campaign, choice, campaign.master.layers[at])
  }
}

proof fn versions_are_read_during_claims(
  campaign: Campaign,
  versions: [VersionReport],
  choices: [Choice],
) {
  require describe_each(versions, campaign, choices)
  claim every at, version in versions {
    if version.during_claim { version.keeps_to_claims(campaign, choices[at]) }
  } by {
    reports_keep_to_claims(version.notices, version_for(campaign, choices[at]), campaign.links)
  }
}

proof fn versions_lose_no_claim(campaign: Campaign, choices: [Choice]) {
  require is_valid(campaign)
  require every choice in choices { has_version(campaign, choice) }

  claim every choice in choices { loses_no_claim(campaign, choice) } by {
    version_loses_no_claim(campaign, choice)
  }
}

proof fn version_loses_no_claim(campaign: Campaign, choice: Choice) {
  require is_valid(campaign), has_version(campaign, choice)
  claim loses_no_claim(campaign, choice)

  spec layouts = used_layouts(campaign, choice)
  prove every layer in campaign.master.layers {
    if any link in campaign.links { link.claim_layer == layer.name } {
      is_ever_drawn(by_hand(layer, layouts), campaign.master)
        or is_hidden_by(changes_to(layer.name, layouts))
    }
  } by {
    claim_is_shown(campaign, choice, layer)
  }
}
