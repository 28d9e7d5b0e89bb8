// The lemmas behind check_campaign's claims.
part of smallprint

proof fn versions_give_verdict(campaign: Campaign, versions: [VersionReport]) {
  require describe_each(versions, campaign, all_choices(campaign))
  claim versions.all(version => version.passes) == every choice: Choice {
    if has_version(campaign, choice) {
      keeps_its_notices(version_for(campaign, choice), campaign.links)
    }
  }

  prove every choice: Choice {
    if has_version(campaign, choice) { all_choices(campaign).has(choice) }
  } by {
    no_version_is_missed(campaign, choice)
  }
}

proof fn versions_suit_scripts(campaign: Campaign, versions: [VersionReport], choices: [Choice]) {
  require is_valid(campaign), describe_each(versions, campaign, choices)
  require every choice in choices { has_version(campaign, choice) }

  claim every at, version in versions {
    every report in version.notices { suits_its_script(report, campaign, choices[at]) }
  } by {
    notices_suit_scripts(campaign, version, choices[at])
  }
}

// A notice is only reported if a link names it, so a valid campaign has the pace that it needs.
proof fn notices_suit_scripts(campaign: Campaign, version: VersionReport, choice: Choice) {
  require is_valid(campaign), version.describes(campaign, choice)
  require has_version(campaign, choice)
  claim every report in version.notices { suits_its_script(report, campaign, choice) }

  spec layers = layers_for(campaign, choice)
  reports_are_linked(version.notices, version_for(campaign, choice), campaign.links)

  prove every at, layer in layers {
    if (any link in campaign.links { link.notice == layer.name })
        and layer.text is some(text)
        and has_unspaced_script(text.content) {
      choice.channel.reading_time.characters_per_minute is not none
    }
  } by {
    notice_has_its_pace(campaign, choice, campaign.master.layers[at])
  }
}

proof fn versions_are_read_during_claims(
  campaign: Campaign,
  versions: [VersionReport],
  choices: [Choice],
) {
  require describe_each(versions, campaign, choices)
  claim every at, version in versions {
    if version.during_claim { version.keeps_to_claims(campaign, choices[at]) }
  } by {
    reports_keep_to_claims(version.notices, version_for(campaign, choices[at]), campaign.links)
  }
}

proof fn versions_lose_no_claim(campaign: Campaign, choices: [Choice]) {
  require is_valid(campaign)
  require every choice in choices { has_version(campaign, choice) }

  claim every choice in choices { loses_no_claim(campaign, choice) } by {
    version_loses_no_claim(campaign, choice)
  }
}

proof fn version_loses_no_claim(campaign: Campaign, choice: Choice) {
  require is_valid(campaign), has_version(campaign, choice)
  claim loses_no_claim(campaign, choice)

  spec layouts = used_layouts(campaign, choice)
  prove every layer in campaign.master.layers {
    if any link in campaign.links { link.claim_layer == layer.name } {
      is_ever_drawn(by_hand(layer, layouts), campaign.master)
        or is_hidden_by(changes_to(layer.name, layouts))
    }
  } by {
    claim_is_shown(campaign, choice, layer)
  }
}
