// What the tests of whole campaigns share: finding a layer, and reading a report or a refusal.
import ./campaign { Campaign }
import ./layer { Layer }
import ./smallprint { Report, check_campaign }
import ./summary { summarize }

// How many layers are behind the one with this name.
pub fn depth_of(campaign: Campaign, name: Str) -> Int {
  campaign.master.layers.find_where(layer => layer.name == name) else panic("there's no {name}")
}

pub fn layer_in(campaign: Campaign, name: Str) -> edit Layer {
  campaign.master.layers[depth_of(campaign, name)]
}

// One version's lines in the plain report, without their indents or the version's name.
pub fn lines_for(name: Str, campaign: Campaign) -> List<Text> {
  report = check_campaign(campaign)
  versions = report.versions.filter(found => "{found.channel} / {found.crop} / {found.cut}" == name)
  plain = summarize(Report { ..report, versions })
  lines = plain.lines()
  expect lines[0].contains(" {name}")
  lines[..lines.size - 1].map(line => line.trim().replace(" {name}", ""))
}

// Why the campaign is refused, or none if it gets a report.
pub fn complaint(campaign: Campaign) -> Text? {
  _ = check_campaign(campaign) catch mistake { return mistake.message() }
  none
}
