// Why reports still line up with their versions after lists of them are joined.
part of smallprint

proof fn two_lists_line_up(
  campaign: Campaign,
  reports: [VersionReport],
  choices: [Choice],
  more_reports: [VersionReport],
  more_choices: [Choice],
) {
  require describe_each(reports, campaign, choices)
  require describe_each(more_reports, campaign, more_choices)
  claim describe_each(reports + more_reports, campaign, choices + more_choices)
}

proof fn lists_line_up<T: Exact>(
  campaign: Campaign,
  items: [T],
  reports: fn(T) -> List<VersionReport>,
  choices: fn(T) -> List<Choice>,
) {
  require every item in items { describe_each(reports(item), campaign, choices(item)) }
  claim describe_each(items.flat_map(reports), campaign, items.flat_map(choices))

  if items.last() is some(last) {
    rest = items[..items.size - 1]
    lists_line_up(campaign, rest, reports, choices)
    two_lists_line_up(
      campaign,
      rest.flat_map(reports),
      rest.flat_map(choices),
      reports(last),
      choices(last),
    )
    prove identical(items.flat_map(reports), rest.flat_map(reports) + reports(last))
    prove identical(items.flat_map(choices), rest.flat_map(choices) + choices(last))
  }
}
