// Why reports still line up with their versions after lists of them are joined.
part of smallprint

proof fn lists_line_up<T: Exact>(
  campaign: Campaign,
  items: [T],
  reports: fn(T) -> List<VersionReport>,
  choices: fn(T) -> List<Choice>,
) {
  require every item in items { describe_each(reports(item), campaign, choices(item)) }
  claim describe_each(items.flat_map(reports), campaign, items.flat_map(choices))

  if items.last() is some(last) {
    rest = items[..items.size - 1]
    lists_line_up(campaign, rest, reports, choices)
  }
}
