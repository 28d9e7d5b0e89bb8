fn flags_of(picture: Str) -> List<Bool> { picture.bytes.map(mark => mark == '#') }

test "runs are found at both ends and in the middle" {
  expect runs(flags_of("##.#..#"))
    == [Span { first: 0, last: 1 }, Span { first: 3, last: 3 }, Span { first: 6, last: 6 }]
}

test "there's no run without a set flag" { expect longest_run(flags_of(each("", "..."))) is none }

test "the earliest of the longest runs wins" {
  expect longest_run(flags_of("#.###.###.##")) == Span { first: 2, last: 4 }
}

test "runs are in order and apart, and hold just the set frames" (flags: List<Bool>) {
  found = runs(flags)
  for at in 1..found.size { expect found[at - 1].last + 1 < found[at].first }
  for frame, is_set in flags { expect is_set == found.any(span => span.has(frame)) }
}
