test "a campaign can be built, and its report read, by the public names alone" {
  text = Lettering { content: "Terms apply", height: 5 }
  terms = Layer { name: "terms", x: 0, y: 0, width: 90, height: 9, first: 1, text }
  web = Channel {
    name: "web",
    limits: Limits { min_text_height: 5 },
    reading_time: ReadingTime { words_per_minute: 300 },
  }

  built = Campaign {
    master: Master { width: 100, height: 100, frame_rate: 25, frames: 10, layers: [terms] },
    links: [Link { notice: "terms" }],
    crops: [Crop { name: "square", x: 0, y: 0, width: 100, height: 100 }],
    cuts: [Cut { name: "full", segments: [Span { first: 0, last: 9 }] }],
    channels: [web],
  }

  opening = Span { first: 0, last: 0 }
  expect check_campaign(built).versions[0].notices[0].failures
    == [Failure { fault: :absent, frames: opening, master_frames: [opening] }]
  expect check_campaign(Campaign { ..built, cuts: [] }) fails Mistake.none_given(:cut)

  lax = Channel { ..web, limits: Limits { min_text_height: 0.05 } }
  expect check_campaign(Campaign { ..built, channels: [lax] }) fails Mistake.fractional_limit(
    "web",
    LimitName.min_text_height,
  )

  sooner = Change {
    name: "terms",
    first: 0,
    text: TextChange { height: 6 },
    keyframes: KeyframesChange { y: List<Keyframe>() },
  }

  mended =
    check_campaign(Campaign { ..built, layouts: [Layout { name: "early", layers: [sooner] }] })
  expect mended.passes and mended.versions[0].layouts == ["early"]
}
