fn frames(time: ReadingTime, text: Str, rate: FrameRate) -> Int {
  time.required_frames(TextSize.measure(text), rate)
}

const brisk = ReadingTime { words_per_minute: 300 }  // 0.2 s a word

test "a time that fills whole frames isn't rounded" {
  expect frames(brisk, "Terms apply here", 25) == 15  // Floats make this 15.000000000000002.
}

test "any part of a frame counts as a whole one" {
  expect frames(brisk, "Terms apply here", 24) == 15      // 14.4
  expect frames(brisk, "Terms apply here", 25.001) == 16  // 15.0006
  expect frames(brisk, "Terms apply here", 29.97) == 18   // 17.982
}

test "recognition time is added before rounding" {
  expect frames(ReadingTime { ..brisk, recognition_seconds: 0.1 }, "a b c", 24) == 17  // 14.4 + 2.4
}

test "the minimum is a floor, and isn't added" {
  expect frames(ReadingTime { ..brisk, min_seconds: 1.01 }, "a b c", 25) == 26
  expect frames(ReadingTime { ..brisk, min_seconds: 0.5 }, "a b c", 25) == 15
}

test "the slower of the two paces decides" {
  time = ReadingTime { ..brisk, characters_per_minute: 600 }
  expect frames(time, "個人の感想です", 30) == 21
  expect frames(time, "a b c", 30) == 18
}

test "any whitespace separates words, and an accent isn't a character of its own" {
  expect TextSize.measure(" 18+\u{a0}only.\n cafe\u{301} ") == TextSize { words: 3, characters: 12 }
}
