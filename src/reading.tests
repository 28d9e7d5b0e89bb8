import server/scenarios
import ./campaign { Campaign, Channel }
import ./helpers { layer_in, lines_for }
import ./layer { Lettering }
import ./main { refusal, run_on, spot_fails, spot_passes }
import ./mistake { Mistake }
import ./samples { end_card, japanese_terms, tv_spot_with, web, with_terms_from }
import ./smallprint { check_campaign }

fn frames(time: ReadingTime, text: Str, rate: FrameRate) -> Int {
  time.required_frames(TextSize.measure(text), rate)
}

const brisk = ReadingTime { words_per_minute: 300 }  // 0.2 s a word

test "a time that fills whole frames isn't rounded" {
  expect frames(brisk, "Terms apply here", 25) == 15  // Floats make this 15.000000000000002.
}

test "any part of a frame counts as a whole one" {
  expect frames(brisk, "Terms apply here", 24) == 15      // 14.4
  expect frames(brisk, "Terms apply here", 25.001) == 16  // 15.0006
  expect frames(brisk, "Terms apply here", 29.97) == 18   // 17.982
}

test "recognition time is added before rounding" {
  expect frames(ReadingTime { ..brisk, recognition_seconds: 0.1 }, "a b c", 24) == 17  // 14.4 + 2.4
}

test "the minimum is a floor, and isn't added" {
  expect frames(ReadingTime { ..brisk, min_seconds: 1.01 }, "a b c", 25) == 26
  expect frames(ReadingTime { ..brisk, min_seconds: 0.5 }, "a b c", 25) == 15
}

test "the slower of the two paces decides" {
  time = ReadingTime { ..brisk, characters_per_minute: 600 }
  expect frames(time, "個人の感想です", 30) == 21
  expect frames(time, "a b c", 30) == 18
}

test "any whitespace separates words, and an accent isn't a character of its own" {
  expect TextSize.measure(" 18+\u{a0}only.\n cafe\u{301} ") == TextSize { words: 3, characters: 12 }
}

test "a stacked cluster is one character" {
  expect TextSize.measure("សម្រាប់តែអតិថិជនថ្មីប៉ុណ្ណោះ").characters == 12
}

test "markup is just text, and punctuation that stands alone is a word" {
  expect TextSize.measure(`only.<br>Terms\napply`) == TextSize { words: 1, characters: 21 }
  expect TextSize.measure("only • Terms !").words == 4
}

test "soft hyphens and direction marks take no time to read" {
  expect TextSize.measure("Be\u{ad}din\u{ad}gun\u{ad}gen \u{200e}")
    == TextSize { words: 1, characters: 11 }
}

test "a notice of legal length is counted to its end" {
  notice = """
    Representative example: borrowing £10,000 over 60 months at a fixed rate of 6.9% a year means
    monthly repayments of £196.56 and a total of £11,793.60. Credit is subject to status and is
    available to UK residents aged 18 or over. Your home may be repossessed if you do not keep up
    repayments. Terms apply: see example.com/loans/terms-and-conditions.
    """
  expect TextSize.measure(notice) == TextSize { words: 56, characters: 293 }
  expect frames(brisk, notice, 60) == 672
}

test "there's no limit on the number of words, or on the length of one" {
  expect TextSize.measure("ab ".repeat(70_000)) == TextSize { words: 70_000, characters: 140_000 }
  expect TextSize.measure("個".repeat(70_000)) == TextSize { words: 1, characters: 70_000 }
}

test "the unspaced scripts are these eight, apart from Khmer's two invisible vowels" {
  var expected = Set<Int>()
  for script in ["Han", "Hiragana", "Katakana", "Thai", "Lao", "Khmer", "Myanmar", "Tibetan"] {
    ranges = unicode.property_ranges("Script={script}") else panic("Unicode has this script")
    for range in ranges.chunks(2) {
      for code in range[0]..=range[1] {
        if code != 0x17b4 and code != 0x17b5 { expected.add(code) }
      }
    }
  }

  expect codes_where(char => has_unspaced_script("{char}")) == expected.keys().sorted()
}

test "whitespace, control characters and the Ethiopic wordspace alone separate words" {
  set_time_limit(120s)
  expect codes_where(char => TextSize.measure("a{char}b").words == 2)
    == codes_where(char => char.is_space() or Int(char) is 0..=0x1f | 0x7f..=0x9f | 0x1361)
}

// Tries every character in Unicode.
fn codes_where(is_wanted: fn(Char) -> Bool) -> List<Int> {
  var codes = List<Int>()
  for code in 0..=0x10ffff {
    if Char.of(u32(code)) is some(char) and is_wanted(char) { codes.push(code) }
  }

  codes
}

// A person sees each of these as one character.
table Mark | written: Str {
  letter   | "a"
  digit    | "7"
  hyphen   | "-"
  asterisk | "*"
  accented | "e\u{301}"
  kanji    | "個"
  flag     | "\u{1f1ec}\u{1f1e7}"
  family   | "\u{1f469}\u{200d}\u{1f467}"
}

table Gap      | written: Str {
  space        | " "
  spaces       | "   "
  tab          | "\t"
  line_break   | "\r\n"
  no_break     | "\u{a0}"
  thin         | "\u{2009}"
  ideographic  | "\u{3000}"
  wordspace    | "\u{1361}"
  null         | "\u{0}"
  end_of_text  | "\u{3}"
  delete       | "\u{7f}"
  last_control | "\u{9f}"
}

type Word = List<Mark> where not it.is_empty()

test "a text measures as the words that it was built from" (words: List<(Gap, Word)>, end: Gap?) {
  var text = "", characters = 0
  for (gap, word) in words {
    text += gap.written
    for mark in word { text += mark.written }
    characters += word.size
  }

  text += end?.written else ""
  expect TextSize.measure(text) == TextSize { words: words.size, characters }
}

// These draw nothing, and don't separate words.
table Hidden         | written: Str {
  soft_hyphen        | "\u{ad}"
  zero_width_space   | "\u{200b}"
  joiner             | "\u{200d}"
  right_to_left      | "\u{200f}"
  word_joiner        | "\u{2060}"
  isolate            | "\u{2066}"
  braille_blank      | "\u{2800}"
  hangul_filler      | "\u{3164}"
  variation_selector | "\u{fe0f}"
  byte_order_mark    | "\u{feff}"
  tag                | "\u{e0041}"
}

type Piece = mark(Mark) | gap(Gap) | hidden(Hidden)

test "a text measures as what a viewer sees of it" (pieces: List<Piece>) {
  var text = "", seen = TextSize { words: 0, characters: 0 }, is_in_word = false
  for piece in pieces {
    match piece {
      // The non-joiner keeps a joiner from drawing two families as one.
      :hidden(hidden) => text += hidden.written + "\u{200c}"
      :gap(gap) => {
        text += gap.written
        is_in_word = false
      }
      :mark(mark) => {
        text += mark.written
        seen.characters += 1
        if not is_in_word { seen.words += 1 }
        is_in_word = true
      }
    }
  }

  expect TextSize.measure(text) == seen
}

test "in any text, every gap measures just as a space does" (pieces: List<Text>) {
  expect TextSize.measure(pieces.join(each(Gap.all).written)) == TextSize.measure(pieces.join(" "))
}

test "a Japanese notice is timed by its characters, on every channel" with scenarios {
  var campaign = tv_spot_with(japanese_terms)
  other = Channel { ..campaign.channels[0], name: "web" }
  campaign.channels[0].reading_time.characters_per_minute = 240
  expect run_on(campaign) == spot_fails(
    "terms (for offer): takes 325 frames, readable for 100 (0-99), needs 225 more",
    "frames 100-749: not shown",
  )

  campaign.channels.push(other)
  expect run_on(campaign)
    == refusal(`the channel "web" needs characters_per_minute to time the notice "terms"`)
}

test "a Korean notice is timed by its words, whatever its claim is written in" with scenarios {
  var campaign = tv_spot_with("신규 고객에 한함")
  layer_in(edit campaign, "offer").text = Lettering { content: "半額", height: 90 }
  expect run_on(campaign)
    == spot_passes("terms (for offer): takes 65 frames, readable for 100 (0-99)")
}

test "a line break that's a control character doesn't join two words" with scenarios {
  lines = ["New customers only.", "Minimum term applies.", "See site for details."]
  var campaign = tv_spot_with(lines.join("\u{3}"))
  layer_in(edit campaign, "terms").last = 89
  expect run_on(campaign) == spot_fails(
    "terms (for offer): takes 100 frames, readable for 90 (0-89), needs 10 more",
    "frames 90-749: not shown",
  )
}

test "invisible characters add no words and no characters" with scenarios {
  var campaign = tv_spot_with("\u{3}Con\u{ad}ditions\u{7f} \u{3}app\u{200b}ly\u{3}")
  expect run_on(campaign)
    == spot_passes("terms (for offer): takes 60 frames, readable for 100 (0-99)")

  campaign.channels[0].reading_time.characters_per_minute = 600
  expect run_on(campaign)
    == spot_passes("terms (for offer): takes 88 frames, readable for 100 (0-99)")
}

fn end_card_saying(content: Str) -> Campaign {
  var campaign = with_terms_from(end_card(), 320)
  layer_in(edit campaign, "terms").text = Lettering { content, height: 30 }
  campaign
}

test "Amharic takes as long with the Ethiopic wordspace as with spaces" {
  gap = each(" ", "፡")
  var campaign = end_card_saying("ለአዲስ፡ደንበኞች፡ብቻ፡ውሎች፡እና፡ሁኔታዎች፡ተፈጻሚ፡ይሆናሉ።".replace("፡", gap))
  expect lines_for(web, campaign) == [
    "FAIL",
    "terms (for offer): takes 90 frames, readable for 55 (320-374), needs 35 more",
    "frames 0-319: not shown",
  ]

  campaign.channels[1].reading_time.characters_per_minute = 300
  expect lines_for(web, campaign)[1]
    == "terms (for offer): takes 200 frames, readable for 55 (320-374), needs 145 more"
  expect check_campaign(end_card_saying(gap)) fails Mistake.notice_without_text("terms")
}
