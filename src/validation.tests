// Which campaigns are refused for their master, links, crops, cuts or channels, and with what
// words.
import server/scenarios { CommandResult }
import ./helpers { complaint, layer_in }
import ./layer { Keyframes, Lettering }
import ./limits { Margins }
import ./main { refusal, run_on, spot_fails, spot_passes }
import ./samples { broadband, end_card, end_card_report, japanese_terms, tv_spot, tv_spot_with }
import ./span { Span }
import ./track { Keyframe }
import ./units { Percent, Thousandths }

// Returns what's wrong with the example after a change to it.
fn complaint_after(change: fn(edit Campaign)) -> Text? {
  var campaign = broadband()
  change(edit campaign)
  complaint(campaign)
}

test "the example is valid" { broadband().validate() }

test "a campaign needs something to check" {
  expect complaint_after(c => c.crops.clear()) == "at least one crop is needed"
  expect complaint_after(c => c.cuts.clear()) == "at least one cut is needed"
  expect complaint_after(c => c.channels.clear()) == "at least one channel is needed"

  idle = `the channel "social" needs at least one crop and one cut`
  expect complaint_after(c => c.channels[1].crops = List<Text>()) == idle
  expect complaint_after(c => c.channels[1].cuts = List<Text>()) == idle
}

test "names are unique" {
  expect complaint_after(c => layer_in(edit c, "background").name = "terms")
    == `two layers are named "terms"`
  expect complaint_after(c => c.crops[2].name = "wide") == `two crops are named "wide"`
  expect complaint_after(c => c.cuts[2].name = "6s") == `two cuts are named "6s"`
  expect complaint_after(c => c.channels[1].name = "tv") == `two channels are named "tv"`
}

test "a misspelled name is refused" {
  expect complaint_after(c => c.links[0].notice = "term") == `there's no layer named "term"`
  expect complaint_after(c => c.links[0].claim_layer = "Offer") == `there's no layer named "Offer"`
  expect complaint_after(c => c.crops[2].name = "9:16") == `there's no crop named "tall"`
  expect complaint_after(c => c.cuts[0].name = "full") == `there's no cut named "15s"`
}

test "a crop or a cut that no channel runs is refused" {
  expect complaint_after(c => c.channels.truncate(1))
    == `no channel runs the crop "square", so it wouldn't be checked`
  expect complaint_after(c => c.channels[0].cuts = c.channels[1].cuts)
    == `no channel runs the cut "6s", so it wouldn't be checked`
}

test "crops and cuts stay inside the master" {
  expect complaint_after(c => c.crops[0].x = 0.001) == `the crop "wide" reaches outside the master`
  expect complaint_after(c => c.cuts[1].segments = [Span { first: 9, last: 375 }])
    == `the cut "6s" reaches outside the master`
}

test "a notice has words, and isn't its own claim" {
  blank = Lettering { content: " \u{a0}", height: 30 }
  expect complaint_after(c => layer_in(edit c, "terms").text = blank)
    == `the notice "terms" has no text`
  expect complaint_after(c => c.links[0].notice = "router") == `the notice "router" has no text`
  expect complaint_after(c => c.links[0].notice = "offer")
    == `the claim "offer" can't be its own notice`
}

test "a notice that holds only a zero-width space is blank" {
  emptied = Lettering { content: "\u{200b}", height: 30 }
  expect complaint_after(c => layer_in(edit c, "terms").text = emptied)
    == `the notice "terms" has no text`
}

test "a notice that holds only control characters is blank" {
  emptied = Lettering { content: "\u{3}\u{0} \u{7f}\u{9f}", height: 30 }
  expect complaint_after(c => layer_in(edit c, "terms").text = emptied)
    == `the notice "terms" has no text`
}

test "a notice's letters fit in its box" {
  expect complaint_after(c => layer_in(edit c, "terms").height = 34) is none
  expect complaint_after(c => layer_in(edit c, "terms").height = 33.999)
    == `the notice "terms" has letters that are taller than its box`
}

test "a Japanese or Thai notice is refused by a channel that only counts words" with scenarios {
  campaign = tv_spot_with(each(japanese_terms, "เฉพาะลูกค้าใหม่", "Terms apply 円"))
  expect run_on(campaign)
    == refusal(`the channel "tv" needs characters_per_minute to time the notice "terms"`)
}

table Phrase     | written: Str              | needs_pace: Bool {
  english        | "Terms apply "            | false
  long_word      | "Mindestvertragslaufzeit" | false
  korean         | "고객"                    | false
  hindi          | "शर्तें"                     | false
  shared_signs   | "。ー฿"                   | false
  unseen_khmer   | "\u{17b4}"                | false
  han            | "円"                      | true
  rare_han       | "\u{20bb7}"               | true
  hiragana       | "の"                      | true
  katakana       | "ｶ"                       | true
  thai           | "ก"                       | true
  thai_tone_mark | "a\u{e48}"                | true
  lao            | "ກ"                       | true
  khmer          | "ក"                       | true
  myanmar        | "က"                       | true
  tibetan        | "ཀ"                       | true
}

type Use = unlinked | claim_layer | notice | spoken_notice

// The added layers start after the cut ends, since a refusal doesn't depend on what's in a version.
test "each channel needs a pace for characters just when a linked notice does" (
  texts: List<(Use, Phrase, Phrase)>,
  paced: List<Bool>,
) {
  var campaign = tv_spot(), unspaced = List<Text>(), unpaced = List<Text>()
  campaign.cuts[0].segments = [Span { first: 0, last: 99 }]
  for at, (use, start, end) in texts {
    name = "text {at}"
    text = Lettering { content: "{start.written}*{end.written}", height: 30 }
    campaign.master.layers.push(Layer { ..layer_in(campaign, "offer"), name, first: 100, text })
    match use {
      :unlinked => {}
      :claim_layer => campaign.links.push(Link { claim_layer: name, notice: "terms" })
      :notice => campaign.links.push(Link { claim_layer: "offer", notice: name })
      :spoken_notice => campaign.links.push(Link { notice: name })
    }

    if use is :notice | :spoken_notice and (start.needs_pace or end.needs_pace) {
      unspaced.push(name)
    }
  }

  campaign.channels[0].reading_time.characters_per_minute = 240
  for at, has_pace in paced {
    var channel = Channel { ..campaign.channels[0], name: "channel {at}" }
    if not has_pace {
      channel.reading_time.characters_per_minute = none
      unpaced.push(channel.name)
    }

    campaign.channels.push(channel)
  }

  complaints = unpaced.flat_map(channel => unspaced.map(notice => {
    "the channel \"{channel}\" needs characters_per_minute to time the notice \"{notice}\""
  }))

  campaign.validate() catch mistake {
    expect complaints.has(mistake.message())
    return
  }

  expect complaints == []
}

// The example's master is 1920 by 1080, and has 375 frames.
fn complaint_of_claim(take added: Layer) -> Text? {
  complaint_after(c => {
    c.master.layers.insert(0, added)
    c.links.push(Link { claim_layer: added.name, notice: "terms" })
  })
}

const price = Layer { name: "price", x: 0, y: 0, width: 10, height: 10 }
const unseen_price = `the claim "price" is never in the master's picture`

test "a claim has to cross an edge of the master, and not just touch it" {
  (touching, crossing) = each(
    (Layer { ..price, x: -10 }, Layer { ..price, x: -9.999 }),
    (Layer { ..price, y: -10 }, Layer { ..price, y: -9.999 }),
    (Layer { ..price, x: 1920 }, Layer { ..price, x: 1919.999 }),
    (Layer { ..price, y: 1080 }, Layer { ..price, y: 1079.999 }),
  )
  expect complaint_of_claim(touching) == unseen_price
  expect complaint_of_claim(crossing) is none
}

test "any one of the master's frames is enough for a claim" {
  frame = each(0, 200, 374)
  expect complaint_of_claim(Layer { ..price, first: frame, last: frame }) is none
  expect complaint_of_claim(Layer { ..price, first: 375 }) == unseen_price
}

// The price crosses the master between two keyframes, and is only in it on this frame.
fn darting_price(frame: Int) -> Layer {
  x = [Keyframe { frame: frame - 1, value: -10 }, Keyframe { frame: frame + 1, value: 1920 }]
  Layer { ..price, keyframes: Keyframes { x } }
}

test "a claim that moves has to be in the picture while it and the master last" {
  expect complaint_of_claim(darting_price(374)) is none
  expect complaint_of_claim(darting_price(375)) == unseen_price
  expect complaint_of_claim(Layer { ..darting_price(100), last: 99 }) == unseen_price
  expect complaint_of_claim(Layer { ..darting_price(100), first: 101 }) == unseen_price
}

test "a claim may be outside every crop, and a layer that's no claim may be outside the master" {
  var campaign = tv_spot()
  campaign.crops[0].width = 700
  campaign.master.layers.push(Layer { ..price, x: 1920 })
  campaign.validate()
}

test "a claim that's never in the master's picture is refused" with scenarios {
  var campaign = tv_spot()
  offer = layer_in(campaign, "offer")
  layer_in(edit campaign, "offer") = each(
    Layer { ..offer, first: 2500 },
    Layer { ..offer, first: 750 },
    Layer { ..offer, opacity: 0 },
    Layer { ..offer, x: 1920 },
  )
  layer_in(edit campaign, "terms").last = 1
  expect run_on(campaign) == refusal(`the claim "offer" is never in the master's picture`)
}

test "a faint sliver of a claim is accepted, though the cut leaves it out" with scenarios {
  var campaign = tv_spot()
  offer = layer_in(campaign, "offer")
  layer_in(edit campaign, "offer") = Layer { ..offer, first: 749, x: 1919.999, opacity: 0.001 }
  campaign.cuts[0].segments = [Span { first: 0, last: 748 }]
  expect run_on(campaign) == spot_passes("no notice is required")
}

test "a notice that's never shown fails, and isn't refused" with scenarios {
  var campaign = tv_spot()
  terms = layer_in(campaign, "terms")
  layer_in(edit campaign, "terms") = Layer { ..terms, first: 2500, last: max_frames - 1 }
  expect run_on(campaign) == spot_fails(
    "terms (for offer): takes 100 frames, never readable, needs 100 more",
    "frames 0-749: not shown",
  )
}

// Runs the command on the end card, with these fields as web's limits.
fn run_with_limits(fields: Str, letters: PositiveLength) -> CommandResult {
  var campaign = end_card()
  campaign.channels[1].limits = json.decode_strict<Limits>("\{{fields}}")
  if edit layer_in(edit campaign, "terms").text is some(text) { text.height = letters }
  run_on(campaign)
}

test "a limit that's written as a fraction is refused by name" with scenarios {
  (fields, name) = each(
    (`"min_text_height": 0.025`, "min_text_height"),
    (`"min_text_height": 0.499`, "min_text_height"),
    (`"min_text_height": 2.5, "min_opacity": 0.8`, "min_opacity"),
    (`"min_text_height": 2.5, "min_opacity": 1`, "min_opacity"),
    (`"min_text_height": 2.5, "margins": {"bottom": 0.1}`, "margins"),
  )
  expect run_with_limits(fields, letters: 1)
    == refusal("the channel \"web\" needs {name} in percent, not as a fraction")
}

test "the smallest percentages are accepted, and so is 0" with scenarios {
  fields = each(
    `"min_text_height": 0.5, "min_opacity": 1.001, "max_speed": 0.1, `
      + `"margins": {"top": 0, "bottom": 0.5}`,
    `"min_text_height": 0, "min_opacity": 0`,
  )
  expect run_with_limits(fields, letters: 30)
    == CommandResult { exit_code: 1, stdout: end_card_report.utf8_lossy() }
}

table Share | named: Str        | least: Percent {
  letters   | "min_text_height" | 0.5
  top       | "margins"         | 0.5
  right     | "margins"         | 0.5
  bottom    | "margins"         | 0.5
  left      | "margins"         | 0.5
  opacity   | "min_opacity"     | 1.001
  speed     | "max_speed"       | 0.001
}

test "each limit is refused at just the values between 0 and its least" {
  share = each(Share.all)
  expected = "the channel \"social\" needs {share.named} in percent, not as a fraction"
  for units in 0..=1100 {
    value = Percent(Thousandths.units(units))
    found = complaint_after(c => {
      edit limits = c.channels[1].limits
      match share {
        :letters => limits.min_text_height = value
        :top => limits.margins = Margins { top: value }
        :right => limits.margins = Margins { right: value }
        :bottom => limits.margins = Margins { bottom: value }
        :left => limits.margins = Margins { left: value }
        :opacity => limits.min_opacity = value
        :speed => limits.max_speed = value
      }
    })

    if 0 < value < share.least { expect found == expected } else { expect found is none }
  }
}
