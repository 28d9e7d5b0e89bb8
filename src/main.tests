// These tests run the real main on a simulated machine.
import server/scenarios { CommandResult, run_command, start_command }
import ./campaign { Channel }
import ./helpers { layer_in }
import ./layer { Layer, Lettering }
import ./layout { Layout }
import ./limits { Limits }
import ./samples {
  broadband_json, during_claim_json, end_card, end_card_json, layouts_json, tv_spot, tv_spot_with,
  with_extra,
}
import ./span { Span }
import ./units { PositiveLength, max_frames }

const broadband_report: [u8] = embed "../examples/broadband.txt"
const layouts_report: [u8] = embed "../examples/layouts.txt"
const during_claim_report: [u8] = embed "../examples/during_claim.txt"
const end_card_report: [u8] = embed "../examples/end_card.txt"

fn with_tool(scene: fn()) {
  scenarios.run(main, autostart: false, files: [("ad.json", broadband_json.utf8_lossy())], scene)
}

fn refusal(message: Str) -> CommandResult {
  CommandResult { exit_code: 2, stderr: "smallprint: {message}\n" }
}

// Runs the command on the example, with one piece of its text replaced.
fn run_edited(from: Str, to: Str) -> CommandResult {
  run_command("", input: broadband_json.utf8_lossy().replace(from, to))
}

test "the example's report, from a file or standard input" with scenarios {
  with_tool(() => {
    expected = CommandResult { exit_code: 1, stdout: broadband_report.utf8_lossy() }
    expect run_command("ad.json") == expected
    expect run_command("-", input: broadband_json.utf8_lossy()) == expected
  })
}

test "it exits with 0 when every version passes" with scenarios {
  with_tool(() => {
    outcome = run_edited(`{"claim": "offer", "notice": "terms"}`, "")
    expect outcome.exit_code == 0 and outcome.stdout.ends_with("6 of 6 versions passed\n")
  })
}

test "the report as JSON" with scenarios {
  with_tool(() => {
    outcome = run_command("--json ad.json")
    expect outcome.exit_code == 1
    expect json.parse(outcome.stdout).at("versions").item(1).json()
      == `{"channel":"tv","crop":"wide","cut":"6s","layouts":[],"during_claim":false,`
        + `"passes":false,"notices":[`
        + `{"notice":"terms","claims":["offer"],"required_frames":88,`
        + `"longest_readable":{"first":50,"last":94},"extra_frames":43,"failures":[`
        + `{"fault":{"kind":"absent"},`
        + `"frames":{"first":0,"last":49},"master_frames":[{"first":25,"last":74}]},`
        + `{"fault":{"kind":"covered","layer":"router"},`
        + `"frames":{"first":95,"last":149},"master_frames":[{"first":210,"last":264}]}]}]}`
  })
}

test "each version names the layouts that it used" with scenarios {
  with_tool(() => {
    expect run_command("", input: layouts_json.utf8_lossy())
      == CommandResult { exit_code: 0, stdout: layouts_report.utf8_lossy() }

    report = json.parse(run_command("--json", input: layouts_json.utf8_lossy()).stdout)
    expect List.filled_by(4, at => report.at("versions").item(at).at("layouts").json())
      == [`[]`, `["early"]`, `["narrow"]`, `["narrow","early"]`]
  })
}

test "bad input is refused, with no verdict" with scenarios {
  with_tool(() => {
    expect run_command("x") == refusal(`"x": no such file or folder`)
    expect run_edited(`"claim": "offer"`, `"claim": "ofer"`)
      == refusal(`there's no layer named "ofer"`)
    expect run_edited(`"frame": 45`, `"frame": 4`)
      == refusal(`"master.layers[1].keyframes.x": must have rising frame numbers`)
    expect run_edited("min_seconds", "min_secs") == refusal(
      `"channels[1].reading_time.min_secs": line 50: the name at column 49 isn't allowed here. `
        + "Did you mean min_seconds?"
    )
  })
}

test "a reader that goes away ends the tool with 141" with scenarios {
  with_tool(() => {
    process = start_command("ad.json")
    process.close_output()
    expect process.wait_for_exit(1m) == 141
  })
}

fn run_on(campaign: Campaign) -> CommandResult { run_command("", input: json.encode(campaign)) }

fn spot_passes(detail: Str) -> CommandResult {
  stdout = "PASS tv / wide / main\n  {detail}\n1 of 1 version passed\n"
  CommandResult { exit_code: 0, stdout }
}

fn spot_fails(detail: Str, failure: Str) -> CommandResult {
  stdout = "FAIL tv / wide / main\n  {detail}\n    {failure}\n0 of 1 version passed\n"
  CommandResult { exit_code: 1, stdout }
}

test "the tv spot passes with no frame to spare" with scenarios {
  with_tool(() => {
    expect run_on(tv_spot())
      == spot_passes("terms (for offer): takes 100 frames, readable for 100 (0-99)")
  })
}

const japanese_terms =
  "新規のお客様に限ります。最低契約期間は二十四か月です。十三か月目から通常料金になります。"

test "a Japanese or Thai notice is refused by a channel that only counts words" with scenarios {
  campaign = tv_spot_with(each(japanese_terms, "เฉพาะลูกค้าใหม่", "Terms apply 円"))
  with_tool(() => {
    expect run_on(campaign)
      == refusal(`the channel "tv" needs characters_per_minute to time the notice "terms"`)
  })
}

test "a Japanese notice is timed by its characters, on every channel" with scenarios {
  with_tool(() => {
    var campaign = tv_spot_with(japanese_terms)
    web = Channel { ..campaign.channels[0], name: "web" }
    campaign.channels[0].reading_time.characters_per_minute = 240
    expect run_on(campaign) == spot_fails(
      "terms (for offer): takes 325 frames, readable for 100 (0-99), needs 225 more",
      "frames 100-749: not shown",
    )

    campaign.channels.push(web)
    expect run_on(campaign)
      == refusal(`the channel "web" needs characters_per_minute to time the notice "terms"`)
  })
}

test "a Korean notice is timed by its words, whatever its claim is written in" with scenarios {
  with_tool(() => {
    var campaign = tv_spot_with("신규 고객에 한함")
    layer_in(edit campaign, "offer").text = Lettering { content: "半額", height: 90 }
    expect run_on(campaign)
      == spot_passes("terms (for offer): takes 65 frames, readable for 100 (0-99)")
  })
}

test "a claim that's never in the master's picture is refused" with scenarios {
  var campaign = tv_spot()
  offer = layer_in(campaign, "offer")
  layer_in(edit campaign, "offer") = each(
    Layer { ..offer, first: 2500 },
    Layer { ..offer, first: 750 },
    Layer { ..offer, opacity: 0 },
    Layer { ..offer, x: 1920 },
  )
  layer_in(edit campaign, "terms").last = 1
  with_tool(() => {
    expect run_on(campaign) == refusal(`the claim "offer" is never in the master's picture`)
  })
}

test "a faint sliver of a claim is accepted, though the cut leaves it out" with scenarios {
  with_tool(() => {
    var campaign = tv_spot()
    offer = layer_in(campaign, "offer")
    layer_in(edit campaign, "offer") = Layer { ..offer, first: 749, x: 1919.999, opacity: 0.001 }
    campaign.cuts[0].segments = [Span { first: 0, last: 748 }]
    expect run_on(campaign) == spot_passes("no notice is required")
  })
}

test "a notice that's never shown fails, and isn't refused" with scenarios {
  with_tool(() => {
    var campaign = tv_spot()
    terms = layer_in(campaign, "terms")
    layer_in(edit campaign, "terms") = Layer { ..terms, first: 2500, last: max_frames - 1 }
    expect run_on(campaign) == spot_fails(
      "terms (for offer): takes 100 frames, never readable, needs 100 more",
      "frames 0-749: not shown",
    )
  })
}

test "a line break that's a control character doesn't join two words" with scenarios {
  with_tool(() => {
    lines = ["New customers only.", "Minimum term applies.", "See site for details."]
    var campaign = tv_spot_with(lines.join("\u{3}"))
    layer_in(edit campaign, "terms").last = 89
    expect run_on(campaign) == spot_fails(
      "terms (for offer): takes 100 frames, readable for 90 (0-89), needs 10 more",
      "frames 90-749: not shown",
    )
  })
}

test "invisible characters add no words and no characters" with scenarios {
  with_tool(() => {
    var campaign = tv_spot_with("\u{3}Con\u{ad}ditions\u{7f} \u{3}app\u{200b}ly\u{3}")
    expect run_on(campaign)
      == spot_passes("terms (for offer): takes 60 frames, readable for 100 (0-99)")

    campaign.channels[0].reading_time.characters_per_minute = 600
    expect run_on(campaign)
      == spot_passes("terms (for offer): takes 88 frames, readable for 100 (0-99)")
  })
}

test "a change that doesn't fit its layer is refused" with scenarios {
  (changes, message) = each(
    (`{"name": "term", "y": 700}`, `there's no layer named "term"`),
    (
      `{"name": "terms", "y": 700}, {"name": "offer"}, {"name": "terms", "x": 690}`,
      `the layout "extra" changes the layer "terms" twice`,
    ),
    (
      `{"name": "router", "text": {"height": 30}}`,
      `the layout "extra" changes the text of the layer "router", which has none`,
    ),
    (
      `{"name": "terms", "width": 280}`,
      `the layout "extra" resizes the notice "terms" without giving its letters' height`,
    ),
  )
  with_tool(() => { expect run_on(with_extra(changes)) == refusal(message) })
}

test "a layout that's misnamed or unused is refused" with scenarios {
  var campaign = with_extra(`{"name": "terms", "y": 700}`)
  extra = campaign.layouts[2]
  (layout, message) = each(
    (Layout { ..extra, name: "early" }, `two layouts are named "early"`),
    (Layout { ..extra, channels: ["socal"] }, `there's no channel named "socal"`),
    (Layout { ..extra, crops: ["tal"] }, `there's no crop named "tal"`),
    (Layout { ..extra, cuts: ["6s", "15"] }, `there's no cut named "15"`),
    (Layout { ..extra, crops: ["wide"] }, `no version uses the layout "extra"`),
    (Layout { ..extra, cuts: List<Text>() }, `no version uses the layout "extra"`),
  )
  campaign.layouts[2] = layout
  with_tool(() => { expect run_on(campaign) == refusal(message) })
}

test "a version that its layouts leave unfit is refused by name" with scenarios {
  (changes, message) = each(
    (`{"name": "terms", "last": 50}`, `the layer "terms" ends before it begins`),
    (
      `{"name": "terms", "text": {"height": 151}}`,
      `the notice "terms" has letters that are taller than its box`,
    ),
    (
      `{"name": "terms", "text": {"content": "新規のお客様に限ります。"}}`,
      `the channel "social" needs characters_per_minute to time the notice "terms"`,
    ),
    (`{"name": "offer", "first": 2500}`, `the claim "offer" is never in the master's picture`),
    (`{"name": "offer", "opacity": 0}`, `the claim "offer" is never in the master's picture`),
  )
  with_tool(() => {
    expect run_on(with_extra(changes)) == refusal("in social / tall / 15s, {message}")
  })
}

// Runs the command on the example in which tv has `during_claim`, with this as its value.
fn run_during_claim(value: Str, flags: Str = "") -> CommandResult {
  run_command(flags, input: during_claim_json.utf8_lossy().replace("true", value))
}

test "a channel can ask for the notice during its claim" with scenarios {
  with_tool(() => {
    expect run_during_claim("true")
      == CommandResult { exit_code: 1, stdout: during_claim_report.utf8_lossy() }

    report = json.parse(run_during_claim("true", "--json").stdout)
    expect List.filled_by(2, at => report.at("versions").item(at).at("during_claim").json())
      == ["true", "false"]
  })
}

test "during_claim may be false, and nothing but true or false" with scenarios {
  with_tool(() => {
    rest = "square / full\n  terms (for offer): takes 100 frames, readable for 125 (250-374)"
    stdout = "PASS tv / {rest}\nPASS web / {rest}\n2 of 2 versions passed\n"
    expect run_during_claim("false") == CommandResult { exit_code: 0, stdout }
    expect run_during_claim(`"yes"`)
      == refusal(`"channels[0].reading_time.during_claim": must be true or false`)
    expect run_during_claim("null") == refusal(`"channels[0].reading_time.during_claim": is null`)
  })
}

test "a notice isn't read during a claim that's under an end card" with scenarios {
  with_tool(() => {
    input = end_card_json.utf8_lossy()
    expect run_command("", input: input)
      == CommandResult { exit_code: 1, stdout: end_card_report.utf8_lossy() }

    report = json.parse(run_command("--json", input: input).stdout)
    failures = report.at("versions").item(0).at("notices").item(0).at("failures")
    expect failures.item(1).at("fault").json() == `{"kind":"claim_covered","layer":"card"}`
  })
}

// Runs the command on the end card, with these fields as web's limits.
fn run_with_limits(fields: Str, letters: PositiveLength) -> CommandResult {
  var campaign = end_card()
  campaign.channels[1].limits = json.decode_strict<Limits>("\{{fields}}")
  if edit layer_in(edit campaign, "terms").text is some(text) { text.height = letters }
  run_on(campaign)
}

test "a limit that's written as a fraction is refused by name" with scenarios {
  (fields, name) = each(
    (`"min_text_height": 0.025`, "min_text_height"),
    (`"min_text_height": 0.499`, "min_text_height"),
    (`"min_text_height": 2.5, "min_opacity": 0.8`, "min_opacity"),
    (`"min_text_height": 2.5, "min_opacity": 1`, "min_opacity"),
    (`"min_text_height": 2.5, "margins": {"bottom": 0.1}`, "margins"),
  )
  with_tool(() => {
    expect run_with_limits(fields, letters: 1)
      == refusal("the channel \"web\" needs {name} in percent, not as a fraction")
  })
}

test "the smallest percentages are accepted, and so is 0" with scenarios {
  fields = each(
    `"min_text_height": 0.5, "min_opacity": 1.001, "max_speed": 0.1, `
      + `"margins": {"top": 0, "bottom": 0.5}`,
    `"min_text_height": 0, "min_opacity": 0`,
  )
  with_tool(() => {
    expect run_with_limits(fields, letters: 30)
      == CommandResult { exit_code: 1, stdout: end_card_report.utf8_lossy() }
  })
}
