// These tests run the real main on a simulated machine.
import server/scenarios { CommandResult, run_command, start_command }
import ./samples {
  broadband_json, during_claim_json, early_terms, end_card_json, end_card_report, layouts_json,
  tv_spot,
}

const readme: [u8] = embed "../README.md"
const offer_json: [u8] = embed "../examples/offer.json"
const broadband_report: [u8] = embed "../examples/broadband.txt"
const layouts_report: [u8] = embed "../examples/layouts.txt"
const during_claim_report: [u8] = embed "../examples/during_claim.txt"

fn with_tool(scene: fn()) {
  scenarios.run(main, autostart: false, files: [("ad.json", broadband_json.utf8_lossy())], scene)
}

// Other modules' tests use this and the next three to follow a rule through the whole command.
pub fn run_on(campaign: Campaign) -> CommandResult {
  var outcome: CommandResult? = none
  with_tool(() => outcome = run_command("", input: json.encode(campaign)))
  outcome else panic("the command ran")
}

pub fn refusal(message: Str) -> CommandResult {
  CommandResult { exit_code: 2, stderr: "smallprint: {message}\n" }
}

// These two are reports on the sample tv spot.
pub fn spot_passes(detail: Str) -> CommandResult {
  stdout = "PASS tv / wide / main\n  {detail}\n1 of 1 version passed\n"
  CommandResult { exit_code: 0, stdout }
}

pub fn spot_fails(detail: Str, failure: Str) -> CommandResult {
  stdout = "FAIL tv / wide / main\n  {detail}\n    {failure}\n0 of 1 version passed\n"
  CommandResult { exit_code: 1, stdout }
}

// Runs the command on the example, with one piece of its text replaced.
fn run_edited(from: Str, to: Str) -> CommandResult {
  run_command("", input: broadband_json.utf8_lossy().replace(from, to))
}

// Returns README.md's first block of code in this language.
fn shown_in_readme(language: Str) -> Text {
  readme.utf8_lossy().split_text("```{language}\n")[1].split_text("```")[0]
}

test "README.md's first campaign gets the report that it shows" with scenarios {
  expect shown_in_readme("json") == offer_json.utf8_lossy()
  expect shown_in_readme("sh").ends_with("\ntmp/smallprint examples/offer.json\n")
  scenarios.run(main, autostart: false, files: [("examples/offer.json", offer_json)], () => {
    expect run_command("examples/offer.json")
      == CommandResult { exit_code: 1, stdout: shown_in_readme("text") }
  })
}

test "the example's report, from a file or standard input" with scenarios {
  with_tool(() => {
    expected = CommandResult { exit_code: 1, stdout: broadband_report.utf8_lossy() }
    expect run_command("ad.json") == expected
    expect run_command("-", input: broadband_json.utf8_lossy()) == expected
  })
}

test "it exits with 0 when every version passes" with scenarios {
  with_tool(() => {
    outcome = run_edited(`{"claim": "offer", "notice": "terms"}`, "")
    expect outcome.exit_code == 0 and outcome.stdout.ends_with("6 of 6 versions passed\n")
  })
}

test "the whole report on a campaign that passes" with scenarios {
  lines = [
    "PASS tv / square / full",
    "  terms (during offer): takes 100 frames, readable for 150 (100-249)",
    "PASS web / square / full",
    "  terms (for offer): takes 100 frames, readable for 375 (0-374)",
    "2 of 2 versions passed",
  ]
  expect run_on(early_terms()) == CommandResult { exit_code: 0, stdout: lines.join("\n") + "\n" }
}

test "the report as JSON" with scenarios {
  with_tool(() => {
    outcome = run_command("--json ad.json")
    expect outcome.exit_code == 1
    expect json.parse(outcome.stdout).at("versions").item(1).json()
      == `{"channel":"tv","crop":"wide","cut":"6s","layouts":[],"during_claim":false,`
        + `"passes":false,"notices":[`
        + `{"notice":"terms","claims":["offer"],"required_frames":88,`
        + `"longest_readable":{"first":50,"last":94},"extra_frames":43,"failures":[`
        + `{"fault":{"kind":"absent"},`
        + `"frames":{"first":0,"last":49},"master_frames":[{"first":25,"last":74}]},`
        + `{"fault":{"kind":"covered","layer":"router"},`
        + `"frames":{"first":95,"last":149},"master_frames":[{"first":210,"last":264}]}]}]}`
  })
}

test "each version names the layouts that it used" with scenarios {
  with_tool(() => {
    expect run_command("", input: layouts_json.utf8_lossy())
      == CommandResult { exit_code: 0, stdout: layouts_report.utf8_lossy() }

    report = json.parse(run_command("--json", input: layouts_json.utf8_lossy()).stdout)
    expect List.filled_by(4, at => report.at("versions").item(at).at("layouts").json())
      == [`[]`, `["early"]`, `["narrow"]`, `["narrow","early"]`]
  })
}

test "bad input is refused, with no verdict" with scenarios {
  with_tool(() => {
    expect run_command("x") == refusal(`"x": no such file or folder`)
    expect run_edited(`"claim": "offer"`, `"claim": "ofer"`)
      == refusal(`there's no layer named "ofer"`)
    expect run_edited(`"frame": 45`, `"frame": 4`)
      == refusal(`"master.layers[1].keyframes.x": must have rising frame numbers`)
    expect run_edited("min_seconds", "min_secs") == refusal(
      `"channels[1].reading_time.min_secs": line 50: the name at column 49 isn't allowed here. `
        + "Did you mean min_seconds?"
    )
  })
}

test "the tv spot passes with no frame to spare" with scenarios {
  expect run_on(tv_spot())
    == spot_passes("terms (for offer): takes 100 frames, readable for 100 (0-99)")
}

test "a reader that goes away ends the tool with 141" with scenarios {
  with_tool(() => {
    process = start_command("ad.json")
    process.close_output()
    expect process.wait_for_exit(1m) == 141
  })
}

// Runs the command on the example in which tv has `during_claim`, with this as its value.
fn run_during_claim(value: Str, flags: Str = "") -> CommandResult {
  run_command(flags, input: during_claim_json.utf8_lossy().replace("true", value))
}

test "a channel can ask for the notice during its claim" with scenarios {
  with_tool(() => {
    expect run_during_claim("true")
      == CommandResult { exit_code: 1, stdout: during_claim_report.utf8_lossy() }

    report = json.parse(run_during_claim("true", "--json").stdout)
    expect List.filled_by(2, at => report.at("versions").item(at).at("during_claim").json())
      == ["true", "false"]
  })
}

test "during_claim may be false, and nothing but true or false" with scenarios {
  with_tool(() => {
    rest = "square / full\n  terms (for offer): takes 100 frames, readable for 125 (250-374)"
    stdout = "PASS tv / {rest}\nPASS web / {rest}\n2 of 2 versions passed\n"
    expect run_during_claim("false") == CommandResult { exit_code: 0, stdout }
    expect run_during_claim(`"yes"`)
      == refusal(`"channels[0].reading_time.during_claim": must be true or false`)
    expect run_during_claim("null") == refusal(`"channels[0].reading_time.during_claim": is null`)
  })
}

test "a notice isn't read during a claim that's under an end card" with scenarios {
  with_tool(() => {
    input = end_card_json.utf8_lossy()
    expect run_command("", input: input)
      == CommandResult { exit_code: 1, stdout: end_card_report.utf8_lossy() }

    report = json.parse(run_command("--json", input: input).stdout)
    failures = report.at("versions").item(0).at("notices").item(0).at("failures")
    expect failures.item(1).at("fault").json() == `{"kind":"claim_covered","layer":"card"}`
  })
}
