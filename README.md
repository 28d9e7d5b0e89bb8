# Animated Small Print Check

An advertisement that makes a *claim*, such as "Half price for a year", often has to show a *notice*, which is the small print that qualifies it. When a designer turns one animated advertisement into many shapes and lengths, a notice can be cut off, covered or shown too briefly. This program steps through the frames of each, and checks that every required notice stays large, still and uncovered for long enough to read. It's a library in Stet, with a small command that drives it.

You describe your work in a *campaign*. That has the *master*, which is the whole advertisement as rectangular layers, and *links* from its claims to their notices. It also has the *crops* (shapes) and *cuts* (lengths) that are made from the master, and the *channels* that run them, each with its own reading rules. The rest of this page uses four more terms:

- A *version* is one cut, in one crop, on one channel. Each version passes or fails.
- A layer is *in the picture* on a frame if any part of it is shown inside the crop, however faint, and even if it's covered.
- A version *keeps* a claim that's in its picture on even one frame. It then has to show that claim's notice.
- An *entry* is the part of a version's report that's about one required notice. A version passes when all of its entries do.

## Checking a campaign

This is the whole of [examples/offer.json](examples/offer.json). The terms come in after two seconds, and a logo lands on them for the last two.

```json
{
  "master": {"width": 1920, "height": 1080, "frame_rate": 25, "frames": 250, "layers": [
    {"name": "offer", "x": 700, "y": 300, "width": 500, "height": 200},
    {"name": "terms", "x": 680, "y": 900, "width": 560, "height": 60, "first": 50,
     "text": {"content": "New customers only. Minimum term applies.", "height": 30}},
    {"name": "logo", "x": 1100, "y": 850, "width": 300, "height": 200, "first": 200}
  ]},
  "links": [{"claim": "offer", "notice": "terms"}],
  "crops": [{"name": "wide", "x": 0, "y": 0, "width": 1920, "height": 1080}],
  "cuts": [
    {"name": "10s", "segments": [{"first": 0, "last": 249}]},
    {"name": "6s", "segments": [{"first": 0, "last": 99}, {"first": 200, "last": 249}]}
  ],
  "channels": [
    {"name": "tv", "limits": {"min_text_height": 2.5},
     "reading_time": {"words_per_minute": 300, "recognition_seconds": 2}}
  ]
}
```

From this folder, build the command and run it:

```sh
stet build -o tmp/smallprint
tmp/smallprint examples/offer.json
```

It prints this report:

```text
PASS tv / wide / 10s
  terms (for offer): takes 80 frames, readable for 150 (50-199)
FAIL tv / wide / 6s
  terms (for offer): takes 80 frames, readable for 50 (50-99), needs 30 more
    frames 0-49: not shown
    frames 100-149 (master 200-249): covered by logo
1 of 2 versions passed
```

There are two versions, and each has one entry. The terms take 80 frames, which is two seconds to spot them and 1.2 to read their six words. The short cut leaves them only 50 readable frames in a row, so "needs 30 more" means that this stretch has to grow by 30 frames. The lines below that say which frames fail, and why. Frames are the cut's own, with the master's beside a failing range where they differ. Numbers are written with digits alone.

With `--json`, the command prints the report as JSON, and with no file, it reads standard input. There's also [a larger campaign](examples/broadband.json), with keyframes and several crops and channels, and [its report](examples/broadband.txt).

The exit code is 0 if every version passes, 1 if any fails, 2 for bad input or a [refused](#refusals) campaign, and 3 if the report couldn't be written. A closed pipe ends it with 141, as it does other commands.

## The campaign file

Frames count from 0, and a range includes both `first` and `last`. Positions are in the master's pixels, from its top left corner. A field may be left out if it's marked `?`, or has a default, which is given in parentheses.

| Part | Fields |
|-|-|
| `master` | `width`, `height`, `frame_rate`, `frames`, and `layers` from back to front |
| a layer | `name`, `x`, `y`, `width`, `height`, `opacity` (100), `first` (0), `last` (the end), `text`?, `keyframes`? |
| its `text` | `content`, and the letters' `height` when the layer has its stated size |
| its `keyframes` | for any of `x`, `y`, `width`, `height` and `opacity`, a list of `frame`, `value` and `easing` (`linear`), in rising order |
| `links` | each has the names of a `claim` layer and its `notice` layer. With no `claim`, as for a spoken one, the notice is always required |
| `crops` | each has `name`, `x`, `y`, `width` and `height`, inside the master |
| `cuts` | each has `name` and `segments`, which are ranges of the master's frames |
| `channels` | each has `name`, `limits`, `reading_time`, and the names of its `crops` and `cuts` (all of them) |
| `layouts`? | changes to the layers for some of the versions (see [Layouts](#layouts)) |

Keyframes replace the layer's own value, and hold before the first and after the last. An easing leads to the next keyframe, and is `linear`, `hold`, `ease_in` or `ease_out` (quadratic), or `ease_in_out` (smoothstep).

A channel runs each of its cuts in each of its crops. Each notice that a version requires needs one unbroken stretch of readable frames, which lasts for the channel's `reading_time`. On a readable frame, the notice's box is wholly inside the crop, no visible layer in front overlaps it, and it meets all of the channel's `limits`. Being exactly on a limit or an edge passes. But speed is measured between rounded positions, so a glide that's exactly on the limit can fail. Keep a moving notice 0.002 pixels a frame under it.

| `limits` | Meaning |
|-|-|
| `min_text_height` | Percent of the crop's height. Letters scale with their box, by whichever direction is squeezed more |
| `max_speed` (0) | Percent of the crop's height per second, for the corner that has moved most since the cut's previous frame. A notice is still on the frame when it appears, even in mid-slide |
| `min_opacity` (100) | Percent |
| `margins` (0) | `top`, `right`, `bottom` and `left` strips to stay out of, in percent of the crop's height or width |

| `reading_time` | Meaning |
|-|-|
| `words_per_minute` | Words are separated by whitespace or control characters. The Ethiopic wordspace (U+1361) counts as a space everywhere in a notice |
| `characters_per_minute`? | The slower pace decides, and whitespace and invisible characters aren't counted. It's required for languages such as Japanese, where a sentence would be one word (see [Refusals](#refusals)) |
| `recognition_seconds` (0) | Added to the reading time |
| `min_seconds` (0) | The least time in all. The total is then rounded up to whole frames |
| `during_claim` (false) | If it's true, a notice has to be read while its claim is in the picture (see [During the claim](#during-the-claim)) |

Numbers are exact, with up to three decimal places, and between keyframes a layer's opacity and each of its four edges are rounded to the same. So that the arithmetic stays exact, pixels, frames, seconds and paces go up to 1,000,000, `frame_rate` to 1,000 and `max_speed` to 10,000.

## During the claim

A notice may normally be read anywhere in the version. A channel that wants it on screen together with its claim says `"during_claim": true` in its `reading_time`. In [this campaign](examples/during_claim.json), the terms come in just as the offer goes, and only tv asks:

    FAIL tv / square / full
      terms (during offer): takes 100 frames, never readable, needs 100 more
        frames 100-249: not shown
    PASS web / square / full
      terms (for offer): takes 100 frames, readable for 125 (250-374)

Such a channel requires the same notices, and they take the same time, but:

- A notice is judged only on the cut's frames that have its claim in the picture. Any part of the claim inside the crop is enough, as the version's layouts leave it.
- The other frames aren't timed, and are in no failing range. So a gap in the claim, even of one frame, breaks a readable stretch, and a claim that's too brief can fail its notice with no range at all.
- A frame isn't readable if one layer in front of the claim, at an opacity of 100, covers all of the claim that's inside the crop. An exact fit is enough, and any layer counts as its whole box, even the notice or another with text. Such frames fail as `claim covered by card`, beside any other faults, with ranges for each such layer, as in [this campaign](examples/end_card.json)'s [report](examples/end_card.txt). A covered claim still requires its notice.
- A claim that's faint, partly covered, or covered only by several layers together counts as seen. So a pass doesn't mean that a viewer could make the claim out.
- A notice that several kept claims share has an entry for each, and all must pass. They follow the order of the links, and a repeated link adds none. Each can take as long to check as a separate notice would, and also looks at every layer in front of its claim.
- A link with no claim has an entry of its own, which is judged on the whole cut and says `always required`.

In JSON and in the library, every version has `during_claim`. Where it's true, each entry in `notices` has its one claim in `claims`, or none. A covered claim is a fault of the kind `claim_covered`, with its `layer`.

## Layouts

A layout changes the master's layers for some versions only. Without its layouts, [this campaign](examples/layouts.json) passes in just one version of four: the tall crop cuts off the terms, and they come in too late for the 6s cut. One layout rewraps them for the tall crop, and another brings them in at once, with no slide, for the short cut:

```json
"layouts": [
  {"name": "narrow", "crops": ["tall"], "layers": [
    {"name": "terms", "x": 680, "width": 560, "height": 150, "text": {"height": 30}}]},
  {"name": "early", "cuts": ["6s"], "layers": [{"name": "terms", "first": 0, "y": 900}]}
]
```

Now [all four pass](examples/layouts.txt), and each line ends with the layouts that its version used. In JSON and in the library, they're the version's `layouts`, which may be empty.

    PASS social / tall / 6s (with narrow, early)
      terms (for offer): takes 100 frames, readable for 150 (0-149)

| Part | Fields |
|-|-|
| a layout | `name`, the names of its `channels`, `crops` and `cuts` (all of them), and `layers`, a list of changes |
| a change | a layer's `name`, and any of `x`, `y`, `width`, `height`, `opacity`, `first`, `last`, `text`, `keyframes` and `hidden` |

A version uses every layout that includes its channel, its crop and its cut. Layouts create no versions, and their pixels and frames are the master's.

- A version starts from the master, and applies its layouts in the list's order, so the later one wins. Whatever a change leaves out stays as it was, and so do the layers' order and the links.
- A plain value, such as `y`, also drops that property's earlier keyframes.
- `keyframes` replaces only the properties that it lists, and an empty list drops one's keyframes. Keyframes beat a plain value that's beside them.
- `text` may give `content`, `height` or both. Reading time follows the version's own text. The letters' height is for the plain `width` and `height` that the layouts leave, and keyframes scale it from there.
- `"hidden": true` means that the layer is never shown, until a later layout says `false`. It covers nothing and keeps no claim, and a hidden notice that's required fails as not shown.

## Refusals

A campaign that's refused gets a message about one of its mistakes, and no report. It's refused if it has any of these before its layouts are applied:

- An unknown or repeated field, an unknown name, two parts of a kind that share a name, or a crop or cut that no channel runs.
- A limit that looks like a fraction, such as 0.025 for 2.5%. That's a `min_text_height` or a margin above 0 and below 0.5, or a `min_opacity` above 0 and at most 1. A limit of 0 is accepted.
- A notice whose text is blank or taller than its box.
- A linked notice with even one visible character in the Han, Hiragana, Katakana, Thai, Lao, Khmer, Myanmar or Tibetan script, and any channel with no `characters_per_minute`, whichever crops and cuts it runs. Any other unspaced text is accepted, and is one word however long it is, so its channel should give `characters_per_minute`.
- A linked claim that's never in the master's picture. Any part of it on any one frame is enough, however faint, and even if it's covered, but touching the edge from outside isn't. A claim that only your crops or cuts leave out is accepted, and a notice that's never shown gets a failing report.

It's also refused if its layouts have any of these mistakes:

- Two layouts of one name, a layout that no version uses, or an unknown field or name in one.
- A layer that's changed twice in one layout, or `text` for a layer that has none.
- A change that gives a linked notice a plain `width` or `height` without the letters' `height`, since you may have either shrunk or rewrapped them.
- A version that its layouts leave with any of these. The message begins with the version, and it makes no difference if the notice is hidden or isn't required there.
  - A layer whose `last` is before its `first`.
  - A linked notice that's blank, or whose letters are taller than its box.
  - A linked notice that needs `characters_per_minute`, where that version's own channel has none.
  - A linked claim that isn't hidden, and is never in the master's picture.

## Rotation, and what isn't checked

Layers are upright rectangles. Keyframes on a notice's `width` or `height` always mean scaling, in a layout too, so its letters are taken to grow or shrink with them. Give a notice that turns one fixed size that holds it at every angle, and its letters' true height. Its turning isn't seen as movement. Give any other rotated layer its bounding box.

Color and contrast aren't checked. Nothing checks whether the whole text fits its box, only that the box is as tall as one line.

## The library

In your own project, run `stet add DIR ads/smallprint`, where DIR is this folder. [smallprint.stet](smallprint.stet) lists what you can then import.

```stet
import io
import ads/smallprint { Campaign, check_campaign }

fn main() {
  report = check_campaign(Campaign.parse(io.read_stdin()))
  for version in report.versions {
    for notice in version.notices {
      Console.print("{version.crop} {version.cut}: {notice.extra_frames} more frames")
    }
  }
}
```

A `Campaign` is plain data, so you can also build one in code. The library reads and writes nothing itself.

## Where the code is

Begin at `check_campaign`, in [src/smallprint.stet](src/smallprint.stet). It validates the campaign (validation.stet), lists its versions (choice.stet) and applies their layouts (layout.stet). For each version, it finds the required entries (link.stet), and times each one (notice.stet) from the faults on its frames (fault.stet).

In the source, a line that begins with `claim` is Stet's word for a rule that's proved, and has nothing to do with an advertisement's claims. The longer definitions that those rules use are in src/specs/, and their proofs are in src/proofs/. The tests are beside the code, src/model/ has the slow model that they compare it with, and the scripts in test/ run the built command.

## What's proved, and what's tested

`stet prove` checks the proofs, which cover every campaign. `stet test --scripts` runs the tests, which cover only the cases that they try.

### Proved

The proofs are about the library's `check_campaign`, from the `Campaign` that it's given to its report or refusal. They deal in layers' boxes, so they don't show that a text fits its box.

- **Refusals.** A campaign is refused exactly when its parts don't fit together. In one that's accepted:
  - No two parts of a kind share a name, and every link names real layers.
  - Every crop and cut is inside the master, and every crop, cut and layout is in some version.
  - Every `min_text_height` and margin is 0 or at least 0.5, and every `min_opacity` is 0 or above 1.
  - Every linked claim is in the master's picture on some frame. It still is after each version's layouts, unless they hide it.
- **Versions.** The report lists each version once, in order, with its own names and layouts. Each is checked with its own layers, crop and channel's rules, at the master's frame rate, and with its whole cut. What other channels ask for doesn't change its report.
- **Layouts.** Each of a layer's values comes from the last change that gives it, or else from the master. A plain value drops earlier keyframes, and a hidden layer draws nothing. A version gets the same answers as from a master written that way by hand, and a layout that it doesn't use doesn't change them.
- **Notices.** A version requires a notice if it keeps a claim that's linked to it, or if a link to it has no claim. Covering a claim doesn't change that. A version reports just those notices, from back to front. Without `during_claim`, each has one entry, which lists its kept claims and is judged on the whole cut.
- **During the claim.** With `during_claim`, a notice has one entry for each kept claim, and one if a link has no claim, in the order of the links. A claim's entry is judged on just the frames that have the claim in the picture. So such a version passes only if each kept claim is in the picture while its notice is read, and no one opaque layer then covers all of it. That doesn't prove that a viewer sees them together, since the claim may be very faint, partly covered, or covered by several layers together.
- **Keyframes.** Between two keyframes, a value follows the first one's easing, and never overshoots. It holds before the first keyframe and after the last. A layer's opacity and edges are rounded to the nearest thousandth.
- **Geometry.** Two boxes overlap exactly when they share some area. A notice is inside the crop, or clear of the margins, exactly when its whole box is. It's large enough exactly when its letters, scaled with the box's width and with its height, reach the limit both ways. It's still enough exactly when the box's four corners, as rounded, keep to the speed limit. It also counts as still on a cut's first frame, and on a frame when it enters the picture.
- **Frames.** A frame that's judged counts as readable exactly when the conditions on size, movement, opacity, cropping, margins and overlap all hold at once, and no one opaque layer covers the whole of a claim that it has to be read during.
- **Reading time.** It's the fewest whole frames that give the time the channel asks for, for all of the words and characters that are found in the version's own text. A notice that's found to have Han, Thai or another of the eight scripts above is never timed by its words alone.
- **Verdicts.** An entry passes exactly when one unbroken stretch of readable frames lasts for the reading time. A version passes when all of its entries do, and a campaign when all of its versions do. However lax the channel, no version passes if it keeps a claim whose notice is never in the picture.
- **Failures.** The report gives the longest readable stretch, or the earliest in a tie. A failing entry's extra frames are just enough to bring that stretch up to the reading time. Its ranges give every fault and obstructing layer on the frames that are judged, and nothing else. Each range is as long as it can be, is listed once and in order, and gives the right frames of the master. No layer outside the picture is named as in the way.

### Only tested

These parts are tested, and have no proof:

- Reading the JSON, with its defaults and its refusal of unknown or repeated fields and of numbers out of range.
- Which mistake a refusal names, and its wording.
- Finding a text's words, its visible characters and the eight scripts. Reading times and the refusals of a notice's text depend on these. Every character in Unicode is tried for its script, and for whether it separates words.
- How far each easing has gone on a frame, even for `linear`. Only `hold` is proved.
- The plain and JSON reports, and the exit codes.
- That a check doesn't need memory for every layer on every frame. Its time does grow that way, and the whole report is held in memory.
- That another project can add and import the library, and that the first campaign above gets the report that's shown.

The tests also have examples on each side of each limit, compare 1,000 random campaigns with a slow, separate model, with and without layouts, `during_claim` and covered claims, and run the longest master through the built program.

It isn't proved that a check never panics or runs out of memory. Numbers' ranges are checked as they're read, and any overflow or bad index that the compiler hasn't ruled out is checked at run time.
