// Compares the library with a slow model of the spec, on random campaigns. The model works on a
// small grid of whole pixels, treats a rectangle as a set of cells, and calls none of the library.
import json
import random
import ./campaign { Campaign }
import ./notice { NoticeReport }
import ./smallprint { check_campaign }

const master_frames = 12
const master_side = 12
const layer_count = 4
const frame_rate = 4
const picture_side = 10  // So a pixel is 10% of the picture.

// Each layer's stated width and height, at which its letters are 2 pixels tall.
const stated_side = 4

data Block { x: Int, y: Int, width: Int, height: Int, opacity: Int = 100 }

data World {
  blocks: List<List<Block>>,  // For each layer, its block on each frame of the master.
  words: List<Int>,           // For each layer.
  links: List<(Int, Int)>,    // From a claim to its notice.
  crop: Block,
  segments: List<(Int, Int)>,
  step: Int,    // The pixels that a notice may move in one frame.
  margin: Int,  // In pixels, at the bottom.
  words_per_minute: Int,
}

fn random_block(edit rng: random.Rng) -> Block {
  Block {
    x: rng.below(10),
    y: rng.below(10),
    width: 1 + rng.below(4),
    height: 1 + rng.below(4),
    opacity: [0, 49, 50, 100, 100][rng.below(5)],
  }
}

// A layer mostly rests, and sometimes drifts, grows or jumps.
fn random_path(edit rng: random.Rng) -> List<Block> {
  var block = random_block(edit rng), path = List<Block>()
  for _ in 0..master_frames {
    match rng.below(20) {
      0 | 1 => block = random_block(edit rng)
      2 => block.x += 1
      3 => block = Block { ..block, x: block.x - 1, y: block.y - 1 }
      4 => block.height += 1
      else => {}
    }

    path.push(block)
  }

  path
}

fn random_world(seed: Int) -> World {
  var rng = random.new(seed)
  World {
    blocks: List.filled_by(layer_count, _ => random_path(edit rng)),
    words: List.filled_by(layer_count, _ => 1 + rng.below(3)),
    links: List.filled_by(1 + rng.below(2), _ => {
      from = rng.below(layer_count)
      (from, (from + 1 + rng.below(layer_count - 1)) % layer_count)
    }),
    crop: Block { x: rng.below(3), y: rng.below(3), width: picture_side, height: picture_side },
    segments: List.filled_by(1 + rng.below(3), _ => {
      first = rng.below(master_frames)
      (first, first + rng.below(master_frames - first))
    }),
    step: rng.below(3),
    margin: rng.below(2),
    words_per_minute: 100 + 20 * rng.below(10),
  }
}

fn World.layer_json(self, layer: Int) -> Text {
  path = @blocks[layer]
  """
    \{"name": "{layer}", "x": 0, "y": 0, "width": {stated_side}, "height": {stated_side},
      "text": \{"content": "{"word ".repeat(@words[layer])}", "height": 2},
      "keyframes": \{
        "x": {track_json(path.map(block => block.x))},
        "y": {track_json(path.map(block => block.y))},
        "width": {track_json(path.map(block => block.width))},
        "height": {track_json(path.map(block => block.height))},
        "opacity": {track_json(path.map(block => block.opacity))}}}
    """
}

fn track_json(values: [Int]) -> Text {
  list_json(List.filled_by(values.size, at => "\{\"frame\": {at}, \"value\": {values[at]}}"))
}

fn list_json(items: [Text]) -> Text { "[{items.join(", ")}]" }

fn World.campaign_json(self) -> Text {
  links = @links.map(((from, to)) => "\{\"claim\": \"{from}\", \"notice\": \"{to}\"}")
  segments = @segments.map(((first, last)) => "\{\"first\": {first}, \"last\": {last}}")
  """
    \{"master": \{"width": {master_side}, "height": {master_side},
        "frame_rate": {frame_rate}, "frames": {master_frames},
        "layers": {list_json(List.filled_by(layer_count, layer => @layer_json(layer)))}},
      "links": {list_json(links)},
      "crops": [\{"name": "crop", "x": {@crop.x}, "y": {@crop.y},
        "width": {picture_side}, "height": {picture_side}}],
      "cuts": [\{"name": "cut", "segments": {list_json(segments)}}],
      "channels": [\{"name": "channel", "reading_time": \{"words_per_minute": {@words_per_minute}},
        "limits": \{"min_text_height": 10, "max_speed": {@step * 10 * frame_rate},
          "min_opacity": 50, "margins": \{"bottom": {@margin * 10}}}}]}
    """
}

fn Block.cells(self) -> Set<(Int, Int)> {
  var cells = Set<(Int, Int)>()
  if @opacity == 0 { return cells }
  for x in @x..@x + @width {
    for y in @y..@y + @height { cells.add((x, y)) }
  }

  cells
}

fn Block.corners(self) -> List<(Int, Int)> {
  [(@x, @y), (@x + @width, @y), (@x, @y + @height), (@x + @width, @y + @height)]
}

// The master's frames, in the order that the viewer sees them.
fn World.played(self) -> List<Int> {
  @segments.flat_map(((first, last)) => List.filled_by(last - first + 1, at => first + at))
}

// Each problem is named as in the JSON report.
fn World.problems(self, notice: Int, at: Int) -> Set<Text> {
  played = @played()
  block = @blocks[notice][played[at]]
  var found = Set<Text>()
  if block.opacity == 0 {
    found.add("absent")
    return found
  }

  if min(block.width, block.height) * 2 < stated_side { found.add("too_small") }
  if block.opacity < 50 { found.add("faint") }
  if at > 0 and @blocks[notice][played[at - 1]].cells().has_any(@crop.cells()) {
    before = @blocks[notice][played[at - 1]].corners()
    for corner, (x, y) in block.corners() {
      distance = F64((x - before[corner].0).pow(2) + (y - before[corner].1).pow(2)).sqrt()
      if distance > F64(@step) { found.add("moving") }
    }
  }

  if not @crop.cells().has_all(block.cells()) {
    found.add("cropped")
  } else if block.cells().any(((_, y)) => y >= @crop.y + picture_side - @margin) {
    found.add("in_margin")
  }

  seen = block.cells().intersection(@crop.cells())
  for layer, path in @blocks {
    if layer > notice and path[played[at]].cells().has_any(seen) { found.add("covered{layer}") }
  }

  found
}

fn World.frames_needed(self, notice: Int) -> Int {
  var frames = 0
  while frames * @words_per_minute < @words[notice] * 60 * frame_rate { frames += 1 }
  frames
}

fn World.longest_read(self, notice: Int) -> Int {
  var longest = 0, streak = 0
  for at in 0..@played().size {
    streak = if @problems(notice, at).is_empty() { streak + 1 } else { 0 }
    longest = max(longest, streak)
  }

  longest
}

fn World.unseen_claims(self) -> List<Int> {
  master = Block { x: 0, y: 0, width: master_side, height: master_side }.cells()
  claims = @links.map(((from, _)) => from)
  claims.filter(layer => not @blocks[layer].any(block => block.cells().has_any(master)))
}

fn World.required_notices(self) -> List<Int> {
  var notices = List<Int>()
  for (from, to) in @links {
    if @played().any(frame => @blocks[from][frame].cells().has_any(@crop.cells())) {
      notices.push_unique(to)
    }
  }

  notices.sorted()
}

fn World.can_read(self, notice: Int) -> Bool { @longest_read(notice) >= @frames_needed(notice) }

fn World.compare(self, notice: Int, report: NoticeReport) {
  expect report.notice == "{notice}"
  expect report.required_frames == @frames_needed(notice)
  expect (report.longest_readable?.size() else 0) == @longest_read(notice)
  if @can_read(notice) {
    expect report.extra_frames == 0 and report.failures.is_empty()
    return
  }

  expect report.extra_frames == @frames_needed(notice) - @longest_read(notice)
  played = @played()
  var reported = List.filled(played.size, Set<Text>())
  for failure in report.failures {
    fault = json.parse(json.encode(failure.fault))
    name = fault.at("kind").text() + (fault.at("layer").opt_text() else "")
    for at in failure.frames.first..=failure.frames.last { reported[at].add(name) }

    sources =
      failure.master_frames.flat_map(span => List.filled_by(span.size(), at => span.first + at))
    expect sources == played[failure.frames.first..failure.frames.last + 1]
  }

  expect reported == List.filled_by(played.size, at => @problems(notice, at))
}

fn World.refusal(self) -> Text? {
  campaign = Campaign.parse(@campaign_json())
  _ = check_campaign(campaign) catch mistake { return mistake.message() }
  none
}

test "the library agrees with the model" {
  set_time_limit(120s)
  var passed = 0, failed = 0, refused = 0
  for seed in 0..1000 {
    var world = random_world(seed)
    unseen = world.unseen_claims()
    if not unseen.is_empty() {
      refusal = world.refusal()
      expect unseen.any(
        layer => refusal == "the claim \"{layer}\" is never in the master's picture"
      )
      refused += 1

      // Without those links, the rest of the campaign can still be compared.
      world.links.retain(((from, _)) => not unseen.has(from))
    }

    report = check_campaign(Campaign.parse(world.campaign_json()))
    required = world.required_notices()
    expect report.versions.size == 1 and report.versions[0].notices.size == required.size
    for at, notice in required { world.compare(notice, report.versions[0].notices[at]) }
    expect report.passes == required.all(notice => world.can_read(notice))

    if not report.passes { failed += 1 } else if not required.is_empty() { passed += 1 }
  }

  // The comparison only means something if both verdicts, and refusals, are common.
  expect passed >= 100 and failed >= 100 and refused >= 100
}
