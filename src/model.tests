// Compares the library with a slow model of the spec, on random campaigns. The model works on a
// small grid of whole pixels, treats a rectangle as a set of cells, and calls none of the library.
import json
import random
import ./campaign { Campaign, Channel, Crop }
import ./cut { Cut }
import ./layer { Layer }
import ./layout { Layout }
import ./link { Link }
import ./notice { NoticeReport }
import ./smallprint { check_campaign }

const master_frames = 12
const master_side = 12
const layer_count = 4
const frame_rate = 4
const picture_side = 10  // So a pixel is 10% of the picture.

// A layer's plain size, and its letters' height at that size. Only layouts change them.
data Stated { width: Int = 4, height: Int = 4, letters: Int = 2 }

data Block { x: Int, y: Int, width: Int, height: Int, opacity: Int = 100 }

data World {
  blocks: List<List<Block>>,  // For each layer, its block on each frame of the master.
  words: List<Int>,           // For each layer.
  stated: List<Stated>,       // For each layer.
  links: List<(Int, Int)>,    // From a claim to its notice.
  crop: Block,
  segments: List<(Int, Int)>,
  step: Int,    // The pixels that a notice may move in one frame.
  margin: Int,  // In pixels, at the bottom.
  words_per_minute: Int,
}

fn random_block(edit rng: random.Rng) -> Block {
  Block {
    x: rng.below(10),
    y: rng.below(10),
    width: 1 + rng.below(4),
    height: 1 + rng.below(4),
    opacity: [0, 49, 50, 100, 100][rng.below(5)],
  }
}

// A layer mostly rests, and sometimes drifts, grows or jumps.
fn random_path(edit rng: random.Rng) -> List<Block> {
  var block = random_block(edit rng), path = List<Block>()
  for _ in 0..master_frames {
    match rng.below(20) {
      0 | 1 => block = random_block(edit rng)
      2 => block.x += 1
      3 => block = Block { ..block, x: block.x - 1, y: block.y - 1 }
      4 => block.height += 1
      else => {}
    }

    path.push(block)
  }

  path
}

fn random_world(seed: Int) -> World {
  var rng = random.new(seed)
  World {
    blocks: List.filled_by(layer_count, _ => random_path(edit rng)),
    words: List.filled_by(layer_count, _ => 1 + rng.below(3)),
    stated: List.filled(layer_count, Stated {}),
    links: List.filled_by(1 + rng.below(2), _ => {
      from = rng.below(layer_count)
      (from, (from + 1 + rng.below(layer_count - 1)) % layer_count)
    }),
    crop: Block { x: rng.below(3), y: rng.below(3), width: picture_side, height: picture_side },
    segments: List.filled_by(1 + rng.below(3), _ => {
      first = rng.below(master_frames)
      (first, first + rng.below(master_frames - first))
    }),
    step: rng.below(3),
    margin: rng.below(2),
    words_per_minute: 100 + 20 * rng.below(10),
  }
}

fn World.layer_json(self, layer: Int) -> Text {
  path = @blocks[layer]
  stated = @stated[layer]
  """
    \{"name": "{layer}", "x": 0, "y": 0, "width": {stated.width}, "height": {stated.height},
      "text": \{"content": "{"word ".repeat(@words[layer])}", "height": {stated.letters}},
      "keyframes": \{
        "x": {track_json(path.map(block => block.x))},
        "y": {track_json(path.map(block => block.y))},
        "width": {track_json(path.map(block => block.width))},
        "height": {track_json(path.map(block => block.height))},
        "opacity": {track_json(path.map(block => block.opacity))}}}
    """
}

fn track_json(values: [Int]) -> Text {
  list_json(List.filled_by(values.size, at => "\{\"frame\": {at}, \"value\": {values[at]}}"))
}

fn list_json(items: [Text]) -> Text { "[{items.join(", ")}]" }

fn World.campaign_json(self) -> Text {
  links = @links.map(((from, to)) => "\{\"claim\": \"{from}\", \"notice\": \"{to}\"}")
  segments = @segments.map(((first, last)) => "\{\"first\": {first}, \"last\": {last}}")
  """
    \{"master": \{"width": {master_side}, "height": {master_side},
        "frame_rate": {frame_rate}, "frames": {master_frames},
        "layers": {list_json(List.filled_by(layer_count, layer => @layer_json(layer)))}},
      "links": {list_json(links)},
      "crops": [\{"name": "crop", "x": {@crop.x}, "y": {@crop.y},
        "width": {picture_side}, "height": {picture_side}}],
      "cuts": [\{"name": "cut", "segments": {list_json(segments)}}],
      "channels": [\{"name": "channel", "reading_time": \{"words_per_minute": {@words_per_minute}},
        "limits": \{"min_text_height": 10, "max_speed": {@step * 10 * frame_rate},
          "min_opacity": 50, "margins": \{"bottom": {@margin * 10}}}}]}
    """
}

fn Block.cells(self) -> Set<(Int, Int)> {
  var cells = Set<(Int, Int)>()
  if @opacity == 0 { return cells }
  for x in @x..@x + @width {
    for y in @y..@y + @height { cells.add((x, y)) }
  }

  cells
}

fn Block.corners(self) -> List<(Int, Int)> {
  [(@x, @y), (@x + @width, @y), (@x, @y + @height), (@x + @width, @y + @height)]
}

// The master's frames, in the order that the viewer sees them.
fn World.played(self) -> List<Int> {
  @segments.flat_map(((first, last)) => List.filled_by(last - first + 1, at => first + at))
}

// Each problem is named as in the JSON report.
fn World.problems(self, notice: Int, at: Int) -> Set<Text> {
  played = @played()
  block = @blocks[notice][played[at]]
  var found = Set<Text>()
  if block.opacity == 0 {
    found.add("absent")
    return found
  }

  Stated { width, height, letters } = @stated[notice]
  if block.width * letters < width or block.height * letters < height { found.add("too_small") }
  if block.opacity < 50 { found.add("faint") }
  if at > 0 and @blocks[notice][played[at - 1]].cells().has_any(@crop.cells()) {
    before = @blocks[notice][played[at - 1]].corners()
    for corner, (x, y) in block.corners() {
      distance = F64((x - before[corner].0).pow(2) + (y - before[corner].1).pow(2)).sqrt()
      if distance > F64(@step) { found.add("moving") }
    }
  }

  if not @crop.cells().has_all(block.cells()) {
    found.add("cropped")
  } else if block.cells().any(((_, y)) => y >= @crop.y + picture_side - @margin) {
    found.add("in_margin")
  }

  seen = block.cells().intersection(@crop.cells())
  for layer, path in @blocks {
    if layer > notice and path[played[at]].cells().has_any(seen) { found.add("covered{layer}") }
  }

  found
}

fn World.frames_needed(self, notice: Int) -> Int {
  var frames = 0
  while frames * @words_per_minute < @words[notice] * 60 * frame_rate { frames += 1 }
  frames
}

// `during` is the claim whose frames are judged, or none for the whole cut.
fn World.skips(self, during: Int?, at: Int) -> Bool {
  during is some(layer) and not @blocks[layer][@played()[at]].cells().has_any(@crop.cells())
}

// The notice's own problems, and one for each opaque layer that hides all of the claim in the crop.
fn World.entry_problems(self, notice: Int, during: Int?, at: Int) -> Set<Text> {
  var found = @problems(notice, at)
  from = during else return found
  frame = @played()[at]
  seen = @blocks[from][frame].cells().intersection(@crop.cells())
  for layer, path in @blocks {
    if layer > from and path[frame].opacity == 100 and path[frame].cells().has_all(seen) {
      found.add("claim_covered{layer}")
    }
  }

  found
}

fn World.longest_read(self, notice: Int, during: Int?) -> Int {
  var longest = 0, streak = 0
  for at in 0..@played().size {
    streak = if not @skips(during, at) and @entry_problems(notice, during, at).is_empty() {
      streak + 1
    } else {
      0
    }

    longest = max(longest, streak)
  }

  longest
}

fn World.unseen_claims(self) -> List<Int> {
  master = Block { x: 0, y: 0, width: master_side, height: master_side }.cells()
  claims = @links.map(((from, _)) => from)
  claims.filter(layer => not @blocks[layer].any(block => block.cells().has_any(master)))
}

fn World.required_notices(self) -> List<Int> {
  var notices = List<Int>()
  for (from, to) in @links {
    if @played().any(frame => @blocks[from][frame].cells().has_any(@crop.cells())) {
      notices.push_unique(to)
    }
  }

  notices.sorted()
}

fn World.can_read(self, notice: Int, during: Int? = none) -> Bool {
  @longest_read(notice, during) >= @frames_needed(notice)
}

fn World.compare(self, notice: Int, report: NoticeReport, during: Int? = none) {
  expect report.notice == "{notice}"
  expect report.required_frames == @frames_needed(notice)
  expect (report.longest_readable?.size() else 0) == @longest_read(notice, during)
  if @can_read(notice, during) {
    expect report.extra_frames == 0 and report.failures.is_empty()
    return
  }

  expect report.extra_frames == @frames_needed(notice) - @longest_read(notice, during)
  played = @played()
  var reported = List.filled(played.size, Set<Text>())
  for failure in report.failures {
    fault = json.parse(json.encode(failure.fault))
    name = fault.at("kind").text() + (fault.at("layer").opt_text() else "")
    for at in failure.frames.first..=failure.frames.last { reported[at].add(name) }

    sources =
      failure.master_frames.flat_map(span => List.filled_by(span.size(), at => span.first + at))
    expect sources == played[failure.frames.first..failure.frames.last + 1]
  }

  expect reported == List.filled_by(played.size, at => if @skips(during, at) {
    Set<Text>()
  } else {
    @entry_problems(notice, during, at)
  })
}

fn World.refusal(self) -> Text? {
  campaign = Campaign.parse(@campaign_json())
  _ = check_campaign(campaign) catch mistake { return mistake.message() }
  none
}

test "the library agrees with the model" {
  set_time_limit(120s)
  var passed = 0, failed = 0, refused = 0
  for seed in 0..1000 {
    var world = random_world(seed)
    unseen = world.unseen_claims()
    if not unseen.is_empty() {
      refusal = world.refusal()
      expect unseen.any(
        layer => refusal == "the claim \"{layer}\" is never in the master's picture"
      )
      refused += 1

      // Without those links, the rest of the campaign can still be compared.
      world.links.retain(((from, _)) => not unseen.has(from))
    }

    report = check_campaign(Campaign.parse(world.campaign_json()))
    required = world.required_notices()
    expect report.versions.size == 1 and report.versions[0].notices.size == required.size
    for at, notice in required { world.compare(notice, report.versions[0].notices[at]) }
    expect report.passes == required.all(notice => world.can_read(notice))

    if not report.passes { failed += 1 } else if not required.is_empty() { passed += 1 }
  }

  // The comparison only means something if both verdicts, and refusals, are common.
  expect passed >= 100 and failed >= 100 and refused >= 100
}

// A layer as the designer writes it, or just the fields that a layout changes. `words` and
// `letters` are its text's, `hidden` is 0 or 1, and a track has a value for each frame, or is
// empty.
data Sheet { numbers: Map<Text, Int>, tracks: Map<Text, List<Int>> }

// A layout. It's for one channel, crop or cut wherever `only` has one's name.
data Overlay { name: Text, only: Map<Text, Text>, changes: Map<Int, Sheet> }

fn tracks_of(path: [Block]) -> Map<Text, List<Int>> {
  Map.of_pairs([
    ("x", path.map(block => block.x)),
    ("y", path.map(block => block.y)),
    ("width", path.map(block => block.width)),
    ("height", path.map(block => block.height)),
    ("opacity", path.map(block => block.opacity)),
  ])
}

fn random_change(edit rng: random.Rng) -> Sheet {
  var change = Sheet { numbers: Map(), tracks: Map() }
  for property, track in tracks_of(random_path(edit rng)) {
    if rng.below(5) == 0 { change.numbers[property] = track[rng.below(master_frames)] }
    if rng.below(5) == 0 {
      change.tracks[property] = if rng.below(2) == 0 { [] } else { track }
    }
  }

  for (field, end) in [("first", 8), ("last", 24), ("words", 5), ("hidden", 2)] {
    if rng.below(4) == 0 { change.numbers[field] = rng.below(end) }
  }

  resizes = change.numbers.has("width") or change.numbers.has("height")
  if rng.below(10) < if resizes { 9 } else { 2 } { change.numbers["letters"] = 1 + rng.below(2) }
  change
}

fn random_overlays(seed: Int) -> List<Overlay> {
  var rng = random.new(-1 - seed)
  List.filled_by(1 + rng.below(4), at => {
    var overlay = Overlay { name: "layout {at}", only: Map(), changes: Map() }
    for list in ["channels", "crops", "cuts"] {
      if rng.below(3) == 0 { overlay.only[list] = ["a", "b"][rng.below(2)] }
    }

    for _ in 0..rng.below(4) {
      overlay.changes[rng.below(layer_count)] = random_change(edit rng)
    }

    overlay
  })
}

fn Sheet.change_json(self, layer: Int) -> Text {
  var fields: List<Text> = ["\"name\": \"{layer}\""], text = List<Text>()
  for field, number in @numbers {
    match field {
      "words" => text.push("\"content\": \"{"word ".repeat(number)}\"")
      "letters" => text.push("\"height\": {number}")
      "hidden" => fields.push("\"hidden\": {number == 1}")
      else => fields.push("\"{field}\": {number}")
    }
  }

  tracks = @tracks.map((property, track) => "\"{property}\": {track_json(track)}")
  if not text.is_empty() { fields.push("\"text\": {object_json(text)}") }
  if not tracks.is_empty() { fields.push("\"keyframes\": {object_json(tracks)}") }
  object_json(fields)
}

fn object_json(fields: [Text]) -> Text { "\{{fields.join(", ")}}" }

fn Overlay.layout_json(self) -> Text {
  changes = list_json(@changes.map((layer, change) => change.change_json(layer)))
  lists = @only.map((list, name) => "\"{list}\": [\"{name}\"]")
  object_json(lists + ["\"name\": \"{@name}\"", "\"layers\": {changes}"])
}

// It has eight versions, which only their layouts tell apart.
fn World.campaign_with(self, overlays: [Overlay]) -> Campaign {
  var campaign = Campaign.parse(@campaign_json())
  campaign.channels = ["a", "b"].map(name => Channel { ..campaign.channels[0], name })
  campaign.crops = ["a", "b"].map(name => Crop { ..campaign.crops[0], name })
  campaign.cuts = ["a", "b"].map(name => Cut { ..campaign.cuts[0], name })
  campaign.layouts = overlays.map(overlay => json.decode_strict<Layout>(overlay.layout_json()))
  campaign
}

fn World.sheet(self, layer: Int, overlays: [Overlay]) -> Sheet {
  Stated { width, height, letters } = @stated[layer]
  var sheet = Sheet {
    numbers: Map.of_pairs([
      ("x", 0),
      ("y", 0),
      ("width", width),
      ("height", height),
      ("opacity", 100),
      ("first", 0),
      ("last", 999_999),
      ("words", @words[layer]),
      ("letters", letters),
      ("hidden", 0),
    ]),
    tracks: tracks_of(@blocks[layer]),
  }

  for change in overlays.filter_map(overlay => overlay.changes.get(layer)) {
    for field, number in change.numbers {
      sheet.numbers[field] = number
      sheet.tracks[field] = []
    }

    for property, track in change.tracks { sheet.tracks[property] = track }
  }

  sheet
}

fn Sheet.number(self, field: Str) -> Int { @numbers.get(field) else panic("a layer has them all") }

fn Sheet.block(self, frame: Int) -> Block {
  [x, y, width, height, opacity] = ["x", "y", "width", "height", "opacity"].map(
    property => @tracks.get(property)?.get(frame) else @number(property)
  ) else panic("there are five")
  is_shown = @number("hidden") == 0 and @number("first") <= frame <= @number("last")
  Block { x, y, width, height, opacity: if is_shown { opacity } else { 0 } }
}

// One version's master, as it would be written by hand, and all that's wrong with it.
data Rewrite { world: World, layouts: List<Text>, complaints: List<Text> }

fn World.rewrite(self, overlays: [Overlay], channel: Str, crop: Str, cut: Str) -> Rewrite {
  names = Map.of_pairs([("channels", channel), ("crops", crop), ("cuts", cut)])
  used = overlays.filter(overlay => overlay.only.all((list, name) => names.get(list) == name))
  sheets = List.filled_by(layer_count, layer => @sheet(layer, used))
  world = World {
    ..self,
    blocks: sheets.map(sheet => List.filled_by(master_frames, frame => sheet.block(frame))),
    words: sheets.map(sheet => sheet.number("words")),
    stated: sheets.map(sheet => Stated {
      width: sheet.number("width"),
      height: sheet.number("height"),
      letters: sheet.number("letters"),
    }),
  }

  var wrong = List<Text>()
  for layer, sheet in sheets {
    if sheet.number("last") < sheet.number("first") {
      wrong.push("the layer \"{layer}\" ends before it begins")
    }

    if sheet.number("hidden") == 0 and world.unseen_claims().has(layer) {
      wrong.push("the claim \"{layer}\" is never in the master's picture")
    }
  }

  for (_, notice) in @links {
    if world.words[notice] == 0 { wrong.push("the notice \"{notice}\" has no text") }
    if world.stated[notice].letters > world.stated[notice].height {
      wrong.push("the notice \"{notice}\" has letters that are taller than its box")
    }
  }

  Rewrite {
    world,
    layouts: used.map(overlay => overlay.name),
    complaints: wrong.map(complaint => "in {channel} / {crop} / {cut}, {complaint}"),
  }
}

fn World.guessed_sizes(self, overlay: Overlay) -> List<Text> {
  @links.filter_map(((_, notice)) => {
    given = (try overlay.changes.get(notice)).numbers
    if given.has("letters") or not (given.has("width") or given.has("height")) { return none }
    "the layout \"{overlay.name}\" resizes the notice \"{notice}\" without giving its letters' height"
  })
}

fn World.rewrites(self, overlays: [Overlay]) -> List<Rewrite> {
  ["a", "b"].flat_map(channel => ["a", "b"].flat_map(crop => {
    ["a", "b"].map(cut => @rewrite(overlays, channel, crop, cut))
  }))
}

fn World.complaints(self, overlays: [Overlay], rewrites: [Rewrite]) -> List<Text> {
  overlays.flat_map(overlay => @guessed_sizes(overlay))
    + rewrites.flat_map(rewrite => rewrite.complaints)
}

test "each version agrees with the model of a master that's written that way by hand" {
  set_time_limit(120s)
  var mended = 0, broken = 0, refused = 0
  for seed in 0..1000 {
    var world = random_world(seed)
    unseen = world.unseen_claims()
    world.links.retain(((from, _)) => not unseen.has(from))
    overlays = random_overlays(seed)
    rewrites = world.rewrites(overlays)
    complaints = world.complaints(overlays, rewrites)
    campaign = world.campaign_with(overlays)
    report = check_campaign(campaign) catch mistake {
      expect complaints.has(mistake.message())
      refused += 1
      continue
    }

    expect complaints == [] and report.versions.size == rewrites.size
    master_passes = world.required_notices().all(notice => world.can_read(notice))
    for at, version in report.versions {
      by_hand = rewrites[at].world
      required = by_hand.required_notices()
      expect version.layouts == rewrites[at].layouts and version.notices.size == required.size
      for index, notice in required { by_hand.compare(notice, version.notices[index]) }
      expect version.passes == required.all(notice => by_hand.can_read(notice))

      if version.passes and not master_passes { mended += 1 }
      if master_passes and not version.passes { broken += 1 }
    }
  }

  // Layouts have to turn verdicts both ways, and be refused, for the comparison to mean something.
  expect mended >= 100 and broken >= 100 and refused >= 100
}

// The claim and notice of each entry that a channel with `during_claim` gets from these links.
fn World.entries(self, links: [(Int?, Int)]) -> List<(Int?, Int)> {
  var entries = List<(Int?, Int)>()
  for (from, to) in links {
    for at in 0..@played().size {
      if not @skips(from, at) { entries.push_unique((from, to)) }
    }
  }

  entries.sorted_by(((_, to)) => to)
}

// Its first notice is shared, and its claims have gaps.
fn random_blinking_world(seed: Int) -> World {
  var world = random_world(seed), rng = random.new(1000 + seed)
  notice = world.links[0].1
  world.links.push(((notice + 1 + rng.below(layer_count - 1)) % layer_count, notice))
  for (from, _) in world.links {
    for _ in 0..rng.below(6) { world.blocks[from][rng.below(master_frames)].opacity = 0 }
  }

  unseen = world.unseen_claims()
  world.links.retain(((from, _)) => not unseen.has(from))
  world
}

// On some frames, another layer lies on a claim or under it, and fits it to within a pixel.
fn random_carded_world(seed: Int) -> World {
  var world = random_blinking_world(seed), rng = random.new(2000 + seed)
  for (from, _) in world.links {
    card = (from + 1 + rng.below(layer_count - 1)) % layer_count
    first = rng.below(master_frames)
    for frame in first..=first + rng.below(master_frames - first) {
      under = world.blocks[from][frame]
      overhang = List.filled_by(4, _ => [-1, 0, 0, 0, 1, 1][rng.below(6)])
      world.blocks[card][frame] = Block {
        x: under.x - overhang[0],
        y: under.y - overhang[1],
        width: max(1, under.width + overhang[0] + overhang[2]),
        height: max(1, under.height + overhang[1] + overhang[3]),
        opacity: [99, 100, 100, 100][rng.below(4)],
      }
    }
  }

  unseen = world.unseen_claims()
  world.links.retain(((from, _)) => not unseen.has(from))
  world
}

test "a channel with during_claim agrees with the model, and changes nothing for another" {
  set_time_limit(120s)
  has_cards = each(false, true)
  var passed = 0, turned = 0, sharing = 0, covered = 0
  for seed in 0..1000 {
    world = if has_cards { random_carded_world(seed) } else { random_blinking_world(seed) }

    // One link in five has no claim.
    var links = List<(Int?, Int)>()
    for at, (from, to) in world.links {
      links.push((if (seed + at) % 5 == 0 { none } else { from }, to))
    }

    // Layouts that would be refused are left out, so that every seed is compared.
    var overlays = random_overlays(seed)
    if not world.complaints(overlays, world.rewrites(overlays)).is_empty() { overlays = [] }

    var campaign = world.campaign_with(overlays)
    campaign.links =
      links.map(((from, to)) => Link { claim_layer: from.map(layer => "{layer}"), notice: "{to}" })
    before = check_campaign(campaign).versions
    campaign.channels[0].reading_time.during_claim = true
    after = check_campaign(campaign).versions
    expect after[4..] == before[4..]

    rewrites = world.rewrites(overlays)
    for at, version in after[..4] {
      by_hand = rewrites[at].world
      entries = by_hand.entries(links)
      expect version.during_claim and version.notices.size == entries.size
      for index, (from, to) in entries {
        by_hand.compare(to, version.notices[index], from)
        expect version.notices[index].claims == if from is some(layer) { ["{layer}"] } else { [] }
      }

      expect version.passes == entries.all(((from, to)) => by_hand.can_read(to, from))
      if version.passes and entries.any(((from, _)) => from is not none) { passed += 1 }
      if before[at].passes and not version.passes { turned += 1 }
      if entries.size > before[at].notices.size { sharing += 1 }
      if json.encode(version.notices).contains("claim_covered") { covered += 1 }
    }
  }

  // The comparison only means something if all of these are common.
  expect passed >= 100 and turned >= 100 and sharing >= 100
  if has_cards { expect covered >= 400 }
}

test "a card over the whole picture, at any depth, drops no entry and helps none" {
  set_time_limit(120s)
  for seed in 0..200 {
    var campaign = Campaign.parse(random_blinking_world(seed).campaign_json())
    campaign.channels.push(Channel { ..campaign.channels[0], name: "during" })
    campaign.channels[1].reading_time.during_claim = true
    before = check_campaign(campaign).versions.flat_map(version => version.notices)

    card = Layer { name: "card", x: 0, y: 0, width: 100, height: 100 }
    for depth in 0..=layer_count {
      var covered = copy campaign
      covered.master.layers.insert(depth, card)
      after = check_campaign(covered).versions.flat_map(version => version.notices)
      expect after.size == before.size
      for at, entry in after {
        expect entry.notice == before[at].notice and entry.claims == before[at].claims
        expect entry.extra_frames >= before[at].extra_frames
      }
    }
  }
}
