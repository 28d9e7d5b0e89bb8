// A slow model of the spec, for one version. It works on a small grid of whole pixels, and treats a
// rectangle as a set of cells. It imports nothing, so it can't share a slip with the library.

pub const master_frames = 12
pub const master_side = 12
pub const layer_count = 4
pub const frame_rate = 4
pub const picture_side = 10  // So a pixel is 10% of the picture.

// A layer's plain size, and its letters' height at that size. Only layouts change them.
pub data Stated { width: Int = 4, height: Int = 4, letters: Int = 2 }

pub data Block { x: Int, y: Int, width: Int, height: Int, opacity: Int = 100 }

pub data World {
  blocks: List<List<Block>>,  // For each layer, its block on each frame of the master.
  words: List<Int>,           // For each layer.
  stated: List<Stated>,       // For each layer.
  links: List<(Int, Int)>,    // From a claim to its notice.
  crop: Block,
  segments: List<(Int, Int)>,
  step: Int,    // The pixels that a notice may move in one frame.
  margin: Int,  // In pixels, at the bottom.
  words_per_minute: Int,
}

// A notice, and the claim on whose frames it's judged. With none, it's judged on the whole cut.
pub data Entry { notice: Int, during: Int? = none }

fn Block.cells(self) -> Set<(Int, Int)> {
  var cells = Set<(Int, Int)>()
  if @opacity == 0 { return cells }
  for x in @x..@x + @width {
    for y in @y..@y + @height { cells.add((x, y)) }
  }

  cells
}

fn Block.corners(self) -> List<(Int, Int)> {
  [(@x, @y), (@x + @width, @y), (@x, @y + @height), (@x + @width, @y + @height)]
}

// The master's frames, in the order that the viewer sees them.
pub fn World.played(self) -> List<Int> {
  @segments.flat_map(((first, last)) => List.filled_by(last - first + 1, at => first + at))
}

// The cells of the crop that a layer draws on, on one of the cut's frames.
fn World.seen(self, layer: Int, at: Int) -> Set<(Int, Int)> {
  @blocks[layer][@played()[at]].cells().intersection(@crop.cells())
}

pub fn World.unseen_claims(self) -> List<Int> {
  master = Block { x: 0, y: 0, width: master_side, height: master_side }.cells()
  claims = @links.map(((from, _)) => from)
  claims.filter(layer => not @blocks[layer].any(block => block.cells().has_any(master)))
}

// Drops the links that would have the campaign refused.
pub fn World.without_unseen_claims(self) -> World {
  unseen = @unseen_claims()
  World { ..self, links: @links.filter(((from, _)) => not unseen.has(from)) }
}

fn World.keeps(self, claim_layer: Int) -> Bool {
  any at in 0..@played().size { not @seen(claim_layer, at).is_empty() }
}

// The entries that a channel without `during_claim` gets.
pub fn World.entries(self) -> List<Entry> {
  var entries = List<Entry>()
  for (from, notice) in @links {
    if @keeps(from) { entries.push_unique(Entry { notice }) }
  }

  entries.sorted_by(entry => entry.notice)
}

// The entries that a channel with `during_claim` gets from these links, which may have no claim.
pub fn World.entries_during(self, links: [(Int?, Int)]) -> List<Entry> {
  var entries = List<Entry>()
  for (during, notice) in links {
    if during is some(from) and not @keeps(from) { continue }
    entries.push_unique(Entry { notice, during })
  }

  entries.sorted_by(entry => entry.notice)
}

pub fn World.skips(self, entry: Entry, at: Int) -> Bool {
  entry.during is some(from) and @seen(from, at).is_empty()
}

// All that's wrong on one of the cut's frames. Each problem is named as in the JSON report.
pub fn World.problems(self, entry: Entry, at: Int) -> Set<Text> {
  var found = Set<Text>()
  if @skips(entry, at) { return found }

  played = @played()
  path = @blocks[entry.notice]
  block = path[played[at]]
  if block.opacity == 0 {
    found.add("absent")
  } else {
    Stated { width, height, letters } = @stated[entry.notice]
    if block.width * letters < width or block.height * letters < height { found.add("too_small") }
    if block.opacity < 50 { found.add("faint") }
    if at > 0 and not @seen(entry.notice, at - 1).is_empty() {
      before = path[played[at - 1]].corners()
      for corner, (x, y) in block.corners() {
        distance = F64((x - before[corner].0).pow(2) + (y - before[corner].1).pow(2)).sqrt()
        if distance > F64(@step) { found.add("moving") }
      }
    }

    if not @crop.cells().has_all(block.cells()) {
      found.add("cropped")
    } else if block.cells().any(((_, y)) => y >= @crop.y + picture_side - @margin) {
      found.add("in_margin")
    }
  }

  notice_cells = @seen(entry.notice, at)
  for layer, blocks in @blocks {
    front = blocks[played[at]]
    if layer > entry.notice and front.cells().has_any(notice_cells) { found.add("covered{layer}") }
    if entry.during is some(from) and layer > from and front.opacity == 100 {
      if front.cells().has_all(@seen(from, at)) { found.add("claim_covered{layer}") }
    }
  }

  found
}

pub fn World.frames_needed(self, notice: Int) -> Int {
  var frames = 0
  while frames * @words_per_minute < @words[notice] * 60 * frame_rate { frames += 1 }
  frames
}

pub fn World.longest_read(self, entry: Entry) -> Int {
  var longest = 0, streak = 0
  for at in 0..@played().size {
    streak = if not @skips(entry, at) and @problems(entry, at).is_empty() { streak + 1 } else { 0 }
    longest = max(longest, streak)
  }

  longest
}

pub fn World.can_read(self, entry: Entry) -> Bool {
  @longest_read(entry) >= @frames_needed(entry.notice)
}
