// Draws the model's campaigns at random. A seed always gives the same one.
import random
import ./layouts { Overlay, Sheet, tracks_of }
import ./rules { Block, Stated, World, layer_count, master_frames, picture_side }

fn random_block(edit rng: random.Rng) -> Block {
  Block {
    x: rng.below(10),
    y: rng.below(10),
    width: 1 + rng.below(4),
    height: 1 + rng.below(4),
    opacity: [0, 49, 50, 100, 100][rng.below(5)],
  }
}

// A layer mostly rests, and sometimes drifts, grows or jumps.
fn random_path(edit rng: random.Rng) -> List<Block> {
  var block = random_block(edit rng), path = List<Block>()
  for _ in 0..master_frames {
    match rng.below(20) {
      0 | 1 => block = random_block(edit rng)
      2 => block.x += 1
      3 => block = Block { ..block, x: block.x - 1, y: block.y - 1 }
      4 => block.height += 1
      else => {}
    }

    path.push(block)
  }

  path
}

pub fn random_world(seed: Int) -> World {
  var rng = random.new(seed)
  World {
    blocks: List.filled_by(layer_count, _ => random_path(edit rng)),
    words: List.filled_by(layer_count, _ => 1 + rng.below(3)),
    stated: List.filled(layer_count, Stated {}),
    links: List.filled_by(1 + rng.below(2), _ => {
      from = rng.below(layer_count)
      (from, (from + 1 + rng.below(layer_count - 1)) % layer_count)
    }),
    crop: Block { x: rng.below(3), y: rng.below(3), width: picture_side, height: picture_side },
    segments: List.filled_by(1 + rng.below(3), _ => {
      first = rng.below(master_frames)
      (first, first + rng.below(master_frames - first))
    }),
    step: rng.below(3),
    margin: rng.below(2),
    words_per_minute: 100 + 20 * rng.below(10),
  }
}

// Its first notice is shared, and its claims have gaps.
pub fn random_blinking_world(seed: Int) -> World {
  var world = random_world(seed), rng = random.new(1000 + seed)
  notice = world.links[0].1
  world.links.push(((notice + 1 + rng.below(layer_count - 1)) % layer_count, notice))
  for (from, _) in world.links {
    for _ in 0..rng.below(6) { world.blocks[from][rng.below(master_frames)].opacity = 0 }
  }

  world.without_unseen_claims()
}

// On some frames, another layer lies on a claim or under it, and fits it to within a pixel.
pub fn random_carded_world(seed: Int) -> World {
  var world = random_blinking_world(seed), rng = random.new(2000 + seed)
  for (from, _) in world.links {
    card = (from + 1 + rng.below(layer_count - 1)) % layer_count
    first = rng.below(master_frames)
    for frame in first..=first + rng.below(master_frames - first) {
      under = world.blocks[from][frame]
      overhang = List.filled_by(4, _ => [-1, 0, 0, 0, 1, 1][rng.below(6)])
      world.blocks[card][frame] = Block {
        x: under.x - overhang[0],
        y: under.y - overhang[1],
        width: max(1, under.width + overhang[0] + overhang[2]),
        height: max(1, under.height + overhang[1] + overhang[3]),
        opacity: [99, 100, 100, 100][rng.below(4)],
      }
    }
  }

  world.without_unseen_claims()
}

fn random_change(edit rng: random.Rng) -> Sheet {
  var change = Sheet { numbers: Map(), tracks: Map() }
  for property, track in tracks_of(random_path(edit rng)) {
    if rng.below(5) == 0 { change.numbers[property] = track[rng.below(master_frames)] }
    if rng.below(5) == 0 {
      change.tracks[property] = if rng.below(2) == 0 { [] } else { track }
    }
  }

  for (field, end) in [("first", 8), ("last", 24), ("words", 5), ("hidden", 2)] {
    if rng.below(4) == 0 { change.numbers[field] = rng.below(end) }
  }

  resizes = change.numbers.has("width") or change.numbers.has("height")
  if rng.below(10) < if resizes { 9 } else { 2 } { change.numbers["letters"] = 1 + rng.below(2) }
  change
}

pub fn random_overlays(seed: Int) -> List<Overlay> {
  var rng = random.new(-1 - seed)
  List.filled_by(1 + rng.below(4), at => {
    var overlay = Overlay { name: "layout {at}", only: Map(), changes: Map() }
    for list in ["channels", "crops", "cuts"] {
      if rng.below(3) == 0 { overlay.only[list] = ["a", "b"][rng.below(2)] }
    }

    for _ in 0..rng.below(4) {
      overlay.changes[rng.below(layer_count)] = random_change(edit rng)
    }

    overlay
  })
}
