// The slow model of layouts: the master that each version would have if it were written by hand,
// and the reasons to refuse it. Like the model's other rules, it uses none of the library.
import ./rules { Block, Stated, World, layer_count, master_frames }

// A layer as the designer writes it, or just the fields that a layout changes. `words` and
// `letters` are its text's, `hidden` is 0 or 1, and a track has a value for each frame, or is
// empty.
pub data Sheet { numbers: Map<Text, Int>, tracks: Map<Text, List<Int>> }

// A layout. It's for one channel, crop or cut wherever `only` has one's name.
pub data Overlay { name: Text, only: Map<Text, Text>, changes: Map<Int, Sheet> }

// One version's master, as it would be written by hand, and all that's wrong with it.
pub data Rewrite { world: World, layouts: List<Text>, complaints: List<Text> }

pub fn tracks_of(path: [Block]) -> Map<Text, List<Int>> {
  Map.of_pairs([
    ("x", path.map(block => block.x)),
    ("y", path.map(block => block.y)),
    ("width", path.map(block => block.width)),
    ("height", path.map(block => block.height)),
    ("opacity", path.map(block => block.opacity)),
  ])
}

fn sheet_of(world: World, layer: Int, overlays: [Overlay]) -> Sheet {
  Stated { width, height, letters } = world.stated[layer]
  var sheet = Sheet {
    numbers: Map.of_pairs([
      ("x", 0),
      ("y", 0),
      ("width", width),
      ("height", height),
      ("opacity", 100),
      ("first", 0),
      ("last", 999_999),
      ("words", world.words[layer]),
      ("letters", letters),
      ("hidden", 0),
    ]),
    tracks: tracks_of(world.blocks[layer]),
  }

  for change in overlays.filter_map(overlay => overlay.changes.get(layer)) {
    for field, number in change.numbers {
      sheet.numbers[field] = number
      sheet.tracks[field] = []
    }

    for property, track in change.tracks { sheet.tracks[property] = track }
  }

  sheet
}

fn Sheet.number(self, field: Str) -> Int { @numbers.get(field) else panic("a layer has them all") }

fn Sheet.block(self, frame: Int) -> Block {
  [x, y, width, height, opacity] = ["x", "y", "width", "height", "opacity"].map(
    property => @tracks.get(property)?.get(frame) else @number(property)
  ) else panic("there are five")
  is_shown = @number("hidden") == 0 and @number("first") <= frame <= @number("last")
  Block { x, y, width, height, opacity: if is_shown { opacity } else { 0 } }
}

fn rewrite(master: World, overlays: [Overlay], channel: Str, crop: Str, cut: Str) -> Rewrite {
  names = Map.of_pairs([("channels", channel), ("crops", crop), ("cuts", cut)])
  used = overlays.filter(overlay => overlay.only.all((list, name) => names.get(list) == name))
  sheets = List.filled_by(layer_count, layer => sheet_of(master, layer, used))
  world = World {
    ..master,
    blocks: sheets.map(sheet => List.filled_by(master_frames, frame => sheet.block(frame))),
    words: sheets.map(sheet => sheet.number("words")),
    stated: sheets.map(sheet => Stated {
      width: sheet.number("width"),
      height: sheet.number("height"),
      letters: sheet.number("letters"),
    }),
  }

  var wrong = List<Text>()
  for layer, sheet in sheets {
    if sheet.number("last") < sheet.number("first") {
      wrong.push("the layer \"{layer}\" ends before it begins")
    }

    if sheet.number("hidden") == 0 and world.unseen_claims().has(layer) {
      wrong.push("the claim \"{layer}\" is never in the master's picture")
    }
  }

  for (_, notice) in master.links {
    if world.words[notice] == 0 { wrong.push("the notice \"{notice}\" has no text") }
    if world.stated[notice].letters > world.stated[notice].height {
      wrong.push("the notice \"{notice}\" has letters that are taller than its box")
    }
  }

  Rewrite {
    world,
    layouts: used.map(overlay => overlay.name),
    complaints: wrong.map(complaint => "in {channel} / {crop} / {cut}, {complaint}"),
  }
}

// The versions are those of two channels, two crops and two cuts, each named "a" or "b".
pub fn rewrites_of(master: World, overlays: [Overlay]) -> List<Rewrite> {
  ["a", "b"].flat_map(channel => ["a", "b"].flat_map(crop => {
    ["a", "b"].map(cut => rewrite(master, overlays, channel, crop, cut))
  }))
}

fn guessed_sizes(master: World, overlay: Overlay) -> List<Text> {
  master.links.filter_map(((_, notice)) => {
    given = (try overlay.changes.get(notice)).numbers
    if given.has("letters") or not (given.has("width") or given.has("height")) { return none }
    "the layout \"{overlay.name}\" resizes the notice \"{notice}\" without giving its letters' height"
  })
}

pub fn complaints_of(master: World, overlays: [Overlay], rewrites: [Rewrite]) -> List<Text> {
  overlays.flat_map(overlay => guessed_sizes(master, overlay))
    + rewrites.flat_map(rewrite => rewrite.complaints)
}
