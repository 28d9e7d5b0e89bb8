// All that a designer supplies: a master, and the shapes, lengths and channels that it's made for.
part validation, specs/validation, proofs/validation

import json { Json }
import ./change { Change, Draft, draft_of, is_hidden_by }
import ./choice { Choice, has_version, is_for, layouts_for, used_layouts }
import ./cut { Cut }
import ./layer { Layer }
import ./layout { Layout, by_hand, changes_by_layer, changes_to }
import ./limits { Limits }
import ./link { Link }
import ./mistake { Mistake, Part, VersionName }
import ./reading { ReadingTime, TextSize, has_unspaced_script }
import ./rect { Rect }
import ./units { FrameRate, Length, PositiveLength, max_frames }

pub data Campaign {
  master: Master,
  links: List<Link>,
  crops: List<Crop>,
  cuts: List<Cut>,
  channels: List<Channel>,
  layouts: List<Layout> = [],
}

// The advertisement that every version is made from.
pub data Master {
  width: PositiveLength,
  height: PositiveLength,
  frame_rate: FrameRate,
  frames: FrameCount,
  layers: List<Layer>,  // From back to front.
}

pub type FrameCount = Int where 1 <= it <= max_frames

pub data Crop { name: Text, x: Length, y: Length, width: PositiveLength, height: PositiveLength }

// A channel runs each of its cuts in each of its crops. Without a list, it runs all that there are.
pub data Channel {
  name: Text,
  crops: List<Text>? = none,
  cuts: List<Text>? = none,
  limits: Limits,
  reading_time: ReadingTime,
}

pub Campaign is Json

// An unknown field is refused, since a misspelled rule would otherwise go unchecked.
pub fn Campaign.parse(source: [u8]) -> Campaign fails json.Error {
  json.decode_strict<Campaign>(source)
}

fn Master.picture(self) -> Rect { Rect { x: 0, y: 0, width: @width, height: @height } }

// Whether any part of the layer is ever in the master's picture, even if it's faint or covered.
fn Master.shows(self, layer: Layer) -> Bool {
  claim result == any frame in 0..@frames { layer.shows_in(@picture(), frame) }

  for frame in layer.first..min(layer.last + 1, @frames) {
    if layer.shows_in(@picture(), frame) { return true }
  }

  false
}

internal fn Crop.picture(self) -> Rect { Rect { x: @x, y: @y, width: @width, height: @height } }

// Whether a channel's or a layout's list includes a name. No list at all includes every name.
internal fn is_listed(names: List<Text>?, name: Str) -> Bool {
  claim result != (names is some(list) and every other in list { other != name })

  names?.has(name) else true
}

pub fn Channel.runs_crop(self, crop: Crop) -> Bool {
  claim result != (@crops is some(names) and every name in names { name != crop.name })

  is_listed(@crops, crop.name)
}

pub fn Channel.runs_cut(self, cut: Cut) -> Bool {
  claim result != (@cuts is some(names) and every name in names { name != cut.name })

  is_listed(@cuts, cut.name)
}
