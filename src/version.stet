// One crop and one cut of the master, on one channel. A layer is given by its index in `layers`,
// and a `position` counts the cut's own frames.
import ./cut { Timeline }
import ./layer { Layer, Pose }
import ./limits { Limits }
import ./reading { ReadingTime }
import ./rect { Rect }
import ./units { FrameRate }

pub data Version {
  layers: [Layer],  // From back to front.
  frame_rate: FrameRate,
  picture: Rect,
  timeline: Timeline,
  limits: Limits,
  reading_time: ReadingTime,
}

pub fn Version.pose(self, layer: Size, position: Size) -> Pose? {
  @layers[layer].pose_at(@timeline[position])
}

// Whether any part of the layer is in the picture, even if it's faint or covered.
pub fn Version.shows(self, layer: Size, position: Size) -> Bool {
  @layers[layer].shows_in(@picture, @timeline[position])
}
