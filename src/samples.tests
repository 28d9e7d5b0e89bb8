// Small layers, versions and a campaign that several modules' tests start from.
import ./campaign { Campaign }
import ./cut { Timeline }
import ./layer { Layer, Lettering }
import ./limits { Limits, Margins }
import ./reading { ReadingTime }
import ./rect { Rect }
import ./version { Version }

pub const terms = Layer {
  name: "terms",
  x: 20,
  y: 70,
  width: 60,
  height: 10,
  text: Lettering { content: "Terms and conditions apply", height: 5 },
}

pub const offer = Layer { name: "offer", x: 20, y: 10, width: 60, height: 20 }

// This overlaps the terms.
pub const logo = Layer { name: "logo", x: 70, y: 60, width: 20, height: 20 }

// The picture is 100 pixels square, and a viewer reads one word a frame.
pub fn version_of(layers: [Layer], timeline: Timeline) -> Version {
  Version {
    layers,
    frame_rate: 10,
    picture: Rect { x: 0, y: 0, width: 100, height: 100 },
    timeline,
    limits: Limits { min_text_height: 5, min_opacity: 90, margins: Margins { bottom: 10 } },
    reading_time: ReadingTime { words_per_minute: 600 },
  }
}

pub const broadband_json: [u8] = embed "../examples/broadband.json"

pub fn broadband() -> Campaign { Campaign.parse(broadband_json) }
