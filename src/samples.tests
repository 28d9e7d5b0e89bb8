// Small layers, versions and a campaign that several modules' tests start from.
import json
import ./campaign { Campaign }
import ./change { Change }
import ./cut { Timeline }
import ./helpers { layer_in }
import ./layer { Layer, Lettering }
import ./layout { Layout }
import ./limits { Limits, Margins }
import ./reading { ReadingTime }
import ./rect { Rect }
import ./units { Frame }
import ./version { Version }

pub const terms = Layer {
  name: "terms",
  x: 20,
  y: 70,
  width: 60,
  height: 10,
  text: Lettering { content: "Terms and conditions apply", height: 5 },
}

pub const offer = Layer { name: "offer", x: 20, y: 10, width: 60, height: 20 }

// This overlaps the terms.
pub const logo = Layer { name: "logo", x: 70, y: 60, width: 20, height: 20 }

// The picture is 100 pixels square, and a viewer reads one word a frame.
pub fn version_of(layers: [Layer], timeline: Timeline) -> Version {
  Version {
    layers,
    frame_rate: 10,
    picture: Rect { x: 0, y: 0, width: 100, height: 100 },
    timeline,
    limits: Limits { min_text_height: 5, min_opacity: 90, margins: Margins { bottom: 10 } },
    reading_time: ReadingTime { words_per_minute: 600 },
  }
}

pub const broadband_json: [u8] = embed "../examples/broadband.json"

pub fn broadband() -> Campaign { Campaign.parse(broadband_json) }

// Its versions are tv's 15s and 6s, which are wide, and then social's, which are tall.
pub const layouts_json: [u8] = embed "../examples/layouts.json"

pub fn layouts_example() -> Campaign { Campaign.parse(layouts_json) }

// That example with a third layout, "extra", which makes these changes for social.
pub fn with_extra(changes: Str) -> Campaign {
  var campaign = layouts_example()
  layers = json.decode_strict<List<Change>>("[{changes}]")
  campaign.layouts.push(Layout { name: "extra", channels: ["social"], layers })
  campaign
}

// Its versions are tv's, which asks for the notice during its claim, and then web's.
pub const during_claim_json: [u8] = embed "../examples/during_claim.json"

pub const tv = "tv / square / full"
pub const web = "web / square / full"

// The offer is on frames 100 to 249, and the terms, which are in front, begin at 250.
pub fn late_terms() -> Campaign { Campaign.parse(during_claim_json) }

// The same, but the terms are there from the start, so both versions pass.
pub fn early_terms() -> Campaign { with_terms_from(late_terms(), 0) }

// As in `late_terms`, but the offer runs on under a card that comes in just behind the terms.
pub const end_card_json: [u8] = embed "../examples/end_card.json"
pub const end_card_report: [u8] = embed "../examples/end_card.txt"

pub fn end_card() -> Campaign { Campaign.parse(end_card_json) }

pub fn with_terms_from(take campaign: Campaign, first: Frame) -> Campaign {
  layer_in(edit campaign, "terms").first = first
  campaign
}

// One version, whose terms are in front of the offer, and pass with no frame to spare.
pub fn tv_spot() -> Campaign {
  source = `
    {"master": {"width": 1920, "height": 1080, "frame_rate": 25, "frames": 750, "layers": [
      {"name": "offer", "x": 700, "y": 300, "width": 500, "height": 200},
      {"name": "terms", "x": 200, "y": 900, "width": 1500, "height": 100, "last": 99,
       "text": {"content": "New customers only. Minimum term applies. See site for details.",
                "height": 30}}
    ]},
    "links": [{"claim": "offer", "notice": "terms"}],
    "crops": [{"name": "wide", "x": 0, "y": 0, "width": 1920, "height": 1080}],
    "cuts": [{"name": "main", "segments": [{"first": 0, "last": 749}]}],
    "channels": [{"name": "tv", "limits": {"min_text_height": 2.5},
                  "reading_time": {"words_per_minute": 300, "recognition_seconds": 2}}]}
    `
  Campaign.parse(source)
}

pub const japanese_terms =
  "新規のお客様に限ります。最低契約期間は二十四か月です。十三か月目から通常料金になります。"

pub fn tv_spot_with(notice: Str) -> Campaign {
  var campaign = tv_spot()
  layer_in(edit campaign, "terms").text = Lettering { content: notice, height: 30 }
  campaign
}
