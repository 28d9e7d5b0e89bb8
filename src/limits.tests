import ./campaign { Campaign }
import ./helpers { layer_in, lines_for }
import ./layer { Keyframes, Lettering }
import ./samples { early_terms, end_card, web }
import ./track { Keyframe }
import ./units { Coordinate }

const picture = Rect { x: 100, y: 50, width: 2000, height: 1000 }
const box = Rect { x: 500, y: 500, width: 400, height: 100 }

const limits = Limits {
  min_text_height: 3,  // 30 pixels
  max_speed: 12.5,     // 5 pixels a frame, at 25 frames a second
  margins: Margins { top: 1, right: 2, bottom: 3, left: 4 },
}

const notice = Layer {
  name: "terms",
  x: 0,
  y: 0,
  width: 400,
  height: 100,
  text: Lettering { content: "Terms apply", height: 60 },
}

test "text shrinks with its box, in either direction" {
  expect limits.is_large_enough(notice, Rect { ..box, width: 200, height: 50 }, picture)
  expect not limits.is_large_enough(notice, Rect { ..box, height: 49.999 }, picture)
  expect not limits.is_large_enough(notice, Rect { ..box, width: 199.999 }, picture)
}

test "a taller picture needs taller text" {
  expect limits.is_large_enough(notice, box, Rect { ..picture, height: 2000 })
  expect not limits.is_large_enough(notice, box, Rect { ..picture, height: 2000.001 })
}

test "speed is measured along the diagonal, per second" {
  expect limits.is_still_enough(box, Rect { ..box, x: 497, y: 504 }, picture, 25)
  expect not limits.is_still_enough(box, Rect { ..box, x: 497, y: 504.001 }, picture, 25)
  expect not limits.is_still_enough(box, Rect { ..box, x: 497, y: 504 }, picture, 25.001)
}

test "any one edge can move too fast" {
  moved = each(
    Rect { ..box, width: 406 },
    Rect { ..box, height: 94 },
    Rect { ..box, x: 494, width: 406 },
    Rect { ..box, y: 506, height: 94 },
  )
  expect not limits.is_still_enough(box, moved, picture, 25)
}

test "a notice may touch each margin, but not enter it" {
  safe = Rect { x: 180, y: 60, width: 1880, height: 960 }
  expect limits.is_clear_of_margins(safe, picture)
  nudged = each(
    Rect { ..safe, x: 179.999 },
    Rect { ..safe, x: 180.001 },
    Rect { ..safe, y: 59.999 },
    Rect { ..safe, y: 60.001 },
  )
  expect not limits.is_clear_of_margins(nudged, picture)
}

test "the fastest possible move doesn't overflow" {
  from = Rect { x: -1_000_000, y: -1_000_000, width: 0, height: 0 }
  to = Rect { x: 1_000_000, y: 1_000_000, width: 1_000_000, height: 1_000_000 }
  expect not Limits { ..limits, max_speed: 10_000 }.is_still_enough(from, to, to, 1000)
}

test "keyframes on a notice's size scale its letters, and a fixed size for turning doesn't" {
  var zoomed = end_card()
  edit terms = layer_in(edit zoomed, "terms")
  terms.y = 700
  if edit terms.text is some(text) { text.height = 26.5 }

  var turning = copy zoomed
  layer_in(edit turning, "terms") = Layer {
    ..layer_in(turning, "terms"),
    width: 577.5,
    height: 245,
  }

  expect lines_for(web, turning) == [
    "FAIL",
    "terms (for offer): takes 100 frames, never readable, needs 100 more",
    "frames 0-249: not shown",
    "frames 250-374: too small",
  ]

  layer_in(edit zoomed, "terms").keyframes = Keyframes {
    width: [Keyframe { frame: 250, value: 560 }, Keyframe { frame: 260, value: 577.5 }],
    height: [Keyframe { frame: 250, value: 150 }, Keyframe { frame: 260, value: 245 }],
  }

  expect lines_for(web, zoomed)
    == ["PASS", "terms (for offer): takes 100 frames, readable for 114 (261-374)"]
}

// The limit is a third of a pixel a frame, and the terms take 300 frames to glide from 680.
fn gliding_to(end: Coordinate) -> Campaign {
  var campaign = early_terms()
  campaign.master.frame_rate = 30
  campaign.crops[0].height = 1000
  campaign.channels.retain(channel => channel.name == "web")
  campaign.channels[0].limits.max_speed = 1

  edit terms = layer_in(edit campaign, "terms")
  terms.y = 800
  terms.last = 300
  terms.keyframes.x = [Keyframe { frame: 0, value: 680 }, Keyframe { frame: 300, value: end }]
  campaign
}

test "a glide that's exactly on the speed limit fails wherever rounding lengthens a step" {
  lines = lines_for(web, gliding_to(780))
  expect lines[..2]
    == ["FAIL", "terms (for offer): takes 120 frames, readable for 2 (0-1), needs 118 more"]
  expect lines[2..]
    == List.filled_by(100, at => "frame {2 + 3 * at}: moving too fast")
      + ["frames 301-374: not shown"]
  expect lines_for(web, gliding_to(779))
    == ["PASS", "terms (for offer): takes 120 frames, readable for 301 (0-300)"]
}
