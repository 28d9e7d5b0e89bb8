// Reading a campaign from JSON.
import ./limits { Margins }
import ./samples { broadband_json, layouts_json }

fn parse_edited(from: Str, to: Str) -> Campaign {
  Campaign.parse(broadband_json.utf8_lossy().replace(from, to))
}

test "any one misspelled field is refused" {
  (source, least) = each((broadband_json, 100), (layouts_json, 80))
  var tried = 0
  for at in 0..source.size {
    if not source[at..].starts_with(`":`) { continue }
    misspelled = concat([source[..at], "z", source[at..]])
    expect Campaign.parse(misspelled) fails json.Error { .. }
    tried += 1
  }

  expect tried > least
}

test "only a layout can hide a layer" {
  expect parse_edited(`"first": 200`, `"hidden": true`) fails json.Error { .. }
}

test "a second list of links can't replace the first" {
  expect parse_edited(`"channels":`, `"links": [], "channels":`) fails json.Error { .. }
}

test "a number that's too exact is refused, and not rounded" {
  expect parse_edited("2.8", "2.801").channels[0].limits.min_text_height == 2.801
  expect parse_edited("2.8", "2.8001") fails json.Error { .. }
}

test "margins have to leave some room" {
  side = each(`"top": `, `"left": `)
  expect parse_edited(side + "5", side + "94.999") succeeds
  expect parse_edited(side + "5", side + "95") fails json.Error { .. }
}

test "a channel's defaults are those in the README" {
  source = `{"name":"tv","limits":{"min_text_height":3},"reading_time":{"words_per_minute":300}}`
  expect parse_edited(`"channels": [`, `"channels": [` + source + ",").channels[0] == Channel {
    name: "tv",
    crops: none,
    cuts: none,
    limits: Limits {
      min_text_height: 3,
      max_speed: 0,
      min_opacity: 100,
      margins: Margins { top: 0, right: 0, bottom: 0, left: 0 },
    },
    reading_time: ReadingTime {
      words_per_minute: 300,
      characters_per_minute: none,
      recognition_seconds: 0,
      min_seconds: 0,
    },
  }
}
