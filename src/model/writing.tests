// Writes the model's campaigns as JSON, and has the library read them as it would a designer's.
import json
import ../campaign { Campaign, Channel, Crop }
import ../cut { Cut }
import ../layout { Layout }
import ./layouts { Overlay, Sheet }
import ./rules { World, frame_rate, layer_count, master_frames, master_side, picture_side }

// It has one version.
pub fn campaign_of(world: World) -> Campaign { Campaign.parse(world.campaign_json()) }

// It has eight versions, which only their layouts tell apart.
pub fn campaign_with(world: World, overlays: [Overlay]) -> Campaign {
  var campaign = campaign_of(world)
  campaign.channels = ["a", "b"].map(name => Channel { ..campaign.channels[0], name })
  campaign.crops = ["a", "b"].map(name => Crop { ..campaign.crops[0], name })
  campaign.cuts = ["a", "b"].map(name => Cut { ..campaign.cuts[0], name })
  campaign.layouts = overlays.map(overlay => json.decode_strict<Layout>(overlay.layout_json()))
  campaign
}

fn World.campaign_json(self) -> Text {
  links = @links.map(((from, to)) => "\{\"claim\": \"{from}\", \"notice\": \"{to}\"}")
  segments = @segments.map(((first, last)) => "\{\"first\": {first}, \"last\": {last}}")
  """
    \{"master": \{"width": {master_side}, "height": {master_side},
        "frame_rate": {frame_rate}, "frames": {master_frames},
        "layers": {list_json(List.filled_by(layer_count, layer => @layer_json(layer)))}},
      "links": {list_json(links)},
      "crops": [\{"name": "crop", "x": {@crop.x}, "y": {@crop.y},
        "width": {picture_side}, "height": {picture_side}}],
      "cuts": [\{"name": "cut", "segments": {list_json(segments)}}],
      "channels": [\{"name": "channel", "reading_time": \{"words_per_minute": {@words_per_minute}},
        "limits": \{"min_text_height": 10, "max_speed": {@step * 10 * frame_rate},
          "min_opacity": 50, "margins": \{"bottom": {@margin * 10}}}}]}
    """
}

fn World.layer_json(self, layer: Int) -> Text {
  path = @blocks[layer]
  stated = @stated[layer]
  """
    \{"name": "{layer}", "x": 0, "y": 0, "width": {stated.width}, "height": {stated.height},
      "text": \{"content": "{"word ".repeat(@words[layer])}", "height": {stated.letters}},
      "keyframes": \{
        "x": {track_json(path.map(block => block.x))},
        "y": {track_json(path.map(block => block.y))},
        "width": {track_json(path.map(block => block.width))},
        "height": {track_json(path.map(block => block.height))},
        "opacity": {track_json(path.map(block => block.opacity))}}}
    """
}

fn Overlay.layout_json(self) -> Text {
  changes = list_json(@changes.map((layer, change) => change.change_json(layer)))
  lists = @only.map((list, name) => "\"{list}\": [\"{name}\"]")
  object_json(lists + ["\"name\": \"{@name}\"", "\"layers\": {changes}"])
}

fn Sheet.change_json(self, layer: Int) -> Text {
  var fields: List<Text> = ["\"name\": \"{layer}\""], text = List<Text>()
  for field, number in @numbers {
    match field {
      "words" => text.push("\"content\": \"{"word ".repeat(number)}\"")
      "letters" => text.push("\"height\": {number}")
      "hidden" => fields.push("\"hidden\": {number == 1}")
      else => fields.push("\"{field}\": {number}")
    }
  }

  tracks = @tracks.map((property, track) => "\"{property}\": {track_json(track)}")
  if not text.is_empty() { fields.push("\"text\": {object_json(text)}") }
  if not tracks.is_empty() { fields.push("\"keyframes\": {object_json(tracks)}") }
  object_json(fields)
}

fn track_json(values: [Int]) -> Text {
  list_json(List.filled_by(values.size, at => "\{\"frame\": {at}, \"value\": {values[at]}}"))
}

fn list_json(items: [Text]) -> Text { "[{items.join(", ")}]" }
fn object_json(fields: [Text]) -> Text { "\{{fields.join(", ")}}" }
