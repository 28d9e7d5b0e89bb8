// The reasons to refuse a campaign, and their wording.
import ./limits { LimitName }

pub type Part = layer | crop | cut | channel | layout

// The names of a version's channel, crop and cut.
pub data VersionName { channel: Text, crop: Text, cut: Text }

// A way in which a campaign's parts don't fit together. Each Text is a part's name.
pub type Mistake =
  | none_given(Part)
  | duplicate(Part, Text)
  | unknown(Part, Text)
  | unused(Part, Text)
  | outside_master(Part, Text)
  | idle_channel(Text)
  | fractional_limit(Text, LimitName)
  | notice_without_text(Text)
  | overflowing_notice(Text)
  | own_notice(Text)
  | missing_pace(Text, Text)  // A channel, and the notice that it can't time.
  | unseen_claim(Text)
  | unused_layout(Text)
  | changed_twice(Text, Text)  // A layout, and the layer that it changes. So are the next two.
  | no_text_to_change(Text, Text)
  | resized_notice(Text, Text)
  | reversed_layer(Text)
  | in_version(VersionName, Mistake)  // What's wrong once all of a version's layouts are applied.

pub fn Mistake.message(self) -> Text {
  match self {
    :none_given(part) => "at least one {part.name} is needed"
    :duplicate(part, name) => "two {part.name}s are named \"{name}\""
    :unknown(part, name) => "there's no {part.name} named \"{name}\""
    :unused(part, name) => "no channel runs the {part.name} \"{name}\", so it wouldn't be checked"
    :outside_master(part, name) => "the {part.name} \"{name}\" reaches outside the master"
    :idle_channel(name) => "the channel \"{name}\" needs at least one crop and one cut"
    :fractional_limit(channel, limit) =>
      "the channel \"{channel}\" needs {limit.name} in percent, not as a fraction"
    :notice_without_text(name) => "the notice \"{name}\" has no text"
    :overflowing_notice(name) => "the notice \"{name}\" has letters that are taller than its box"
    :own_notice(name) => "the claim \"{name}\" can't be its own notice"
    :missing_pace(channel, notice) =>
      "the channel \"{channel}\" needs characters_per_minute to time the notice \"{notice}\""
    :unseen_claim(name) => "the claim \"{name}\" is never in the master's picture"
    :unused_layout(name) => "no version uses the layout \"{name}\""
    :changed_twice(layout, layer) => "the layout \"{layout}\" changes the layer \"{layer}\" twice"
    :no_text_to_change(layout, layer) =>
      "the layout \"{layout}\" changes the text of the layer \"{layer}\", which has none"
    :resized_notice(layout, notice) =>
      "the layout \"{layout}\" resizes the notice \"{notice}\" without giving its letters' height"
    :reversed_layer(name) => "the layer \"{name}\" ends before it begins"
    :in_version(version, mistake) =>
      "in {version.channel} / {version.crop} / {version.cut}, {mistake.message()}"
  }
}
