// How long a channel gives its viewers to read a notice.
import json { Json }
import unicode
import ./units { FrameRate, Thousandths }

pub type PerMinute = Int where 1 <= it <= 1_000_000
pub type Seconds = Thousandths where 0 <= it <= 1_000_000

pub data ReadingTime {
  words_per_minute: PerMinute,
  characters_per_minute: PerMinute? = none,  // For languages with no spaces between words.
  recognition_seconds: Seconds = 0,          // The time to spot the notice, before reading starts.
  min_seconds: Seconds = 0,
  during_claim: Bool = false,  // Whether only frames that show the claim are judged.
}

pub ReadingTime is Json

pub data TextSize { words: Size, characters: Size }

// Only characters that a person sees are counted, and only words that have one.
pub fn TextSize.measure(text: Str) -> TextSize {
  // Every word counts, however long the notice is. Where they're split, and which characters are
  // visible, is only tested.
  claim result.words == split_words(text).count(word => visible_length(word) > 0)
  claim result.characters == split_words(text).sum(word => visible_length(word))

  lengths = split_words(text).map(word => visible_length(word))
  TextSize { words: lengths.count(length => length > 0), characters: lengths.sum() }
}

// Amharic parts its words with this sign, which Unicode calls punctuation.
const ethiopic_wordspace: Char = '\u{1361}'

// Some editors write a line break as a control character, such as U+0003. A word may be empty.
fn split_words(text: Str) -> List<Str> {
  unicode.split_where(
    text,
    char => char.is_space() or char == ethiopic_wordspace or unicode.category(char) is :control,
  )
}

fn visible_length(word: Str) -> Int {
  unicode.graphemes(word).list().count(grapheme => grapheme.char_list().any(is_visible))
}

// Unicode calls this a symbol, but it has no dots, and people use it to make a text look empty.
const braille_blank: Char = '\u{2800}'

fn is_visible(char: Char) -> Bool {
  if char == braille_blank { return false }
  not unicode.is_default_ignorable(char) and unicode.category(char) is not :control
}

// Whether any visible character is in a script that puts no spaces between its words. A count of
// words says little about such a text, since a whole sentence would be one.
pub fn has_unspaced_script(text: Str) -> Bool {
  text.chars.any(char => is_unspaced(unicode.script(char)) and is_visible(char))
}

fn is_unspaced(script: unicode.Script) -> Bool {
  script is :han | :hiragana | :katakana | :thai | :lao | :khmer | :myanmar | :tibetan
}

// Whether a viewer who first has to spot the notice gets through `count` items in this many frames.
// That is, (frames / rate - recognition) * pace / 60 >= count, with the fractions cleared.
spec fn gets_through(
  count: Int,
  pace: Int,
  recognition: Seconds,
  frames: Int,
  rate: FrameRate,
) -> Bool {
  (frames * 1_000_000 - recognition.units * rate.units) * pace >= count * 60_000 * rate.units
}

// Whether this many frames give a viewer all the time that the channel asks for.
pub spec fn is_long_enough(
  time: ReadingTime,
  size: TextSize,
  rate: FrameRate,
  frames: Int,
) -> Bool {
  frames >= 1
    and frames * 1_000_000 >= time.min_seconds.units * rate.units
    and gets_through(size.words, time.words_per_minute, time.recognition_seconds, frames, rate)
    and if time.characters_per_minute is some(pace) {
      gets_through(size.characters, pace, time.recognition_seconds, frames, rate)
    } else {
      true
    }
}

// Whether this many frames allow for each of the text's characters, where words are no measure.
pub spec fn allows_for_script(time: ReadingTime, text: Str, rate: FrameRate, frames: Int) -> Bool {
  if not has_unspaced_script(text) { return true }
  pace = time.characters_per_minute else return false
  gets_through(TextSize.measure(text).characters, pace, time.recognition_seconds, frames, rate)
}

internal fn ReadingTime.required_frames(self, size: TextSize, rate: FrameRate) -> Int {
  claim result >= 1

  // It's rounded up: this many frames are enough, and one fewer is not.
  claim is_long_enough(self, size, rate, result)
  claim not is_long_enough(self, size, rate, result - 1)
  claim every frames: Int {
    is_long_enough(self, size, rate, frames) == (frames >= result)
  }

  for_minimum = (@min_seconds.units * rate.units).ceil_div(1_000_000)
  for_words = @frames_to_read(size.words, @words_per_minute, rate)
  frames = max(1, max(for_minimum, for_words))
  pace = @characters_per_minute else return frames
  max(frames, @frames_to_read(size.characters, pace, rate))
}

// The sum is kept as one fraction, since rounding its parts separately could ask for a frame too
// many.
fn ReadingTime.frames_to_read(self, count: Size, pace: PerMinute, rate: FrameRate) -> Int {
  numerator = (i128(count) * 60_000 + @recognition_seconds.units * pace) * rate.units
  denominator = pace * 1_000_000
  Int((numerator + denominator - 1) / denominator)
}
