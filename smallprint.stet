// Checks that an advertisement's small print can be read in every crop and cut. This is all that
// other projects see of the library.
pub module

import ./src/campaign
import ./src/change
import ./src/cut
import ./src/failure
import ./src/fault
import ./src/layer
import ./src/layout
import ./src/limits
import ./src/link
import ./src/mistake
import ./src/notice
import ./src/reading
import ./src/smallprint as checker
import ./src/span
import ./src/track
import ./src/units

// What a designer supplies.
pub type Campaign = campaign.Campaign
pub type Master = campaign.Master
pub type Layer = layer.Layer
pub type Lettering = layer.Lettering
pub type Keyframes = layer.Keyframes
pub type Keyframe = track.Keyframe
pub type Easing = track.Easing
pub type Link = link.Link
pub type Crop = campaign.Crop
pub type Cut = cut.Cut
pub type Span = span.Span
pub type Channel = campaign.Channel
pub type Limits = limits.Limits
pub type Margins = limits.Margins
pub type ReadingTime = reading.ReadingTime
pub type Layout = layout.Layout
pub type Change = change.Change
pub type TextChange = change.TextChange
pub type KeyframesChange = change.KeyframesChange

// The ranges and rules that those fields keep to.
pub type Thousandths = units.Thousandths
pub type Coordinate = units.Coordinate
pub type Length = units.Length
pub type PositiveLength = units.PositiveLength
pub type Percent = units.Percent
pub type Frame = units.Frame
pub type FrameRate = units.FrameRate
pub type FrameCount = campaign.FrameCount
pub type PercentPerSecond = limits.PercentPerSecond
pub type PerMinute = reading.PerMinute
pub type Seconds = reading.Seconds
pub type Segments = cut.Segments
pub type Track = track.Track
pub type LengthTrack = layer.LengthTrack
pub type PercentTrack = layer.PercentTrack

// What comes back.
pub type Report = checker.Report
pub type VersionReport = checker.VersionReport
pub type NoticeReport = notice.NoticeReport
pub type Failure = failure.Failure
pub type Fault = fault.Fault
pub type Obstruction = fault.Obstruction
pub type Mistake = mistake.Mistake
pub type Part = mistake.Part
pub type LimitName = limits.LimitName
pub type VersionName = mistake.VersionName

// Checks every version. Fails if the campaign's parts don't fit together.
pub fn check_campaign(supplied: Campaign) -> Report fails Mistake {
  // A caller gets the very answer that the proofs in src/ are about.
  claim succeeds == campaign.is_valid(supplied)
  claim if succeeds { result == checker.check_campaign(supplied) }

  checker.check_campaign(supplied)
}
