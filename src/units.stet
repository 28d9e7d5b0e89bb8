// The quantities that an advertisement is measured in. They're exact decimals, so a notice that
// sits right on a limit gets the same verdict on every machine. The upper bounds are far beyond any
// advertisement, and keep the exact products in the rules from overflowing.

pub type Thousandths = Decimal(3)

// These are in the master's pixels, with y growing downward.
pub type Coordinate = Thousandths where -1_000_000 <= it <= 1_000_000
pub type Length = Thousandths where 0 <= it <= 1_000_000
pub type PositiveLength = Thousandths where 0 < it <= 1_000_000

pub type Percent = Thousandths where 0 <= it <= 100

pub const max_frames = 1_000_000

// Frames are numbered from 0.
pub type Frame = Int where 0 <= it < max_frames

// Frames per second.
pub type FrameRate = Thousandths where 0 < it <= 1000
