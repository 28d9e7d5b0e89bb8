// What one entry of a version's report is about: a notice, and the frames that it's judged on.
import ./version { Version }

// Both are indexes in the version's layers.
pub data Entry {
  notice: Size,
  during: Size? = none,  // The claim. With none, the notice is judged on the whole cut.
}

// Whether the version has the entry's layers.
pub fn Entry.fits(self, version: Version) -> Bool {
  if @during is some(claim_layer) and claim_layer >= version.layers.size { return false }
  @notice < version.layers.size
}

// Whether a frame counts for or against the entry. The others are skipped.
pub fn Entry.judges(self, version: Version, position: Size) -> Bool {
  require @fits(version), position < version.timeline.size
  claim result == is_judged(version, self, position)

  claim_layer = @during else return true
  version.shows(claim_layer, position)
}

pub spec fn is_judged(version: Version, entry: Entry, position: Size) -> Bool {
  opaque
  claim_layer = entry.during else return true
  version.layers[claim_layer].shows_in(version.picture, version.timeline[position])
}
