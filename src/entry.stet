// What one entry of a version's report is about: a notice, the frames that it's judged on, and
// what's wrong on each of them.
import ./version { Fault, Version, has_claim_fault, has_fault, is_claim_covered, is_readable }

// Both are indexes in the version's layers.
pub data Entry {
  notice: Size,
  during: Size? = none,  // The claim. With none, the notice is judged on the whole cut.
}

// Whether the version has the entry's layers.
pub fn Entry.fits(self, version: Version) -> Bool {
  @notice < version.layers.size and (@during else 0) < version.layers.size
}

pub fn Entry.judges(self, version: Version, position: Size) -> Bool {
  require @fits(version), position < version.timeline.size
  claim result == is_judged(version, self, position)

  claim_layer = @during else return true
  version.shows(claim_layer, position)
}

// Whether a frame counts for or against the entry. The others are skipped.
pub spec fn is_judged(version: Version, entry: Entry, position: Size) -> Bool {
  opaque
  claim_layer = entry.during else return true
  version.layers[claim_layer].shows_in(version.picture, version.timeline[position])
}

// Returns everything that's wrong on one frame: with the notice, and then with its claim.
pub fn entry_faults(version: Version, entry: Entry, position: Size) -> List<Fault> {
  require entry.fits(version), position < version.timeline.size
  claim result.is_empty() == is_entry_readable(version, entry, position)
  claim every fault: Fault {
    result.has(fault) == has_entry_fault(version, entry, position, fault)
  }

  var faults = version.faults(entry.notice, position)
  if entry.during is some(claim_layer) {
    faults.append(version.claim_faults(claim_layer, position))
  }

  faults
}

// Whether the notice is readable on a frame, and no layer hides the claim that it's read during.
pub spec fn is_entry_readable(version: Version, entry: Entry, position: Size) -> Bool {
  is_readable(version, entry.notice, position)
    and not (entry.during is some(claim_layer) and is_claim_covered(version, claim_layer, position))
}

pub spec fn has_entry_fault(version: Version, entry: Entry, position: Size, fault: Fault) -> Bool {
  opaque
  has_fault(version, entry.notice, position, fault)
    or (entry.during is some(claim_layer)
      and has_claim_fault(version, claim_layer, position, fault))
}
