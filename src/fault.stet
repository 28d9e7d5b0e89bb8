// What keeps an entry's notice from being read on one frame of a version.
part specs/fault

import json { Json }
import ./entry { Entry }
import ./layer { Layer }
import ./rect { Rect }
import ./version { Version }

// A reason that a notice can't be read on a frame.
pub type Fault =
  | absent
  | too_small
  | moving
  | faint
  | cropped
  | in_margin
  | covered(Obstruction)
  | claim_covered(Obstruction)  // Only for a notice that has to be read during its claim.

// This names the layer that's in the way.
pub data Obstruction { layer: Text }

pub Fault is Json { tag = :member("kind") }

// Returns everything that's wrong on one frame: with the notice, and then with its claim.
pub fn entry_faults(version: Version, entry: Entry, position: Size) -> List<Fault> {
  require entry.fits(version), position < version.timeline.size
  claim result.is_empty() == is_readable(version, entry, position)
  claim every fault: Fault {
    result.has(fault) == has_fault(version, entry, position, fault)
  }

  var faults = notice_faults(version, entry.notice, position)
  if entry.during is some(claim_layer) {
    faults.append(claim_faults(version, claim_layer, position))
  }

  faults
}

// Returns what's wrong with the notice itself, which is all that counts if it has no claim.
fn notice_faults(version: Version, notice: Size, position: Size) -> List<Fault> {
  require notice < version.layers.size, position < version.timeline.size
  claim result.is_empty() == is_readable(version, Entry { notice }, position)
  claim every fault: Fault {
    result.has(fault) == has_fault(version, Entry { notice }, position, fault)
  }

  // Nothing is blamed on a move or an overlap that the viewer couldn't have seen.
  claim if result.has(:moving) {
    position > 0
      and version.layers[notice].shows_in(version.picture, version.timeline[position - 1])
  }

  claim every obstruction: Obstruction {
    if result.has(:covered(obstruction)) {
      version.layers[notice].shows_in(version.picture, version.timeline[position])
        and any layer in version.layers {
          layer.name == obstruction.layer
            and layer.shows_in(version.picture, version.timeline[position])
        }
    }
  }

  pose = version.pose(notice, position) else return [:absent]
  var faults = List<Fault>()
  if not version.limits.is_large_enough(version.layers[notice], pose.box, version.picture) {
    faults.push(:too_small)
  }

  if not is_still(version, notice, position, pose.box) { faults.push(:moving) }
  if pose.opacity < version.limits.min_opacity { faults.push(:faint) }

  if not version.picture.contains(pose.box) {
    faults.push(:cropped)
  } else if not version.limits.is_clear_of_margins(pose.box, version.picture) {
    faults.push(:in_margin)
  }

  seen = pose.box.part_in(version.picture) else return faults
  spec own_faults = faults
  for done, above in version.layers[notice + 1..] {
    // Without these, the proof takes a long search.
    invariant faults.is_empty()
      == (own_faults.is_empty() and every at in notice + 1..notice + 1 + done {
        not version.layers[at].shows_in(seen, version.timeline[position])
      })

    invariant every fault: Fault {
      faults.has(fault)
        == (own_faults.has(fault)
          or (fault is :covered(obstruction) and any layer in version.layers[notice + 1..][..done] {
            layer.name == obstruction.layer and layer.shows_in(seen, version.timeline[position])
          }))
    }

    if above.shows_in(seen, version.timeline[position]) {
      faults.push(:covered(Obstruction { layer: above.name }))
    }
  }

  faults
}

// This compares with the frame that the viewer just saw, so a jump at a splice is movement. A
// notice that has just appeared in the picture hasn't moved.
fn is_still(version: Version, notice: Size, position: Size, box: Rect) -> Bool {
  if position == 0 { return true }
  before = version.pose(notice, position - 1) else return true
  if not before.box.overlaps(version.picture) { return true }
  version.limits.is_still_enough(before.box, box, version.picture, version.frame_rate)
}

// Returns a fault for each layer that covers all of the claim by itself.
fn claim_faults(version: Version, claim_layer: Size, position: Size) -> List<Fault> {
  require claim_layer < version.layers.size, position < version.timeline.size
  claim result.is_empty() != is_claim_covered(version, claim_layer, position)
  claim every fault: Fault {
    result.has(fault) == has_claim_fault(version, claim_layer, position, fault)
  }

  pose = version.pose(claim_layer, position) else return []
  seen = pose.box.part_in(version.picture) else return []
  version.layers[claim_layer + 1..].filter_map(above => {
    if not above.covers_all_of(seen, version.timeline[position]) { return none }
    Fault.claim_covered(Obstruction { layer: above.name })
  })
}
