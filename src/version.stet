// One crop and one cut of the master, on one channel, and what's wrong with a notice on each frame.
// A layer is given by its index in `layers`, and a `position` counts the cut's own frames.
import json { Json }
import ./cut { Timeline }
import ./layer { Layer, Pose }
import ./limits { Limits }
import ./reading { ReadingTime }
import ./rect { Rect }
import ./units { FrameRate }

pub data Version {
  layers: [Layer],  // From back to front.
  frame_rate: FrameRate,
  picture: Rect,
  timeline: Timeline,
  limits: Limits,
  reading_time: ReadingTime,
}

// A reason that a notice can't be read on a frame.
pub type Fault =
  | absent
  | too_small
  | moving
  | faint
  | cropped
  | in_margin
  | covered(Obstruction)
  | claim_covered(Obstruction)  // Only for a notice that has to be read during its claim.

// This names the layer that's in the way.
pub data Obstruction { layer: Text }

pub Fault is Json { tag = :member("kind") }

fn Version.pose(self, layer: Size, position: Size) -> Pose? {
  @layers[layer].pose_at(@timeline[position])
}

// Whether any part of the layer is in the picture, even if it's faint or covered.
pub fn Version.shows(self, layer: Size, position: Size) -> Bool {
  @layers[layer].shows_in(@picture, @timeline[position])
}

// This compares with the frame that the viewer just saw, so a jump at a splice is movement. A
// notice that has just appeared in the picture hasn't moved.
fn Version.is_still(self, notice: Size, position: Size, box: Rect) -> Bool {
  if position == 0 { return true }
  before = @pose(notice, position - 1) else return true
  if not before.box.overlaps(@picture) { return true }
  @limits.is_still_enough(before.box, box, @picture, @frame_rate)
}

// A frame counts as readable only when every condition holds at once.
pub spec fn is_readable(version: Version, notice: Size, position: Size) -> Bool {
  layer = version.layers[notice]
  frame = version.timeline[position]
  pose = layer.pose_at(frame) else return false
  has_jumped = position > 0
    and layer.pose_at(version.timeline[position - 1]) is some(before)
    and before.box.overlaps(version.picture)
    and not version.limits.is_still_enough(
      before.box, pose.box, version.picture, version.frame_rate,
    )

  version.limits.is_large_enough(layer, pose.box, version.picture)
    and not has_jumped
    and pose.opacity >= version.limits.min_opacity
    and version.picture.contains(pose.box)
    and version.limits.is_clear_of_margins(pose.box, version.picture)
    and every above in notice + 1..version.layers.size {
      not version.layers[above].shows_in(pose.box, frame)
    }
}

// Whether this fault is one of the things that are wrong with the notice on a frame.
pub spec fn has_fault(version: Version, notice: Size, position: Size, fault: Fault) -> Bool {
  layer = version.layers[notice]
  frame = version.timeline[position]
  limits = version.limits
  picture = version.picture
  pose = layer.pose_at(frame) else return fault is :absent
  match fault {
    :absent | :claim_covered(_) => false
    :too_small => not limits.is_large_enough(layer, pose.box, picture)
    :moving => position > 0
      and layer.pose_at(version.timeline[position - 1]) is some(before)
      and before.box.overlaps(picture)
      and not limits.is_still_enough(before.box, pose.box, picture, version.frame_rate)
    :faint => pose.opacity < limits.min_opacity
    :cropped => not picture.contains(pose.box)
    :in_margin => picture.contains(pose.box) and not limits.is_clear_of_margins(pose.box, picture)
    :covered(obstruction) => any above in version.layers[notice + 1..] {
      above.name == obstruction.layer
        and pose.box.part_in(picture) is some(seen)
        and above.shows_in(seen, frame)
    }
  }
}

// Returns everything that's wrong with the notice on one frame.
pub fn Version.faults(self, notice: Size, position: Size) -> List<Fault> {
  require notice < @layers.size, position < @timeline.size
  claim result.is_empty() == is_readable(self, notice, position)
  claim every fault: Fault {
    result.has(fault) == has_fault(self, notice, position, fault)
  }

  // Nothing is blamed on a move or an overlap that the viewer couldn't have seen.
  claim if result.has(:moving) {
    position > 0 and @layers[notice].shows_in(@picture, @timeline[position - 1])
  }

  claim every obstruction: Obstruction {
    if result.has(:covered(obstruction)) {
      @layers[notice].shows_in(@picture, @timeline[position]) and any layer in @layers {
        layer.name == obstruction.layer and layer.shows_in(@picture, @timeline[position])
      }
    }
  }

  pose = @pose(notice, position) else return [:absent]
  var faults = List<Fault>()
  if not @limits.is_large_enough(@layers[notice], pose.box, @picture) { faults.push(:too_small) }
  if not @is_still(notice, position, pose.box) { faults.push(:moving) }
  if pose.opacity < @limits.min_opacity { faults.push(:faint) }

  if not @picture.contains(pose.box) {
    faults.push(:cropped)
  } else if not @limits.is_clear_of_margins(pose.box, @picture) {
    faults.push(:in_margin)
  }

  seen = pose.box.part_in(@picture) else return faults
  spec own_faults = faults
  for done, above in @layers[notice + 1..] {
    // Without these, the proof takes a long search.
    invariant faults.is_empty()
      == (own_faults.is_empty() and every at in notice + 1..notice + 1 + done {
        not @layers[at].shows_in(seen, @timeline[position])
      })

    invariant every fault: Fault {
      faults.has(fault)
        == (own_faults.has(fault)
          or (fault is :covered(obstruction) and any layer in @layers[notice + 1..][..done] {
            layer.name == obstruction.layer and layer.shows_in(seen, @timeline[position])
          }))
    }

    if above.shows_in(seen, @timeline[position]) {
      faults.push(:covered(Obstruction { layer: above.name }))
    }
  }

  faults
}

// Whether `above` is opaque, and lies over all of the claim that's in the picture.
spec fn hides(version: Version, above: Layer, claim_layer: Size, position: Size) -> Bool {
  frame = version.timeline[position]
  version.layers[claim_layer].pose_at(frame) is some(pose)
    and pose.box.part_in(version.picture) is some(seen)
    and above.blots_out(seen, frame)
}

pub spec fn is_claim_covered(version: Version, claim_layer: Size, position: Size) -> Bool {
  opaque
  any above in version.layers[claim_layer + 1..] { hides(version, above, claim_layer, position) }
}

// Whether this fault names a layer that's in front of the claim, and hides it on a frame.
pub spec fn has_claim_fault(
  version: Version,
  claim_layer: Size,
  position: Size,
  fault: Fault,
) -> Bool {
  opaque
  fault is :claim_covered(obstruction) and any above in version.layers[claim_layer + 1..] {
    above.name == obstruction.layer and hides(version, above, claim_layer, position)
  }
}

// Returns a fault for each layer that hides the claim by itself on one frame.
pub fn Version.claim_faults(self, claim_layer: Size, position: Size) -> List<Fault> {
  require claim_layer < @layers.size, position < @timeline.size
  claim result.is_empty() != is_claim_covered(self, claim_layer, position)
  claim every fault: Fault {
    result.has(fault) == has_claim_fault(self, claim_layer, position, fault)
  }

  pose = @pose(claim_layer, position) else return []
  seen = pose.box.part_in(@picture) else return []
  @layers[claim_layer + 1..].filter_map(above => {
    if not above.blots_out(seen, @timeline[position]) { return none }
    Fault.claim_covered(Obstruction { layer: above.name })
  })
}
