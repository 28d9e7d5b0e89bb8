// The whole rule for one frame, in the words that the claims about faults use.
part of fault

// A frame counts as readable only when every condition holds at once.
pub spec fn is_readable(version: Version, entry: Entry, position: Size) -> Bool {
  layer = version.layers[entry.notice]
  frame = version.timeline[position]
  pose = layer.pose_at(frame) else return false
  has_jumped = position > 0
    and layer.pose_at(version.timeline[position - 1]) is some(before)
    and before.box.overlaps(version.picture)
    and not version.limits.is_still_enough(
      before.box, pose.box, version.picture, version.frame_rate,
    )

  version.limits.is_large_enough(layer, pose.box, version.picture)
    and not has_jumped
    and pose.opacity >= version.limits.min_opacity
    and version.picture.contains(pose.box)
    and version.limits.is_clear_of_margins(pose.box, version.picture)
    and (every above in entry.notice + 1..version.layers.size {
      not version.layers[above].shows_in(pose.box, frame)
    })
    and not (entry.during is some(claim_layer) and is_claim_covered(version, claim_layer, position))
}

// Whether this fault is one of the things that are wrong on a frame.
pub spec fn has_fault(version: Version, entry: Entry, position: Size, fault: Fault) -> Bool {
  opaque
  layer = version.layers[entry.notice]
  frame = version.timeline[position]
  limits = version.limits
  picture = version.picture
  drawn = layer.pose_at(frame)
  match fault {
    :absent => drawn is none
    :too_small => drawn is some(pose) and not limits.is_large_enough(layer, pose.box, picture)
    :moving => drawn is some(pose)
      and position > 0
      and layer.pose_at(version.timeline[position - 1]) is some(before)
      and before.box.overlaps(picture)
      and not limits.is_still_enough(before.box, pose.box, picture, version.frame_rate)
    :faint => drawn is some(pose) and pose.opacity < limits.min_opacity
    :cropped => drawn is some(pose) and not picture.contains(pose.box)
    :in_margin => drawn is some(pose)
      and picture.contains(pose.box)
      and not limits.is_clear_of_margins(pose.box, picture)
    :covered(obstruction) => drawn is some(pose)
      and any above in version.layers[entry.notice + 1..] {
        above.name == obstruction.layer
          and pose.box.part_in(picture) is some(seen)
          and above.shows_in(seen, frame)
      }
    :claim_covered(_) =>
      entry.during is some(claim_layer) and has_claim_fault(version, claim_layer, position, fault)
  }
}

// Whether `above` is opaque, and lies over all of the claim that's in the picture.
spec fn covers_claim(version: Version, above: Layer, claim_layer: Size, position: Size) -> Bool {
  frame = version.timeline[position]
  version.layers[claim_layer].pose_at(frame) is some(pose)
    and pose.box.part_in(version.picture) is some(seen)
    and above.covers_all_of(seen, frame)
}

spec fn is_claim_covered(version: Version, claim_layer: Size, position: Size) -> Bool {
  opaque
  any above in version.layers[claim_layer + 1..] {
    covers_claim(version, above, claim_layer, position)
  }
}

// Whether this fault names a layer that's in front of the claim, and covers it on a frame.
spec fn has_claim_fault(version: Version, claim_layer: Size, position: Size, fault: Fault) -> Bool {
  opaque
  fault is :claim_covered(obstruction) and any above in version.layers[claim_layer + 1..] {
    above.name == obstruction.layer and covers_claim(version, above, claim_layer, position)
  }
}
