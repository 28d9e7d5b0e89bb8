// What one entry of a version's report is about: a notice, the frames that it's judged on, and
// what's wrong on each of them.
import ./version { Fault, Version, has_claim_fault, has_fault, is_claim_covered, is_readable }

pub data Entry {
  notice: Size,          // An index in the version's layers.
  during: Text? = none,  // The name of a claim. With none, the notice is judged on the whole cut.
}

pub spec fn is_judged(version: Version, entry: Entry, position: Size) -> Bool {
  opaque
  name = entry.during else return true
  any layer in version.layers {
    layer.name == name and layer.shows_in(version.picture, version.timeline[position])
  }
}

// Returns a flag for each frame of the cut.
pub fn judged_frames(version: Version, entry: Entry) -> List<Bool> {
  claim result.size == version.timeline.size
  claim every position, flag in result { flag == is_judged(version, entry, position) }

  name = entry.during else return List.filled(version.timeline.size, true)
  named = version.layers.filter(layer => layer.name == name)
  version.timeline.map(frame => named.any(layer => layer.shows_in(version.picture, frame)))
}

// Whether the notice is readable on a frame, and no layer hides the claim that it's read during.
pub spec fn is_entry_readable(version: Version, entry: Entry, position: Size) -> Bool {
  is_readable(version, entry.notice, position) and every at, layer in version.layers {
    if entry.during == layer.name { not is_claim_covered(version, at, position) }
  }
}

pub spec fn has_entry_fault(version: Version, entry: Entry, position: Size, fault: Fault) -> Bool {
  opaque
  has_fault(version, entry.notice, position, fault) or any at, layer in version.layers {
    entry.during == layer.name and has_claim_fault(version, at, position, fault)
  }
}

pub spec fn are_claim_layers(indexes: [Size], version: Version, entry: Entry) -> Bool {
  (every at in indexes {
    at < version.layers.size and entry.during == version.layers[at].name
  })
    and every at, layer in version.layers {
      if entry.during == layer.name { indexes.has(at) }
    }
}

// Looks up the entry's claim, so that its name needn't be searched for on every frame.
pub fn find_claim_layers(version: Version, entry: Entry) -> List<Size> {
  claim are_claim_layers(result, version, entry)

  name = entry.during else return []
  var found = List<Size>()
  for at, layer in version.layers {
    if layer.name == name { found.push(at) }
  }

  found
}

// Returns everything that's wrong on one frame: with the notice, and then with its claim.
pub fn entry_faults(
  version: Version,
  entry: Entry,
  claim_layers: [Size],
  position: Size,
) -> List<Fault> {
  require entry.notice < version.layers.size, position < version.timeline.size
  claim if are_claim_layers(claim_layers, version, entry) {
    result.is_empty() == is_entry_readable(version, entry, position) and every fault: Fault {
      result.has(fault) == has_entry_fault(version, entry, position, fault)
    }
  }

  var faults = version.faults(entry.notice, position)
  for done, claim_layer in claim_layers {
    invariant every at in claim_layers[..done] { at < version.layers.size }
    invariant every fault: Fault {
      faults.has(fault)
        == (has_fault(version, entry.notice, position, fault)
          or any at in claim_layers[..done] { has_claim_fault(version, at, position, fault) })
    }

    invariant faults.is_empty()
      == (is_readable(version, entry.notice, position)
        and every at in claim_layers[..done] { not is_claim_covered(version, at, position) })

    faults.append(version.claim_faults(claim_layer, position))
  }

  faults
}
