// What one entry of a version's report is about: a notice, and the frames that it's judged on.
import ./version { Version }

pub data Entry {
  notice: Size,          // An index in the version's layers.
  during: Text? = none,  // The name of a claim. With none, the notice is judged on the whole cut.
}

pub spec fn is_judged(version: Version, entry: Entry, position: Size) -> Bool {
  opaque
  name = entry.during else return true
  any layer in version.layers {
    layer.name == name and layer.shows_in(version.picture, version.timeline[position])
  }
}

// Returns a flag for each frame of the cut.
pub fn judged_frames(version: Version, entry: Entry) -> List<Bool> {
  claim result.size == version.timeline.size
  claim every position, flag in result { flag == is_judged(version, entry, position) }

  name = entry.during else return List.filled(version.timeline.size, true)
  named = version.layers.filter(layer => layer.name == name)
  version.timeline.map(frame => named.any(layer => layer.shows_in(version.picture, frame)))
}
