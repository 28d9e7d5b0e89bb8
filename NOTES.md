# Notes

## Open questions about the spec
- **Must a notice be on screen at the same time as its claim?** The spec only says that a cut must keep both, so a notice may be read anywhere in the version.
- **Does a version keep a claim that its crop removes entirely?** We say no. But any part of the claim inside the crop keeps it, even for one frame, however faint, and even if it's covered.
- **Does a splice break continuous reading?** We go by what the viewer sees. It doesn't if the notice stays in place, and a jump at a splice is movement.
- **Do two notices that are on screen together share the viewer's time?** We time each one alone. For a channel that adds them up, put both texts in one layer.
- **May a translucent layer lie over a notice?** We say no, since several faint layers can hide text together.
- **Should a box that's too small for its whole text be refused?** We know no font, so we only check that it's as tall as one line. Four words in a box one pixel wide pass.
- **Is a notice still on the frame when it appears, if it's in mid-slide?** We say yes, so one that never stops is readable for one frame, and passes if that's all it needs. We could judge that frame by the next.
- **Should the speed limit allow for rounding?** We allow nothing. A notice that glides at just the limit of 3⅓ pixels a frame fails on each third frame, where it moves 3.334. An allowance would also pass one that's slightly too fast.

## Rules that must always hold
1. A frame counts as readable only if my notice is large enough, still enough, opaque enough, inside the picture and uncovered, all at once.
2. Reading time is rounded up to whole frames, so a viewer never gets less time than the channel asks.
3. Reading time is continuous. Two short glimpses never add up to a pass.
4. No version passes if it keeps a claim and loses that claim's notice.
5. A failing version tells me exactly which frames fail, which layer is in the way, and how many more frames I need.
6. None of my crops, cuts or links goes unchecked, even if I misspell something.
7. A notice in Han, Hiragana, Katakana, Thai, Lao, Khmer, Myanmar or Tibetan is never timed by its words alone.
8. A campaign whose linked claim is nowhere in the master never gets a report.

## Other rules
- A notice hasn't moved if none of it was in the picture on the cut's previous frame. The frame on which it's seen to slide into place counts as movement.
- A layer is only named as in the way if it covers some of the notice inside the crop.
- A layer with no opacity, width or height isn't shown, so it covers nothing and keeps no claim.
- A notice that's cut off by the crop isn't also reported as being in the margin.
- Control characters, the braille blank and those that Unicode calls ignorable, such as a zero-width space or a soft hyphen, aren't visible, so they aren't counted. A notice that has nothing else is blank. Of these, only control characters separate words.
- A notice takes at least one frame to read.
- A notice that several claims share is timed and reported once.
- A notice that's readable throughout a cut that's too short gets its extra frames, and no failing range.
- A field that's given twice is refused.
- A cut may reorder or repeat the master's frames.
- A layer's frames and keyframes may run past the end of the master.
- Versions are listed by channel, then crop, then cut, in the order of the campaign's own lists. Notices are listed from back to front, and failing ranges by their first frame.
- A campaign with no links passes, and each version says that no notice is required.
- Control characters in a name are replaced in the plain report.
