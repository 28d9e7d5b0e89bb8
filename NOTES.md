# Notes

## Open questions about the spec
- **Must a notice be on screen at the same time as its claim?** The spec only says that a cut must keep both, so a notice may be read anywhere in the version.
- **Does a version keep a claim that its crop removes entirely?** We say no. But any part of the claim inside the crop keeps it, even for one frame, however faint, and even if it's covered.
- **Does a splice break continuous reading?** We go by what the viewer sees. It doesn't if the notice stays in place, and a jump at a splice is movement.
- **Do two notices that are on screen together share the viewer's time?** We time each one alone. For a channel that adds them up, put both texts in one layer.
- **May a translucent layer lie over a notice?** We say no, since several faint layers can hide text together.

## Rules that must always hold
1. A frame counts as readable only if my notice is large enough, still enough, opaque enough, inside the picture and uncovered, all at once.
2. Reading time is rounded up to whole frames, so a viewer never gets less time than the channel asks.
3. Reading time is continuous. Two short glimpses never add up to a pass.
4. No version passes if it keeps a claim and loses that claim's notice.
5. A failing version tells me exactly which frames fail, which layer is in the way, and how many more frames I need.
6. None of my crops, cuts or links goes unchecked, even if I misspell something.

## Other rules
