# Notes

## Open questions about the spec
None.

## Rules that must always hold
1. A frame counts as readable only if my notice is large enough, still enough, opaque enough, inside the picture and uncovered, all at once.
2. Reading time is rounded up to whole frames, so a viewer never gets less time than the channel asks.
3. Reading time is continuous. Two short glimpses never add up to a pass.
4. No version passes if it keeps a claim and loses that claim's notice.
5. A failing version tells me exactly which frames fail, which layer is in the way, and how many more frames I need.
6. None of my crops, cuts or links goes unchecked, even if I misspell something.
7. A notice in Han, Hiragana, Katakana, Thai, Lao, Khmer, Myanmar or Tibetan is never timed by its words alone.
8. A campaign whose linked claim is nowhere in the master never gets a report.
9. Each version gets the verdict, frames and obstructing layers that it would get from a master written that way by hand. A layout never affects a version that doesn't use it.
10. If layouts leave a linked claim nowhere in the master's picture, and I haven't marked it hidden, I never get a report.
11. On a channel with `during_claim`, a frame without the claim never counts toward reading that claim's notice.
12. One channel's `during_claim` never changes another channel's answers.
13. On a channel with `during_claim`, a frame on which one opaque layer hides the whole claim never counts toward reading that claim's notice.
14. Covering a claim never frees a version from its notice.

## Other rules
- Without `during_claim`, a notice may be read anywhere in the version. It needn't be on screen at the same time as its claim.
- With `during_claim`, a gap in the claim ends a readable stretch, even if it's one frame long.
- A claim that's shown several times needs one long enough stretch, and not one for each showing.
- With `during_claim`, movement is still measured from the cut's previous frame, even if that frame is skipped. So a notice that jumps as its claim appears is moving on that frame.
- A claim that the crop removes entirely isn't kept. Any part of it inside the crop keeps it, even for one frame, however faint, and even if it's covered.
- A splice doesn't break reading if the notice stays in place. A jump at a splice is movement.
- Each notice is timed alone, even if another is on screen with it.
- A translucent layer covers a notice, however faint it is.
- A notice's box is only checked to be as tall as one line.
- A notice is still on the frame when it appears, even if it's in mid-slide.
- The speed limit allows nothing for rounding, so a glide at exactly the limit can fail.
- A notice hasn't moved if none of it was in the picture on the cut's previous frame. The frame on which it's seen to slide into place counts as movement.
- A layer is only named as in the way if it covers some of the notice inside the crop.
- A layer with no opacity, width or height isn't shown, so it covers nothing and keeps no claim.
- A notice that's cut off by the crop isn't also reported as being in the margin.
- Control characters, the braille blank and those that Unicode calls ignorable, such as a zero-width space or a soft hyphen, aren't visible, so they aren't counted. A notice that has nothing else is blank. Of these, only control characters separate words.
- A letter with its accents, or a stacked cluster, is one character.
- A notice's content is plain text, with no markup. Punctuation that stands alone is a word.
- A character's script is the one that Unicode gives it. So signs that several scripts share, such as 。, ー and ฿, don't call for `characters_per_minute`.
- A notice takes at least one frame to read.
- A notice that several claims share is timed and reported once, or with `during_claim` once for each kept claim, and once more if a link has no claim. Those entries follow the order of the links, and a repeated link adds none.
- A notice that's readable throughout a cut that's too short, or with `during_claim` throughout a claim that's too short, gets its extra frames, and no failing range.
- A field that's given twice is refused.
- A cut may reorder or repeat the master's frames.
- A layer's frames and keyframes may run past the end of the master.
- Versions are listed by channel, then crop, then cut, in the order of the campaign's own lists. Notices are listed from back to front, and failing ranges by their first frame.
- A campaign with no links passes, and each version says that no notice is required.
- A layout may have no changes, and a change, its `text` or its `keyframes` may give nothing. The version still lists that layout.
- A `null` in a change is refused, since it could mean either "keep" or "drop".
- Only a change can say `hidden`. A layer of the master can't.
- A hidden layer still takes changes, and they show once a later layout says `"hidden": false`.
- A change that gives a notice a plain `width` or `height` must itself give the letters' `height`, even if the size is the same as before or another layout gives it.
- A layer may end before it begins, or a notice be blank, partway through a version's layouts. Only what they leave at the end is checked.
- A claim may be hidden in every version, and then none of them requires its notice.
- Control characters in a name are replaced in the plain report.
