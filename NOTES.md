# Notes

## Open questions about the spec
None.

## Rules that must always hold
1. A frame counts as readable only if my notice is large enough, still enough, opaque enough, inside the picture and uncovered, all at once.
2. Reading time is rounded up to whole frames, so a viewer never gets less time than the channel asks.
3. Reading time is continuous. Two short glimpses never add up to a pass.
4. No version passes if it keeps a claim and loses that claim's notice, even if the claim is covered.
5. A failing version tells me exactly which frames fail, which layer is in the way, and how many more frames I need.
6. None of my crops, cuts or links goes unchecked, even if I misspell something.
7. A notice in Han, Hiragana, Katakana, Thai, Lao, Khmer, Myanmar or Tibetan is never timed by its words alone.
8. I never get a report if a linked claim is nowhere in the master's picture, either as I wrote it or as a version's layouts leave it without marking it hidden.
9. Each version gets the verdict, frames and obstructing layers that it would get from a master written that way by hand. Neither a layout that it doesn't use nor another channel's `during_claim` ever changes them.
10. On a channel with `during_claim`, a frame never counts toward reading a claim's notice if the claim isn't in the picture, or if one opaque layer covers all of it.

## Other rules

### Reading a notice
- Each notice is timed alone, even if another is on screen with it, and takes at least one frame to read.
- Every notice that's linked to a kept claim is required, even if two of them say the same thing.
- A claim that's shown several times needs one long enough stretch, and not one for each showing.
- Movement is measured from the cut's previous frame, even across a splice, and even if `during_claim` skips that frame. So a splice doesn't break reading if the notice stays in place, but a jump at a splice or as the claim appears is movement. So is the last step of a slide that the viewer sees.
- A translucent layer covers a notice, however faint it is. A layer with no opacity, width or height isn't shown, so it covers nothing and keeps no claim. A layer behind a notice never counts against it, even if it has text.

### A notice's text
- A notice's content is plain text, with no markup. Punctuation that stands alone is a word.
- A letter with its accents, or a stacked cluster, is one character.
- Control characters, the braille blank and those that Unicode calls ignorable, such as a zero-width space or a soft hyphen, are the invisible ones. A notice that has nothing else is blank.
- A character's script is the one that Unicode gives it. So signs that several scripts share, such as 。, ー and ฿, don't call for `characters_per_minute`.

### The report
- Versions are listed by channel, then crop, then cut, in the order of the campaign's own lists. Failing ranges are listed by their first frame, and in a tie by which fault first occurs in the entry.
- A layer is only named as in the way if it covers some of the notice inside the crop.
- A notice that's cut off by the crop isn't also reported as being in the margin.
- A notice that's readable throughout a cut that's too short gets its extra frames, and no failing range.
- Control characters in a name are replaced in the plain report.

### What's accepted
- A cut may reorder or repeat the master's frames, and a layer's frames and keyframes may run past the end of the master.
- A layer that no link names may have any text, or never be shown. The report only mentions it if it's in the way.
- A campaign may have no links, or hide a claim in every version. A version that then requires no notice passes, and says so.

### Layouts
- A layout may have no changes, and a change, its `text` or its `keyframes` may give nothing. The version still lists that layout.
- A `null` in a change is refused, since it could mean either "keep" or "drop".
- Only a change can say `hidden`, and a layer of the master can't. A hidden layer still takes changes, which show once it's no longer hidden.
- A change that gives a notice a plain `width` or `height` must itself give the letters' `height`, even if the size is the same as before or another layout gives it.
- A layer may end before it begins, or a notice be blank, partway through a version's layouts. Only what they leave at the end is checked.
