# Reviews

## 2027-01-08, after `during_claim` (66c6596)

**No bug was found.**

### What was tried
- 3,000 random campaigns against a new model in exact fractions, with every easing, splices, layouts, shared notices and `during_claim`. A third had numbers at their limits. The model agreed with every JSON report, and on which campaigns to refuse. Nothing panicked.
- Odd JSON: exponents, huge numbers, nulls, repeated and misspelled fields, unsorted keyframes, bad UTF-8, and names that imitate a verdict. A campaign cut short, given twice, reached through a link, or quoted in its own notice. The report piped back in, and a full or closed output.
- Notices in several scripts, with odd spaces, accents and emoji.
- A million frames, segments, keyframes or words, each in under a second. 100 versions of 1,800 frames, with 222 layers and 21 claims, took 3 s.
- The library from another project, with the notice starting on each of 375 frames in turn.

### For the owner to decide
README.md or NOTES.md allows each of these, and the tickets asked for several. Each case changes examples/during_claim.json, and gives tv's answer. There, offer is on frames 100-249, and terms starts at 250 and takes 100 frames.

These pass, though a viewer may not get the notice. The worst is first.

1. **Should a claim that nobody can see count for `during_claim`?** Remove offer's `last`, and put an opaque, full-size end card between offer and terms, with `"first": 250`. The viewer still never sees the two together, but tv now passes with `readable for 125 (250-374)`. It also passes if offer drops to an opacity of 0.001 at frame 150, and terms starts there. "However faint, and even if it's covered" is the strict choice for requiring a notice, but the lax one for timing it.
2. **Should a text have to fit its box?** With `"first": 0` and `"width": 1`, terms passes with ten words in letters 30 high. So does a layout that rewraps it to that width, so narrowing the box can seem to mend a tall crop.
3. **Should notices that share their frames share their time?** With terms at `"first": 150`, and a linked copy of it at `"y": 700`, both pass on the same 100 frames, though each takes all 100.
4. **Should a claim that no version keeps be refused?** With `"x": 70` typed for 700 and `"width": 300`, offer is outside the only crop, and tv passes with `no notice is required`. So it does if a layout hides offer everywhere, or `links` is empty.
5. **Should each showing of a claim need the notice?** With offer on 0-99 and again on 200-374, and terms only on 0-99, tv passes. The second showing has no terms for its seven seconds.
6. **Should more signs separate words?** With `"first": 195`, the Amharic `ለአዲስ፡ደንበኞች፡ብቻ፡ውሎች፡እና፡ሁኔታዎች፡ተፈጻሚ፡ይሆናሉ።` is one word, and passes in 55 frames. With spaces for its word separators (U+1361), it takes 90 and fails. English that's parted by braille blanks or Hangul fillers is one word too, and so is unspaced Javanese or Yi.
7. **Is a notice still on the frame when it appears in mid-slide?** With `"first": 150`, and a slide of 40 pixels a frame that ends there, terms passes with exactly 100 frames, counting that one.

These fail, though a viewer could read the notice. In each, terms has `"first": 0`.

8. **Should a blink of the claim restart the reading?** If offer's opacity is 0 on frame 175 alone, tv fails with `readable for 75 (100-174), needs 25 more`, and no range says why. This is the open question in NOTES.md.
9. **Should a very faint layer cover a notice?** Film grain over the whole picture, at an opacity of 1, makes terms `never readable`.
10. **Should the speed limit allow for rounding?** At 30 frames a second, in a crop 1,000 high with `"max_speed": 1`, a glide of 100 pixels in 300 frames is exactly on the limit. Every third frame is `moving too fast`.
11. **Should a jump count as the claim appears?** If terms jumps into place on frame 100 and ends at 199, it's one frame short, since the move is measured from a skipped frame.

### Also noticed
- From 1,000 frames up, one line writes numbers in two ways: `takes 1,000 frames, never readable, needs 1000 more` (with `"min_seconds": 40`).
- With `during_claim`, time can grow with the square of one notice's claims. 1,000 claims on 750 frames took 7 s, and 0.01 s without the field. 50 on 1,500 frames took 0.04 s.
- The whole report is held in memory. One with a million failing ranges took about 300 MB.
