# Reviews

The owner has answered questions 1 to 21, in the ticket "Mend four false passes and a count that's written two ways" (a758462). It changes the end card in 1, the wordspace in 6, the advice in 12 and the fractions in 13. All the other answers stand.

## 2027-01-08, after `during_claim` (66c6596)

**No bug was found.**

### What was tried
- 3,000 random campaigns against a new model in exact fractions, with every easing, splices, layouts, shared notices and `during_claim`. A third had numbers at their limits. The model agreed with every JSON report, and on which campaigns to refuse. Nothing panicked.
- Odd JSON: exponents, huge numbers, nulls, repeated and misspelled fields, unsorted keyframes, bad UTF-8, and names that imitate a verdict. A campaign cut short, given twice, reached through a link, or quoted in its own notice. The report piped back in, and a full or closed output.
- Notices in several scripts, with odd spaces, accents and emoji.
- A million frames, segments, keyframes or words, each in under a second. 100 versions of 1,800 frames, with 222 layers and 21 claims, took 3 s.
- The library from another project, with the notice starting on each of 375 frames in turn.

### For the owner to decide
README.md or NOTES.md allows each of these, and the tickets asked for several. Each case changes examples/during_claim.json, and gives tv's answer. There, offer is on frames 100-249, and terms starts at 250 and takes 100 frames.

These pass, though a viewer may not get the notice. The worst is first.

1. **Should a claim that nobody can see count for `during_claim`?** Remove offer's `last`, and put an opaque, full-size end card between offer and terms, with `"first": 250`. The viewer still never sees the two together, but tv now passes with `readable for 125 (250-374)`. It also passes if offer drops to an opacity of 0.001 at frame 150, and terms starts there. "However faint, and even if it's covered" is the strict choice for requiring a notice, but the lax one for timing it.
2. **Should a text have to fit its box?** With `"first": 0` and `"width": 1`, terms passes with ten words in letters 30 high. So does a layout that rewraps it to that width, so narrowing the box can seem to mend a tall crop.
3. **Should notices that share their frames share their time?** With terms at `"first": 150`, and a linked copy of it at `"y": 700`, both pass on the same 100 frames, though each takes all 100.
4. **Should a claim that no version keeps be refused?** With `"x": 70` typed for 700 and `"width": 300`, offer is outside the only crop, and tv passes with `no notice is required`. So it does if a layout hides offer everywhere, or `links` is empty.
5. **Should each showing of a claim need the notice?** With offer on 0-99 and again on 200-374, and terms only on 0-99, tv passes. The second showing has no terms for its seven seconds.
6. **Should more signs separate words?** With `"first": 195`, the Amharic `ለአዲስ፡ደንበኞች፡ብቻ፡ውሎች፡እና፡ሁኔታዎች፡ተፈጻሚ፡ይሆናሉ።` is one word, and passes in 55 frames. With spaces for its word separators (U+1361), it takes 90 and fails. English that's parted by braille blanks or Hangul fillers is one word too, and so is unspaced Javanese or Yi.
7. **Is a notice still on the frame when it appears in mid-slide?** With `"first": 150`, and a slide of 40 pixels a frame that ends there, terms passes with exactly 100 frames, counting that one.

These fail, though a viewer could read the notice. In each, terms has `"first": 0`.

8. **Should a blink of the claim restart the reading?** If offer's opacity is 0 on frame 175 alone, tv fails with `readable for 75 (100-174), needs 25 more`, and no range says why. This is the open question in NOTES.md.
9. **Should a very faint layer cover a notice?** Film grain over the whole picture, at an opacity of 1, makes terms `never readable`.
10. **Should the speed limit allow for rounding?** At 30 frames a second, in a crop 1,000 high with `"max_speed": 1`, a glide of 100 pixels in 300 frames is exactly on the limit. Every third frame is `moving too fast`.
11. **Should a jump count as the claim appears?** If terms jumps into place on frame 100 and ends at 199, it's one frame short, since the move is measured from a skipped frame.

### Also noticed
- From 1,000 frames up, one line writes numbers in two ways: `takes 1,000 frames, never readable, needs 1000 more` (with `"min_seconds": 40`).
- With `during_claim`, time can grow with the square of one notice's claims. 1,000 claims on 750 frames took 7 s, and 0.01 s without the field. 50 on 1,500 frames took 0.04 s.
- The whole report is held in memory. One with a million failing ranges took about 300 MB.

## 2027-01-08, a second look (71d714b)

**No bug was found.**

### What was tried
- Every field of a campaign that has them all, including a layout's, was in turn left out, repeated, or given a wrong type or a number near a limit. In 4,111 runs, nothing out of range was accepted, and nothing panicked.
- 1,500 random campaigns, of which 22 were refused. In the rest, the plain report, the JSON and the exit code agreed. No report changed when the scene was moved 999,000 pixels, the cuts were split into single frames, the links were repeated, or a background and an invisible front layer were added.
- The command line, odd file names, a folder, a named pipe, input that stalls for a minute, a byte-order mark, UTF-16, and quotes, escapes and direction marks in names.
- Notices that are each other's claims, a freeze frame, and layouts on top of fades and zooms. Stacked and decomposed letters, and a million accents, flag letters or joiners in one word.
- The library, with generated campaigns built in code, and with campaigns and reports saved as JSON and read back. An edit that breaks a type's rule stops at the caller's own line.
- 100,000 layers took 2 s. 100 versions of a 37 MB master, with a keyframe on every frame, took 4 s.

### For the owner to decide
README.md or NOTES.md allows each of these. As above, each case changes examples/during_claim.json, and gives tv's answer. Here terms has `"first": 0` unless the case gives another.

These pass, though a viewer may not get the notice. The worst is first.

12. **Should letters grow whenever keyframes enlarge their box?** With letters 26.5 high and `"y": 700`, terms is `too small`. Tilt it by 10 degrees over frames 0-10, giving its bounding box as README.md advises: keyframes take it from 560 by 150 to 577.5 by 245. It now passes, though the letters are no larger. Letters 15 high pass too, if a layout moves terms to 440, 700 and makes it 1008 by 270 with keyframes. The same size in plain values is refused, because it could be a rewrap.
13. **Should a percentage below 1 be questioned?** Write 2.5% and 80% as fractions, `"min_text_height": 0.025, "min_opacity": 0.8`. Terms then passes with letters 1 pixel high, at an opacity of 1. The report doesn't show the limits that it used.
14. **Should text behind a notice count against it?** Put a layer with terms' box and "Half price" in letters 90 high just behind terms. It passes, though one text is printed over the other. README.md leaves out color and contrast, but this overlap can be seen from the campaign.
15. **Should the report name text that no link mentions?** A second notice that lasts two frames, and whose link was forgotten, goes unmentioned, and tv passes. Likewise, put an unlinked copy of offer on frames 250-374, and cut out frames 100-249. tv passes with `no notice is required`.
16. **Should any layer that's never shown be refused?** Add a front layer, `{"name": "router", "x": 1100, "y": 850, "width": 300, "height": 200, "first": 180}`, and terms fails as `covered by router`. With 1800 typed for 180, it passes. The same slip in a claim is refused. A ticket asked for both rules.
17. **Should a spoken claim have frames?** A link with no `claim` is README.md's way to give one, so `during_claim` can't apply to it. With that link and `"first": 250`, terms passes however long before it the offer was spoken.
18. **What is one character, in a script that stacks its letters?** A whole cluster counts as one, which neither README.md nor NOTES.md says. At `"characters_per_minute": 300`, the Khmer `សម្រាប់តែអតិថិជនថ្មីប៉ុណ្ណោះ` is 12 characters, takes 110 frames, and passes. If the channel means its 28 letters and signs, it takes 190 and should fail.
19. **Should markup in a notice be refused?** With `<br>`, or a backslash and an n, in place of the space after each of its first two sentences, terms is eight words. With `"first": 160`, it passes in 90 frames.

These fail, though a viewer could read the notice.

20. **Is punctuation by itself a word?** With ` • ` between its sentences and `"first": 150`, terms takes 110 frames, and needs 10 more. French `10 000 € !` is four words, even with no-break spaces.
21. **Should either of two copies of a notice do?** Put terms on frames 0-99, and a linked copy of it on 100-374. The copy is readable throughout offer, but tv fails, since both are required.

### Also noticed
- The owner has already answered questions 2, 3, 7, 9 and 10 above, and the first case of 4. The ticket "Mend three passes that a designer can't trust" (36d5e10) keeps today's answers.
- Numbers as a script may export them are refused, with a clear message: `150.0` for a frame, `680.3000000000001` for a position, or `29.97002997002997` for the frame rate. A position in quotes, such as `"1"`, is accepted, but a frame in quotes isn't.
- With a layout for each version, time grows faster than their number: 5,000 took 0.5 s, and 20,000 took 12 s.
