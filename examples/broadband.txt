PASS tv / wide / 15s
  terms (for offer): takes 88 frames, readable for 99 (111-209)
FAIL tv / wide / 6s
  terms (for offer): takes 88 frames, readable for 45 (50-94), needs 43 more
    frames 0-49 (master 25-74): not shown
    frames 95-149 (master 210-264): covered by router
FAIL tv / wide / teaser
  terms (for offer): takes 88 frames, never readable, needs 88 more
    frames 0-74 (master 25-99): not shown
PASS tv / wide / end card
  no notice is required
PASS social / square / 15s
  terms (for offer): takes 75 frames, readable for 102 (108-209)
FAIL social / tall / 15s
  terms (for offer): takes 75 frames, never readable, needs 75 more
    frames 0-100: not shown
    frames 101-107: too faint
    frames 101-274: cut off by the crop
    frames 210-274: covered by router
    frames 275-374: not shown
3 of 6 versions passed
