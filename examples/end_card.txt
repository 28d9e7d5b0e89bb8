FAIL tv / square / full
  terms (during offer): takes 100 frames, never readable, needs 100 more
    frames 100-249: not shown
    frames 250-374: claim covered by card
PASS web / square / full
  terms (for offer): takes 100 frames, readable for 125 (250-374)
1 of 2 versions passed
