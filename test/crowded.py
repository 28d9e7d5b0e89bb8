#!/usr/bin/env python3
# The proofs stop at the library's report. This checks all of both printed forms, on a campaign in
# which every list is long: versions, notices, claims, failing ranges and their master frames.
import json

from support import failing_report

CHANNELS = [f"channel {n}" for n in range(30)]
NOTICES = [f"notice {n}" for n in range(20)]
CLAIMS = [f"claim {n}" for n in range(20)]
PLAYED = range(78, -1, -2)  # The cut has 40 segments of one frame, and plays them backward.

# The notices lie side by side, and are always faint. A banner covers them on every other frame of
# the cut. Their 50 words take 10 seconds, which is 600 frames.
strip = {"x": 0, "y": 0, "width": 200, "height": 10}
blinking = [{"frame": frame, "value": at % 2 * 100} for at, frame in enumerate(PLAYED)][::-1]
layers = [{"name": name, **strip} for name in CLAIMS]
layers += [{"name": name, **strip, "x": 10 * n, "width": 10, "opacity": 50,
            "text": {"content": "word " * 50, "height": 5}} for n, name in enumerate(NOTICES)]
layers += [{"name": "banner", **strip, "keyframes": {"opacity": blinking}}]
campaign = {
    "master": {"width": 200, "height": 10, "frame_rate": 60, "frames": 80, "layers": layers},
    "links": [{"claim": claim, "notice": notice} for claim in CLAIMS for notice in NOTICES],
    "crops": [{"name": "strip", **strip}],
    "cuts": [{"name": "montage", "segments": [{"first": f, "last": f} for f in PLAYED]}],
    "channels": [{"name": name, "limits": {"min_text_height": 3},
                  "reading_time": {"words_per_minute": 300}} for name in CHANNELS],
}


def check_plain():
    failures = [f"    frames 0-39 (master {', '.join(map(str, PLAYED))}): too faint"]
    failures += [f"    frame {at} (master {PLAYED[at]}): covered by banner"
                 for at in range(1, 40, 2)]
    lines = []
    for channel in CHANNELS:
        lines.append(f"FAIL {channel} / strip / montage")
        for notice in NOTICES:
            lines.append(f"  {notice} (for {', '.join(CLAIMS)}): "
                         "takes 600 frames, never readable, needs 600 more")
            lines += failures
    report = failing_report("plain", campaign)
    assert report.splitlines() == lines + ["0 of 30 versions passed"]


def check_json():
    def only(frame):
        return {"first": frame, "last": frame}

    failures = [{"fault": {"kind": "faint"}, "frames": {"first": 0, "last": 39},
                 "master_frames": [only(frame) for frame in PLAYED]}]
    failures += [{"fault": {"kind": "covered", "layer": "banner"}, "frames": only(at),
                  "master_frames": [only(PLAYED[at])]} for at in range(1, 40, 2)]
    notices = [{"notice": notice, "claims": CLAIMS, "required_frames": 600,
                "longest_readable": None, "extra_frames": 600, "failures": failures}
               for notice in NOTICES]
    versions = [{"channel": channel, "crop": "strip", "cut": "montage", "layouts": [],
                 "during_claim": False, "passes": False, "notices": notices}
                for channel in CHANNELS]
    report = failing_report("JSON", campaign, "--json")
    assert json.loads(report) == {"passes": False, "versions": versions}


check_plain()
check_json()
