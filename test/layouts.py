#!/usr/bin/env python3
# Runs the built program on layouts for the longest master, and on many layouts of many layers.
import json
import os
import subprocess
import time

BOX = {"x": 500, "y": 900, "width": 600, "height": 60}


def campaign(frames, props, cuts, layouts):
    """The props are all claims, and they all cover the terms unless a layout moves them."""
    names = [f"prop {n}" for n in range(props)]
    layers = [{"name": "terms", **BOX, "text": {"content": "Terms apply", "height": 40}}]
    return {
        "master": {"width": 1920, "height": 1080, "frame_rate": 50, "frames": frames,
                   "layers": layers + [{"name": name, **BOX} for name in names]},
        "links": [{"claim": name, "notice": "terms"} for name in names],
        "crops": [{"name": "wide", "x": 0, "y": 0, "width": 1920, "height": 1080}],
        "cuts": [{"name": f"cut {n}", "segments": [{"first": 0, "last": frames - 1}]}
                 for n in range(cuts)],
        "channels": [{"name": "tv", "limits": {"min_text_height": 3},
                      "reading_time": {"words_per_minute": 300, "min_seconds": frames // 50}}],
        "layouts": layouts,
    }


def run(label, source):
    text = json.dumps(source)
    started = time.monotonic()
    ended = subprocess.run([os.environ["PROGRAM"], "--json"], input=text, text=True,
                           capture_output=True)
    print(f"{label}: {time.monotonic() - started:.1f} s")
    return ended


def check_many(props, cuts):
    """One layout moves every prop away, and each cut's own puts one back on the last frame."""
    layouts = [{"name": "clear", "layers": [{"name": f"prop {n}", "y": 0} for n in range(props)]}]
    layouts += [{"name": f"back {n}", "cuts": [f"cut {n}"],
                 "layers": [{"name": f"prop {n}", "y": 900, "first": 49}]} for n in range(cuts)]
    ended = run(f"{cuts} versions of {props} changed layers", campaign(50, props, cuts, layouts))
    assert ended.returncode == 1, ended.stderr

    versions = json.loads(ended.stdout)["versions"]
    assert len(versions) == cuts
    last = {"first": 49, "last": 49}
    for n, version in enumerate(versions):
        assert version["layouts"] == ["clear", f"back {n}"], version["layouts"]
        [notice] = version["notices"]
        assert notice["failures"] == [{"fault": {"kind": "covered", "layer": f"prop {n}"},
                                       "frames": last, "master_frames": [last]}], notice


def run_late_claim(final_x):
    """A layout slides the claim in from the right. It's nearest on the master's last frame."""
    slide = [{"frame": 0, "value": 9000}, {"frame": 999_999, "value": final_x}]
    late = {"name": "late", "cuts": ["cut 1"],
            "layers": [{"name": "prop 0", "keyframes": {"x": slide}}]}
    clear = {"name": "clear", "layers": [{"name": "prop 0", "y": 0}]}
    ended = run("1000000 frames", campaign(1_000_000, props=1, cuts=2, layouts=[clear, late]))
    return ended.returncode, ended.stderr


check_many(props=1000, cuts=200)
assert run_late_claim(1919.999) == (0, "")
assert run_late_claim(1920) == (
    2, 'smallprint: in tv / wide / cut 1, the claim "prop 0" is never in the master\'s picture\n')
