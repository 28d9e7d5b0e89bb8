#!/usr/bin/env python3
# Runs the built program on the longest master that it allows, and on a campaign of many versions.
import json
import os
import subprocess
import time


def campaign(frames, props, crops, cuts, channels):
    """Props drift over the top of the picture, and a logo covers the terms on the middle frame."""
    box = {"x": 500, "y": 900, "width": 600, "height": 60}
    drift = [{"frame": at * (frames - 1) // 20, "value": at % 2 * 1800, "easing": "ease_in_out"}
             for at in range(21)]
    layers = [{"name": "terms", **box, "text": {"content": "Terms apply", "height": 40}},
              {"name": "logo", **box, "first": frames // 2, "last": frames // 2}]
    layers += [{"name": f"prop {n}", **box, "y": 0, "keyframes": {"x": drift}} for n in range(props)]
    return {
        "master": {"width": 1920, "height": 1080, "frame_rate": 50, "frames": frames,
                   "layers": layers},
        "links": [{"claim": "prop 0", "notice": "terms"}],
        "crops": [{"name": f"crop {n}", "x": n, "y": 0, "width": 1440, "height": 1080}
                  for n in range(crops)],
        "cuts": [{"name": f"cut {n}", "segments": [{"first": 0, "last": frames - 1 - n}]}
                 for n in range(cuts)],
        "channels": [{"name": f"channel {n}", "limits": {"min_text_height": 3},
                      "reading_time": {"words_per_minute": 300, "min_seconds": frames // 50}}
                     for n in range(channels)],
    }


def check(frames, props, crops=1, cuts=1, channels=1):
    source = json.dumps(campaign(frames, props, crops, cuts, channels))
    started = time.monotonic()
    run = subprocess.run([os.environ["PROGRAM"], "--json"], input=source, text=True,
                         capture_output=True)
    seconds = time.monotonic() - started
    assert run.returncode == 1, run.stderr

    versions = json.loads(run.stdout)["versions"]
    assert len(versions) == crops * cuts * channels
    middle = {"first": frames // 2, "last": frames // 2}
    for version in versions:
        [notice] = version["notices"]
        assert notice["extra_frames"] == frames // 2, notice
        assert notice["failures"] == [{"fault": {"kind": "covered", "layer": "logo"},
                                       "frames": middle, "master_frames": [middle]}], notice
    print(f"{len(versions)} versions, {frames} frames, {props} props: {seconds:.1f} s")


def run_late_claim(final_x):
    """The claim slides in from the right, and is nearest on the longest master's last frame."""
    late = campaign(frames=1_000_000, props=1, crops=1, cuts=1, channels=1)
    late["master"]["layers"][-1]["keyframes"] = {
        "x": [{"frame": 0, "value": 9000}, {"frame": 999_999, "value": final_x}]}
    run = subprocess.run([os.environ["PROGRAM"]], input=json.dumps(late), text=True,
                         capture_output=True)
    return run.returncode, run.stderr


def check_during_claims(frames, props):
    """Every prop is a claim on the terms, and each has an equal turn in the picture."""
    source = campaign(frames, props, crops=1, cuts=1, channels=1)
    source["channels"][0]["reading_time"]["during_claim"] = True
    source["links"] = [{"claim": f"prop {n}", "notice": "terms"} for n in range(props)]
    turn = frames // props
    for n, prop in enumerate(source["master"]["layers"][2:]):
        prop.update(first=n * turn, last=(n + 1) * turn - 1, keyframes={})
    run = subprocess.run([os.environ["PROGRAM"], "--json"], input=json.dumps(source), text=True,
                         capture_output=True)
    assert run.returncode == 1, run.stderr

    [version] = json.loads(run.stdout)["versions"]
    assert len(version["notices"]) == props
    for n, entry in enumerate(version["notices"]):
        covered = int(n * turn == frames // 2)
        assert entry["claims"] == [f"prop {n}"], entry
        assert entry["longest_readable"] == {"first": n * turn + covered,
                                             "last": (n + 1) * turn - 1}, entry
        assert len(entry["failures"]) == covered, entry


def check_covered_claim(frames, props):
    """The props drift together, so each of the others hides the first on every frame."""
    source = campaign(frames, props, crops=1, cuts=1, channels=1)
    source["channels"][0]["reading_time"]["during_claim"] = True
    source["crops"][0]["width"] = 1920
    run = subprocess.run([os.environ["PROGRAM"]], input=json.dumps(source), text=True,
                         capture_output=True)
    assert run.returncode == 1, run.stderr
    assert run.stdout.splitlines()[2:-1] == [
        *(f"    frames 0-{frames - 1}: claim covered by prop {n}" for n in range(1, props)),
        f"    frame {frames // 2}: covered by logo"], run.stdout


check(frames=1_000_000, props=20)
check_covered_claim(frames=1_000_000, props=10)
check_during_claims(frames=1_000_000, props=100)
check(frames=3000, props=200, crops=5, cuts=5, channels=4)
assert run_late_claim(1919.999) == (0, "")
assert run_late_claim(1920) == (
    2, 'smallprint: the claim "prop 0" is never in the master\'s picture\n')
