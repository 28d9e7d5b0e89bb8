#!/usr/bin/env python3
# Runs the built program on the longest master that it allows, and on a campaign of many versions.
from support import (LONGEST_MASTER, TERMS_BOX, campaign, check_late_claim, failing_report,
                     failing_versions, layer_in)


def drifting_props(frames, props, crops=1, cuts=1, channels=1):
    """Props drift over the top of the picture, and a logo covers the terms on the middle frame."""
    drift = [{"frame": at * (frames - 1) // 20, "value": at % 2 * 1800, "easing": "ease_in_out"}
             for at in range(21)]
    layers = [{"name": "logo", **TERMS_BOX, "first": frames // 2, "last": frames // 2}]
    layers += [{"name": f"prop {n}", **TERMS_BOX, "y": 0, "keyframes": {"x": drift}}
               for n in range(props)]
    return campaign(
        frames, layers, claims=["prop 0"],
        channels=[f"channel {n}" for n in range(channels)],
        crops=[{"name": f"crop {n}", "x": n, "y": 0, "width": 1440, "height": 1080}
               for n in range(crops)],
        cuts=[{"name": f"cut {n}", "segments": [{"first": 0, "last": frames - 1 - n}]}
              for n in range(cuts)])


def check_covered_notice(frames, props, crops=1, cuts=1, channels=1):
    count = crops * cuts * channels
    versions = failing_versions(f"{count} versions, {frames} frames, {props} props",
                                drifting_props(frames, props, crops, cuts, channels))
    assert len(versions) == count
    middle = {"first": frames // 2, "last": frames // 2}
    for version in versions:
        [notice] = version["notices"]
        assert notice["extra_frames"] == frames // 2, notice
        assert notice["failures"] == [{"fault": {"kind": "covered", "layer": "logo"},
                                       "frames": middle, "master_frames": [middle]}], notice


def check_during_claims(frames, props):
    """Every prop is a claim on the terms, and each has an equal turn in the picture."""
    source = drifting_props(frames, props)
    source["channels"][0]["reading_time"]["during_claim"] = True
    source["links"] = [{"claim": f"prop {n}", "notice": "terms"} for n in range(props)]
    turn = frames // props
    for n in range(props):
        layer_in(source, f"prop {n}").update(first=n * turn, last=(n + 1) * turn - 1, keyframes={})

    [version] = failing_versions(f"{props} claims in turn", source)
    assert len(version["notices"]) == props
    for n, entry in enumerate(version["notices"]):
        covered = int(n * turn == frames // 2)
        assert entry["claims"] == [f"prop {n}"], entry
        assert entry["longest_readable"] == {"first": n * turn + covered,
                                             "last": (n + 1) * turn - 1}, entry
        assert len(entry["failures"]) == covered, entry


def check_covered_claim(frames, props):
    """The props drift together, so each of the others covers the first on every frame."""
    source = drifting_props(frames, props)
    source["channels"][0]["reading_time"]["during_claim"] = True
    source["crops"][0]["width"] = 1920
    report = failing_report(f"a claim under {props - 1} props", source)
    assert report.splitlines()[2:-1] == [
        *(f"    frames 0-{frames - 1}: claim covered by prop {n}" for n in range(1, props)),
        f"    frame {frames // 2}: covered by logo"], report


def master_that_moves_claim(keyframes):
    source = drifting_props(LONGEST_MASTER, props=1)
    layer_in(source, "prop 0")["keyframes"] = keyframes
    return source


check_covered_notice(LONGEST_MASTER, props=20)
check_covered_notice(frames=3000, props=200, crops=5, cuts=5, channels=4)
check_covered_claim(LONGEST_MASTER, props=10)
check_during_claims(LONGEST_MASTER, props=100)
check_late_claim(master_that_moves_claim)
