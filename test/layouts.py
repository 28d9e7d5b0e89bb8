#!/usr/bin/env python3
# Runs the built program on layouts for the longest master, and on many layouts of many layers.
from support import LONGEST_MASTER, TERMS_BOX, campaign, check_late_claim, failing_versions


def stacked_props(frames, props, cuts, layouts):
    """The props are all claims that lie on the terms, until a first layout moves them away."""
    names = [f"prop {n}" for n in range(props)]
    clear = {"name": "clear", "layers": [{"name": name, "y": 0} for name in names]}
    return campaign(
        frames, [{"name": name, **TERMS_BOX} for name in names], claims=names,
        crops=[{"name": "wide", "x": 0, "y": 0, "width": 1920, "height": 1080}],
        cuts=[{"name": f"cut {n}", "segments": [{"first": 0, "last": frames - 1}]}
              for n in range(cuts)],
        layouts=[clear, *layouts])


def check_many(props, cuts):
    """Each cut's own layout puts one prop back on the last frame."""
    layouts = [{"name": f"back {n}", "cuts": [f"cut {n}"],
                "layers": [{"name": f"prop {n}", "y": 900, "first": 49}]} for n in range(cuts)]
    versions = failing_versions(f"{cuts} versions of {props} changed layers",
                                stacked_props(50, props, cuts, layouts))
    assert len(versions) == cuts
    last = {"first": 49, "last": 49}
    for n, version in enumerate(versions):
        assert version["layouts"] == ["clear", f"back {n}"], version["layouts"]
        [notice] = version["notices"]
        assert notice["failures"] == [{"fault": {"kind": "covered", "layer": f"prop {n}"},
                                       "frames": last, "master_frames": [last]}], notice


def layout_that_moves_claim(keyframes):
    late = {"name": "late", "cuts": ["cut 1"],
            "layers": [{"name": "prop 0", "keyframes": keyframes}]}
    return stacked_props(LONGEST_MASTER, props=1, cuts=2, layouts=[late])


check_many(props=1000, cuts=200)
check_late_claim(layout_that_moves_claim, "--json", version="tv / wide / cut 1")
