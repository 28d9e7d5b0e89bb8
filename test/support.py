# What the scripts here share. This isn't a script itself.
import json
import os
import subprocess
import time

LONGEST_MASTER = 1_000_000
TERMS_BOX = {"x": 500, "y": 900, "width": 600, "height": 60}


def run(label, source, *flags):
    """Runs the built program on a campaign, and prints how long it took."""
    text = json.dumps(source)
    started = time.monotonic()
    ended = subprocess.run([os.environ["PROGRAM"], *flags], input=text, text=True,
                           capture_output=True)
    print(f"{label}: {time.monotonic() - started:.1f} s")
    return ended


def failing_report(label, source, *flags):
    ended = run(label, source, *flags)
    assert ended.returncode == 1, ended.stderr
    return ended.stdout


def failing_versions(label, source):
    return json.loads(failing_report(label, source, "--json"))["versions"]


def campaign(frames, in_front, claims, channels=("tv",), **parts):
    """The terms are at the back, and take the whole master to read. `parts` are the other lists."""
    terms = {"name": "terms", **TERMS_BOX, "text": {"content": "Terms apply", "height": 40}}
    return {
        "master": {"width": 1920, "height": 1080, "frame_rate": 50, "frames": frames,
                   "layers": [terms, *in_front]},
        "links": [{"claim": name, "notice": "terms"} for name in claims],
        "channels": [{"name": name, "limits": {"min_text_height": 3},
                      "reading_time": {"words_per_minute": 300, "min_seconds": frames // 50}}
                     for name in channels],
        **parts,
    }


def layer_in(source, name):
    [layer] = [layer for layer in source["master"]["layers"] if layer["name"] == name]
    return layer


def check_late_claim(campaign_with, *flags, version=None):
    """The claim, prop 0, slides in from the right, and is nearest on the master's last frame.

    `campaign_with` makes the campaign from the claim's keyframes. A refusal names any `version`.
    """
    def ending_at(x):
        slide = [{"frame": 0, "value": 9000}, {"frame": LONGEST_MASTER - 1, "value": x}]
        ended = run(f"a claim that slides to {x}", campaign_with({"x": slide}), *flags)
        return ended.returncode, ended.stderr

    place = f"in {version}, " if version else ""
    assert ending_at(1919.999) == (0, "")
    assert ending_at(1920) == (
        2, f'smallprint: {place}the claim "prop 0" is never in the master\'s picture\n')
