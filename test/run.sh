#!/bin/sh
# Tests the output and exit codes of the built program, $PROGRAM. It runs in an empty folder.
set -eu

# Runs a command, saves what it prints in the files out and err, and checks its exit code.
expect_exit() {
  expected_code=$1
  shift
  code=0
  "$@" > out 2> err || code=$?
  if [ "$code" != "$expected_code" ]; then
    echo "$*: expected exit code $expected_code, but got $code: $(cat err)"
    exit 1
  fi
}

expect_text() {
  grep -qF -- "$2" "$1" || { echo "expected '$2' in $1, but got: $(cat "$1")"; exit 1; }
}

cat > ad.json <<'END'
{
  "master": {"width": 100, "height": 100, "frame_rate": 25, "frames": 10, "layers": [
    {"name": "terms", "x": 0, "y": 0, "width": 90, "height": 9,
     "text": {"content": "Terms apply", "height": 5}}
  ]},
  "links": [{"notice": "terms"}],
  "crops": [{"name": "square", "x": 0, "y": 0, "width": 100, "height": 100}],
  "cuts": [{"name": "full", "segments": [{"first": 0, "last": 9}]}],
  "channels": [
    {"name": "web", "limits": {"min_text_height": 5}, "reading_time": {"words_per_minute": 300}}
  ]
}
END
expect_exit 0 "$PROGRAM" ad.json
expect_text out 'PASS web / square / full'

sed 's/"last": 9/"last": 8/' ad.json > short.json
expect_exit 1 "$PROGRAM" < short.json
expect_text out 'takes 10 frames, readable for 9 (0-8), needs 1 more'
expect_exit 1 "$PROGRAM" --json short.json
expect_text out '"extra_frames": 1'

expect_exit 2 "$PROGRAM" missing
expect_text err 'no such file or folder'

# A report that's lost mustn't look like a pass.
if [ -w /dev/full ]; then
  expect_exit 3 sh -c '"$PROGRAM" ad.json > /dev/full'
  expect_text err 'the report is incomplete'
fi

expect_exit 0 "$PROGRAM" --help
expect_text out usage
