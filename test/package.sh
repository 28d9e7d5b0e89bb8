#!/bin/sh
# Adds the library to a new project, as a user would, and runs the README's program there.
set -eu

library=$(cd "$(dirname "$0")/.." && pwd)
stet new user tool empty
cd user
stet add "$library" ads/smallprint
sed -n '/^```stet$/,/^```$/p' "$library/README.md" | grep -v '^```' > src/main.stet
stet run src/main.stet < "$library/examples/broadband.json" > out

diff - out <<'END'
wide 15s: 0 more frames
wide 6s: 43 more frames
wide teaser: 88 more frames
square 15s: 0 more frames
tall 15s: 75 more frames
END
