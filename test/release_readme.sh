#!/bin/sh
# Releases and runs README.md's example. support/release.sh says where other programs go.
set -eu
. test/support/release.sh

# Each print in README.md's example is followed by a comment that holds just what it prints.
example=$(sed -n '/^```stet$/,/^```$/p' README.md | grep -v '^```')
promised=$(printf '%s\n' "$example" | sed -n 's|.*Console\.print(.*)  // ||p')
release_and_run readme "$example" "$promised"
