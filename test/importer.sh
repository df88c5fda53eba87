#!/bin/sh
# Adds this package to other programs, and then releases and runs them. An importer's release checks
# the generic code again, for its own symbols, so it can fail even though everything passes here.
set -eu
. test/support/release.sh

# Each print in README.md's example is followed by a comment that holds just what it prints.
example=$(sed -n '/^```stet$/,/^```$/p' README.md | grep -v '^```')
promised=$(printf '%s\n' "$example" | sed -n 's|.*Console\.print(.*)  // ||p')
release_and_run readme "$example" "$promised"

release_and_run symbols "$symbols" "$(printf '%s\n' Int Char Text variant record word)"
