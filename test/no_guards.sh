#!/bin/sh
# The package's code has to compile with no guards at all.
#
# Its own `must not panic` is met by a guard that claims show can't fail, but a program that adds
# the package counts that guard as a possible panic. So state what an index or a sum relies on in a
# `where` or a `require`, and not only in a type's `claim` or a `proved require`.
set -eu
report=$(stet check framebuf.stet -v 2>&1)
echo "$report"
echo "$report" | grep -Eq '^Guards +[0-9]+ proved, 0 remain$'
