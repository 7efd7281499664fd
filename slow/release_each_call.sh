#!/bin/sh
# Also ships a program for each call alone, which takes over a minute with an empty cache.

cd "$(dirname "$0")/.." && exec test/release.sh each
