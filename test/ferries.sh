#!/bin/sh
# Runs the whole ferry benchmark as it's really built, with vector code. The answer is that of the
# copying collector that this package began with.
set -eu
stet build bench/ferries.stet -o tmp/ferries
tmp/ferries | grep -x '21,745,587 frames, with checksum 1053164142951806655'
