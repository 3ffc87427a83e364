#!/bin/sh
# Hundreds of thousands of removals have to take seconds, in an optimized build.
set -e
stet build bench/many_removals.stet -o tmp/many_removals
timeout 180 tmp/many_removals
