#!/bin/sh
# Hundreds of thousands of removals have to take seconds, in an optimized build.
set -e
stet build tests/removal_time_limit.stet -o tmp/removal_time_limit
timeout 180 tmp/removal_time_limit
