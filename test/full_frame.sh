#!/bin/bash
# Fills the benchmark's full frame, which checks its own answers. It needs an optimized build, so
# tests/speed/early_refusal.tests has only a smaller one.
set -e

stet build bench/main.stet -o tmp/bench
tmp/bench frame
