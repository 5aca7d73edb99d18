#!/bin/bash
# Runs the largest tables with marks and closed slots through an optimized build, which checks its
# own answers.
set -e

stet build bench/main.stet -o tmp/bench
tmp/bench bans
