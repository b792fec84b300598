#!/bin/sh
# Resets the graphics with accelerated canvases, which also lose their patterns. The GPU is
# emulated, so this takes several minutes. Run it from the project's top.
set -e
stet build
SITE=site/tmp/site test/graphics_reset.py \
  --enable-gpu --enable-gpu-rasterization --ignore-gpu-blocklist --use-angle=swiftshader
