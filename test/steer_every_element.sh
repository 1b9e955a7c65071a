#!/bin/sh
set -e

stet build bench/steer_every_element.stet -o tmp/steer_every_element
tmp/steer_every_element
