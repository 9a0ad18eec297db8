#!/usr/bin/env python3
"""Skips frames of the recordings that fading.py and repeated.py draw, and expects the same of the fit."""
import fading
import repeated

for script, count in [(fading, 60), (repeated, 40)]:
    for seed in range(count):
        script.check(seed, is_noisy=False, skips=True)
        script.check(seed, is_noisy=True, skips=True)
