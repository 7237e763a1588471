#!/usr/bin/env python3
"""Checks that the built server doesn't start without a LAB_NAME of one line."""
from harness import refusal_to_start

said = refusal_to_start(LAB_NAME=None)
assert "LAB_NAME" in said, said

for name in ["True\nMeasure", "True\u2028Measure"]:
    said = refusal_to_start(LAB_NAME=name)
    assert "LAB_NAME has to be one line of 1 to 200 bytes" in said, said
