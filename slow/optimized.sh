#!/bin/sh
# Compares the package with the model on optimized code, which uses this processor's vector
# instructions as a caller's build does. The gate's tests run one lane at a time. Run it from the top
# of the project.
set -e
stet test --optimized tests/full_hands.tests
