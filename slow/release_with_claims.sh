#!/bin/sh
# Gives each program of test/release.sh a claim of its own, so that the package's proofs are found
# again for its types. Run this from the project's top after changing a claim or a proof.
exec test/release.sh with-claims
