#!/bin/sh
# Releases the demanding game without any proof that this machine has found. Run it from the
# project's top after changing a claim or a proof.
exec test/game.sh --fresh
