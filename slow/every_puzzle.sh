#!/bin/sh
# Sets every numbered puzzle, which takes about two minutes of CPU time. Run it from the project's top after any
# change to the setter or the beaches. It fails if one of them can't be set.
exec stet eval --for 20m site/src/setter.stet \
  '_ = set_puzzle(PuzzleId { level: each(level.Level.all), number: each(1..=999) }) else panic("not set")'
