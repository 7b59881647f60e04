#!/bin/sh
# Sets every numbered puzzle, which takes about two minutes of CPU time. Run it from the project's top after any
# change to the setter or the beaches. It fails if one of them can't be set, or isn't what it was when it was
# published. There's a fingerprint for each run of 111 numbers.
exec stet eval --for 20m site/src/setter.tests <<'END'
const cove = "680b5d8523fc 7e910843c4b7 66eeb41f867f 4a9981dead66 cefb32379b95 6bea52d20969 a80d6b0da6c6 0a8f6648b751 6e08c69892f3"
const dunes = "952fa0c9b438 cc1ccacd9564 cea584b0d913 bf9991916b61 590bbc46f06f fa849a4b0a3d 1dcc72abe1ca 7734c721f279 a8c4cf4fa9af"
const bay = "5bab3c5b0657 1c6fec159e63 74f2d3fe4bf7 45c79289261e 695ea1928d4c 7ecf0c8172c4 ea9bffac6b48 58789b7a762c cc6934aa386b"
const strand = "077c5eaf078e 31076219c32a 9e8dc3f2a4a2 e3a49aef1265 e8f362f326cb f59c66e399da 9464faf97290 ff9028812372 7c003e08c59b"
fn pinned(level: Level, run: Int) -> Text { [cove, dunes, bay, strand][Int(level)].words().list()[run] }
level = each(Level.all); run = each(0..9); if fingerprint(level, run * 111 + 1, run * 111 + 111) != pinned(level, run) { panic("changed") }
END
