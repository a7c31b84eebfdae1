#!/usr/bin/env node
// The page keeps answering, however the ink was used. slow/speed.mjs tries more drawings.
import { scribbles, shadedBlocks, sixZigzags } from "./drawings.mjs"
import { timeEach } from "./timing.mjs"

await timeEach([...shadedBlocks, sixZigzags, ...scribbles(4)])
