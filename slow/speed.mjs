#!/usr/bin/env node
// This takes over a minute, so the gate leaves it out. To run it:
//
//     stet build && SITE=site/tmp/site slow/speed.mjs
import { extremes, scribbles } from "../test/drawings.mjs"
import { timeEach } from "../test/timing.mjs"

await timeEach([...extremes, ...scribbles(20)])
