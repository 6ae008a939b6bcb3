#!/usr/bin/env node
// Prints sheets to PDF, and reads the real pages. A page test can't, since it has no sheets of paper.
import { checkPrintouts } from './faults.mjs'
import { drawn, office } from './sheets.mjs'

const sizes = [[3, 3], [3, 12], [3, 22], [12, 24], [1, 35], [35, 1], [0, 36], [36, 0], [2, 2, 'W'.repeat(200)]]
await checkPrintouts([...sizes.map(size => office(...size)), ...[1, 2, 3].map(drawn)])
