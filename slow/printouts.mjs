#!/usr/bin/env node
// Checks many more printouts than test/printout.mjs, with every number of rows in each table.
//
//     stet build && SITE=site/tmp/site slow/printouts.mjs
import { checkPrintouts } from '../test/faults.mjs'
import { drawn, office } from '../test/sheets.mjs'

const upTo = last => Array.from({ length: last }, (_, at) => at + 1)

await checkPrintouts([
  ...upTo(35).flatMap(count => [office(1, count), office(count, 1), office(count, 36 - count)]),
  ...upTo(60).map(drawn),
  office(30, 6, ' of the'.repeat(20)),
])
