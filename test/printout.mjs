#!/usr/bin/env node
// Prints sheets to PDF, and reads the real pages. A page test can't, since it has no sheets of paper.
import { checkPrintouts, office } from './faults.mjs'

await checkPrintouts([office(3, 3), office(3, 12), office(3, 22), office(12, 24)])
