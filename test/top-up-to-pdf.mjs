#!/usr/bin/env node
// Prints a top-up of 1,800 slips, and checks its pages as print-to-pdf.mjs does a main print's.
// It's a script of its own so that each takes under a minute.
process.env.AS_TOP_UP = "yes";
await import("./print-to-pdf.mjs");
