#!/usr/bin/env node
// Prints 1,800 slips with a pile for each class, and checks the pages as print-to-pdf.mjs does.
// It's a script of its own so that each takes under a minute.
process.env.WITH_CLASS_PILES = "yes";
await import("./print-to-pdf.mjs");
