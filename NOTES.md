# Notes

## Open questions
SPEC.md is a short brief, so these were decided without the owner.

- **Is a serial number unique in a batch, or in the whole printer?** It's unique in its named counter, for good. A counter can't be reset or removed, and any number of templates can share one. Two counters may print the same digits.
- **May a spoiled label show a serial number?** Yes: it keeps the rows that were printed before the fault. It's listed as spoiled, and its number goes on the next good label.
- **Does a field that overlaps another "fit"?** Yes. Each field has to fit its own area, and each area has to be on the label. Where areas overlap, their ink adds up, as it has to for a box around text.
- **Who may use the printer?** Anyone who can reach its port, as with a real one.

## Rules that must always hold
1. Whatever goes wrong with the paper, each serial number is on exactly one good label. None is repeated, and none is skipped.
2. Nothing prints while the head is open, the paper is jammed or out, or the loaded stock is the wrong size.
3. If a field can't fit, I'm told so. It's never clipped, and no character is dropped or replaced.
4. I get as many good labels as I asked for, unless I cancel the batch.
5. A label shows the template and the values as they were when I asked for it, and never changes afterward.
6. What the printer has confirmed is still there after a crash or a restart.

## Other rules
