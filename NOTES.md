# Notes

## Open questions
None.

## Rules that must always hold
1. Whatever goes wrong with the paper, each serial number is on exactly one good label, with its own check digit. None is repeated, and none is skipped.
2. No row prints for any time when the head was open, the paper was jammed or out, or the loaded stock was the wrong size.
3. If a field can't fit, I'm told so. It's never clipped, and no character is dropped or replaced.
4. I get as many good labels as I asked for, unless I cancel the batch.
5. A label shows the template and the values as they were when I asked for it, and never changes afterward.
6. What the printer has confirmed is still there after a crash or a restart.
7. Each whole request that reaches the printer runs once, in order, even if I've hung up. Part of a request never runs.
8. Every barcode on a good label of a newly accepted batch scans as just what I asked for, with valid GS1 data, and no other field's ink in its area.
9. Every label of an accepted batch fits, whatever its position and serial number, and whichever other batches are canceled.
10. A reprint that comes out good matches its original, dot for dot.
11. Reprinting never changes the original label, or its batch's counts.
12. A reprint that's been accepted gives just one good label, through paper faults and restarts, unless I cancel it.
13. Within README.md's limits, a job that I've sent and closed runs whole, and before my next one.
14. No `PRINT` is accepted for a template that my connection has just failed to replace, or with a check digit for only the last group of a spaced number.
15. However many batches have ended, an accepted batch prints in full, and no serial number is used again.

## Other rules
- Batches print in the order they were accepted. One that needs other stock holds up those behind it, until the stock is loaded or it's canceled.
- The right stock has exactly the template's width and height.
- A serial number is unique in its counter, and a spoiled label may show it. A counter can't be reset or removed, and templates can share one.
- A barcode's area can't share a dot with the area of a text or another barcode, or with a box's line. Other fields may overlap, and then their ink adds up.
- A template that was stored with such an overlap stays listed, and `PRINT` refuses it before looking at its values or its counter. Batches that were already accepted print as they were.
- A serial number is taken when a good label comes out, so canceling a batch leaves no gap. A batch is refused if its counter couldn't cover both it and the batches that are waiting.
- A template can use only one counter, in any number of fields, and that counter has to exist when the template is stored.
- A field with no placeholders is checked when its template is stored, and the others at each `PRINT`. `{%}` is a placeholder, so `A{%}` is stored and then refused. Only the first field that doesn't fit is reported. `TEMPLATE` reports an overlap only if the fields pass their own checks, and `PRINT` reports a spaced number only if they all fit.
- A batch is refused whole if any of its labels is too wide or has bad data. If the field fits on the last label, the reply gives the first position where it doesn't.
- Any refusal of a `TEMPLATE` makes a stored name stale, even `down` or `unsure`. It stays stale if it's then deleted, or stored by another connection. A name that wasn't stored at the time isn't stale. Only `syntax` comes before `stale`.
- Refused reads and unknown commands aren't logged.
- If several refusals apply to a `REPRINT`, it gets the first of `missing`, `spoiled`, `serials`, `fit` and `full`.
- The digits before a `{%}` may come from text, values, numbers and earlier check digits. In GS1-128 they never include the identifier.
- GS1 identifiers come only from a template's own text. A parenthesis in a value is bad data.
- `PRINT` has to give just the values that its template names. A value can be empty, but a barcode can't.
- A word is never split across lines. Spaces at the start and the end of a line are dropped.
- A box's line is drawn inside its area, and can be up to half of the shorter side, rounded up, which makes it solid.
- A new printer has no roll. Paper can't jam while the head is open. A spoiled label uses up a label of the roll.
- The paper's progress is saved in steps of a tenth of a second, or a row if that takes longer, and `row=` in `STATUS` shows the last of them. A restart isn't a fault: the label under the head goes on from that step.
- A fault or a cancellation stops the paper as of when the printer reads it, or when its turn comes if it's behind a closed job. Time that was spent on part of a row counts toward no label.
- If the machine or its disk can't keep up with `--speed`, the paper slows down. Afterward it makes up at most a step and 10 ms.
- While it's `stalled`, the paper doesn't move, and the printer tries again about once a second. A fault or a cancellation that does get saved then stops the label at its `row=`, and ends the stall.
- A fetch waits its turn to be drawn, even behind costly ones. Printing and other requests don't wait for them.
- Requests that are sent together run in order. A reply may wait for the later ones to be saved, but never for a label to be drawn.
- If closed jobs come faster than they run, they may take half of the connections that are free. New clients then wait to be accepted, even for a read.
- If a reply can't be written for a minute, the client counts as gone: the requests that have arrived run without replies, and the connection is reset.
- Labels that are being sent take up to a sixteenth of the memory limit, and those being drawn take another, unless one alone needs more. A fetch gets `missing` if its batch is forgotten while it waits.
- Blank lines are ignored. A connection is closed after five idle minutes.
- The limits are 2,400 dots a side, 10,000 labels a batch, 1,000,000 labels a roll, 18 digits a serial number, 100 waiting batches, 1,000 templates and 10,000 counters. A name has up to 64 letters, digits, `_` or `-`. A line has up to 4,096 bytes, and so does a field's text once it's filled in. A template has up to 100 fields in 16,384 bytes.
