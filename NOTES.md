# Notes

## Rules that must always hold
1. Whatever goes wrong with the paper, and however many batches have ended, each serial number is on exactly one good label, with its own check digit. None is repeated, and none is skipped.
2. No row prints for any time when the head was open, the paper was jammed or out, or the loaded stock was the wrong size.
3. Every label of an accepted batch fits, whatever its position and serial number, and whichever other batches are canceled. If a field can't fit, I'm told so. It's never clipped, and no character is dropped or replaced.
4. Unless I cancel it, an accepted batch gives just as many good labels as I asked for, and a reprint gives one. That holds through paper faults and restarts, and however many batches have ended.
5. A label shows the template and the values as they were when I asked for it, and never changes afterward. No `PRINT` is accepted for a template that my connection has just failed to replace.
6. What the printer has confirmed is still there after a crash or a restart.
7. Each whole request that reaches the printer runs once, in order, even if I've hung up, and part of a request never runs. Within README.md's limits, a job that I've sent and closed runs whole, and before my next one.
8. Every barcode on a good label of a newly accepted batch scans as just what I asked for, with valid GS1 data, and no other field's ink in its area. No `PRINT` is accepted with a check digit for only the last group of a spaced number.
9. A reprint that comes out good matches its original, dot for dot. Reprinting never changes the original label, or its batch's counts.

## Other rules

### Templates and values
- Fields that aren't barcodes may overlap, and then their ink adds up.
- A word is never split across lines. Spaces at the start and the end of a line are dropped.
- A box's line is drawn inside its area, and can be up to half of the shorter side, rounded up, which makes it solid.
- `PRINT` has to give just the values that its template names. A value can be empty.
- The digits before a `{%}` may come from text, values, numbers and earlier check digits. In GS1-128 they never include the identifier.

### Counters
- A template can use only one counter, in any number of fields, and that counter has to exist when the template is stored.
- A counter can't be reset or removed, and templates can share one. A serial number is unique only in its counter, and a spoiled label may show it.
- A batch is refused if its counter couldn't cover both it and the batches that are waiting.

### Refusals
- A field with no placeholders is checked when its template is stored, and the others at each `PRINT`. `{%}` is a placeholder, so `A{%}` is stored and then refused.
- Only the first field that doesn't fit is reported. If it fits on the batch's last label, the reply gives the first position where it doesn't.
- `TEMPLATE` reports an overlap only if the fields pass their own checks. A template that an earlier version stored with one stays listed.
- If several refusals apply to a `PRINT`, it gets the first of `syntax`, `stale`, `missing`, an overlap, `serials`, a value that the template doesn't name, a field that doesn't fit or lacks its value, a spaced number and `full`.
- If several apply to a `REPRINT`, it gets the first of `missing`, `spoiled`, `serials`, `fit` and `full`.
- Any refusal of a `TEMPLATE` makes a stored name stale, even `down` or `unsure`. It stays stale if it's then deleted, or stored by another connection. A name that wasn't stored at the time isn't stale.
- Refused reads and unknown commands aren't logged.

### Paper
- A new printer has no roll. Paper can't jam while the head is open.
- The right stock has exactly the template's width and height. A batch that needs other stock holds up those behind it, until the stock is loaded or it's canceled.
- The paper's progress is saved in steps of a tenth of a second, or a row if that takes longer, and `row=` in `STATUS` shows the last of them. A restart isn't a fault: the label under the head goes on from that step.
- A fault or a cancellation stops the paper as of when the printer reads it, or when its turn comes if it's behind a closed job. Time that was spent on part of a row counts toward no label.
- If the machine or its disk can't keep up with `--speed`, the paper slows down. Afterward it makes up at most a step and 10 ms.
- While it's `stalled`, the paper doesn't move, and the printer tries again about once a second. A fault or a cancellation that does get saved then stops the label at its `row=`, and ends the stall.

### Connections
- Blank lines are ignored. A connection is closed after five idle minutes.
- When requests are sent together, a reply may wait for the later ones to be saved, but never for a label to be drawn.
- If a reply can't be written for a minute, the client counts as gone: the requests that have arrived run without replies, and the connection is reset.
- If closed jobs come faster than they run, they may take half of the connections that are free. New clients then wait to be accepted, even for a read.
- A fetch waits its turn to be drawn, even behind costly ones, and gets `missing` if its batch is forgotten meanwhile. Printing and other requests don't wait for fetches.
- Labels that are being sent take up to a sixteenth of the memory limit, and those being drawn take another, unless one alone needs more.

### Sizes
- The limits are 2,400 dots a side, 10,000 labels a batch, 1,000,000 labels a roll, 18 digits a serial number, 100 waiting batches, 1,000 templates and 10,000 counters.
- A name has up to 64 letters, digits, `_` or `-`. A line has up to 4,096 bytes, and so does a field's text once it's filled in. A template has up to 100 fields in 16,384 bytes.
