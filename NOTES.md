# Notes

## Open questions
SPEC.md is a short brief, so these were decided without the owner.

- **Is a serial number unique in a batch, or in the whole printer?** It's unique in its named counter, for good. A counter can't be reset or removed, and any number of templates can share one. Two counters may print the same digits.
- **May a spoiled label show a serial number?** Yes: it keeps the rows that were printed before the fault. It's listed as spoiled, and its number goes on the next good label.
- **Does a field that overlaps another "fit"?** Yes. Each field has to fit its own area, and each area has to be on the label. Where areas overlap, their ink adds up, as it has to for a box around text.
- **Who may use the printer?** Anyone who can reach its port, as with a real one.
- **Should a `PRINT` that's sent twice print once?** It prints twice, with new serial numbers, so a client that lost a reply has to look at `BATCHES`. The alternative is a job name that makes a repeat harmless.
- **Is it enough to keep 1,000 batches and 100,000 labels?** Older ones are forgotten without notice, even if nobody fetched them. The alternative is to refuse a `PRINT` until a client removes some.
- **Should an unused counter be removable?** None is, so once there are 10,000, no more can ever be added to that data folder.
- **Should `STATUS` say when the disk is full?** It says `printing`, and only the log and the replies to changes tell. The alternative is another status word, which clients would have to know.
- **Should a small label be drawn ahead of costly ones?** It waits its turn. The costliest label takes over a second to draw, so thirty of those hold up other fetches for several seconds. Printing and other requests don't wait for them.

## Rules that must always hold
1. Whatever goes wrong with the paper, each serial number is on exactly one good label. None is repeated, and none is skipped.
2. No row prints for any time when the head was open, the paper was jammed or out, or the loaded stock was the wrong size.
3. If a field can't fit, I'm told so. It's never clipped, and no character is dropped or replaced.
4. I get as many good labels as I asked for, unless I cancel the batch.
5. A label shows the template and the values as they were when I asked for it, and never changes afterward.
6. What the printer has confirmed is still there after a crash or a restart.
7. Each whole request that reaches the printer runs once, in order, even if I've hung up. Part of a request never runs.

## Other rules
- Batches print in the order they were accepted. One that needs other stock holds up those behind it, until the stock is loaded or it's canceled.
- The right stock has exactly the template's width and height.
- A serial number is taken when a good label comes out, so canceling a batch leaves no gap. A batch is refused if its counter couldn't cover both it and the batches that are waiting.
- A template can use only one counter, in any number of fields, and that counter has to exist when the template is stored.
- A field with no placeholders is checked when its template is stored, and the others at each `PRINT`. Only the first field that doesn't fit is reported.
- `PRINT` has to give just the values that its template names. A value can be empty, but a barcode can't.
- A word is never split across lines. Spaces at the start and the end of a line are dropped.
- A box's line is drawn inside its area, and can be up to half of the shorter side, rounded up, which makes it solid.
- A new printer has no roll. Paper can't jam while the head is open. A spoiled label uses up a label of the roll.
- The paper's progress is saved in steps of a tenth of a second, or a row if that takes longer, and `row=` in `STATUS` shows the last of them. A restart isn't a fault: the label under the head goes on from that step.
- A fault or a cancellation stops the paper as of when the printer reads it. Time that was spent on part of a row counts toward no label.
- If the machine or its disk can't keep up with `--speed`, the paper slows down. Afterward it makes up at most a step and 10 ms.
- While its progress can't be saved, the paper doesn't move, though `STATUS` still says `printing`.
- Past 1,000 batches or 100,000 labels, the oldest batch that has ended is forgotten, along with its labels.
- Requests that are sent together run in order. A reply may wait for the later ones to be saved, but never for a label to be drawn.
- If a reply can't be written for a minute, the client counts as gone: the requests that have arrived run without replies, and the connection is reset.
- Blank lines are ignored. A connection is closed after five idle minutes.
- The limits are 2,400 dots a side, 10,000 labels a batch, 1,000,000 labels a roll, 18 digits a serial number, 100 waiting batches, 1,000 templates and 10,000 counters. A name has up to 64 letters, digits, `_` or `-`. A line has up to 4,096 bytes, and so does a field's text once it's filled in. A template has up to 100 fields in 16,384 bytes.
