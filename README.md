# Thermal Label Printer

This is a simulated label printer that you talk to over TCP, to find out what your software prints without wasting a roll. It stores templates of text, boxes and barcodes, prints batches with serial numbers at a finite speed, suffers the paper faults that you ask for, and gives each label back as rows of dots.

Build it and start it from this folder:

    stet build
    tmp/main --listen 127.0.0.1:9100

`--speed` is in rows of dots a second, and is 800 unless you set it. Everything is saved in the folder `--data`, which is `data` unless you set it. There's no sign-in, so listen only where you trust everyone. If the printer can't start, it exits with 2 for a bad option, 3 if the data is in use, 4 if the data is damaged, and 1 for anything else, such as a port that's in use.

## A first label
Connect with any line-based client, such as `nc 127.0.0.1 9100`. Lines that begin with `>` are yours, without the `>`, and the others are the printer's replies. The examples on this page follow on from each other, starting with a new printer, whose data folder doesn't exist yet.

Add a counter and a template, and ask for two labels. A new printer has no paper, so the batch waits until you load a roll of the template's size:

    > COUNTER pallet 041
    OK
    > TEMPLATE tag 45 13
    > BOX 0 0 45 13
    > TEXT 2 2 41 9 "{dock} {#pallet}" align=center
    > END
    OK
    > PRINT tag 2 dock=B7
    OK 1
    > STATUS
    OK out_of_paper stock=none left=0 queued=1 batch=1 needs=45x13 row=0
    > OPEN
    OK
    > LOAD 45 13 100
    OK
    > CLOSE
    OK

Printing takes time, so wait until `STATUS` says `idle`, which takes well under a second here. Then list the labels, and fetch the second:

    > STATUS
    OK idle stock=45x13 left=98 queued=0
    > LABELS 1
    OK 2
    1 good position=1 serial=041
    2 good position=2 serial=042
    > LABEL 1 2
    OK 13 size=45x13 good position=2 serial=042
    #############################################
    #...........................................#
    #....####..#####........###.....#...###.....#
    #....#...#.....#.......#...#...##..#...#....#
    #....#...#....#........#..##..#.#......#....#
    #....####....#.........#.#.#.#..#.....#.....#
    #....#...#..#..........##..#.#####...#......#
    #....#...#..#..........#...#....#...#.......#
    #....####...#...........###.....#..#####....#
    #...........................................#
    #...........................................#
    #...........................................#
    #############################################

A field that can't fit is never clipped. The whole batch is refused, and the reply says why:

    > PRINT tag 1 dock=Northeast
    ERR fit field 2: a word needs 9 columns, and there's room for 7

## Commands
A request is a line of words, quoted as in a shell. A reply is `OK …` or `ERR reason detail`, and a listing is `OK n …` followed by n lines. All sizes are in dots.

| Command | What it does |
|-|-|
| `COUNTER name first` | Adds a counter. Its numbers have as many digits as `first`, and it never wraps around |
| `TEMPLATE name width height` | Stores or replaces a template. A line for each field follows, and then `END` |
| `DELETE template` | Removes a template |
| `PRINT template quantity name=value…` | Queues a batch, and replies with its number. It's refused if any label wouldn't fit, or would have bad data |
| `REPRINT batch number` | Queues a batch of one label that's the same as that one, and replies with the new batch's number |
| `CANCEL batch` | Stops a batch |
| `STATUS` | Says `idle`, `printing`, `stalled`, `head_open`, `jammed`, `out_of_paper` or `wrong_stock`, and then the roll and the queue |
| `BATCH batch` | Says `queued`, `done` or `canceled`, with its counts of good and spoiled labels |
| `COUNTERS`, `TEMPLATES`, `BATCHES` | Lists them |
| `LABELS batch` | Lists the labels that have come out, both good and spoiled |
| `LABEL batch number` | Lists one label's rows, with `#` for a black dot |
| `OPEN`, `CLOSE` | Opens or closes the print head. Opening it clears a jam |
| `LOAD width height labels` | Replaces the roll, while the head is open |
| `JAM`, `RUNOUT` | Jams the paper, or ends the roll at once |

src/rejection.stet explains each `reason`. The printer closes the connection after three: `unknown`, `too_long` and `busy`. After `ERR unsure` or no reply, look at `BATCHES` before you send a `PRINT` or a `REPRINT` again, since one that's sent twice prints twice.

## Fields
Each line of a template is one of these:

    TEXT x y width height text [scale=1] [align=left] [turn=0]
    BARS x y width height text [code=39] [scale=1] [align=left] [turn=0]
    BOX x y width height [line=1]

The four numbers are the field's area, from the label's top left corner. `turn` is 0, 90, 180 or 270 degrees clockwise, and turns the content inside that area. `align` is `left`, `center` or `right`.

- **Text** is printable ASCII. A character is 5 by 9 dots with a gap of 1, all times `scale`. Lines wrap at spaces, and break at a line feed, which is written as in `$'one\ntwo'`.
- **Bars** are in one of three codes. These widths include the blank ends that a scanner needs, and are times `scale`.
  - `code=39` is Code 39, for digits, capitals, spaces and `-.$/+%`. n characters take 16n + 51 dots.
  - `code=128` is Code 128, for printable ASCII, in the fewest symbols of sets B and C. n symbols from start to check take 11n + 33 dots. A symbol holds a character or a pair of digits, or changes the set, so 100 is wider than 1000.
  - `code=gs1` is GS1-128, which is Code 128 with the data described below.
- **Placeholders** work in both. `{name}` is a value from `PRINT`, `{#name}` is a counter's serial number, and `{#}` is the label's position in its batch, from 1. `{%}` is the GS1 check digit of the unbroken run of digits just before it, once that's filled in, and is `ERR fit` if there's no digit there. Write `{{` or `}}` for a brace.

The printer can't know whether spaces join two groups of digits or part two numbers. So `PRINT` gives `ERR fit` if the digits before a `{%}` follow another digit with only spaces between, once the field is filled in, as in `(00) 0 0614141 {#s}{%}`. Write the number unbroken, as in `(00) 00614141{#s}{%}`. **Any other character just ends the run,** so in `77-12345{%}`, or with a line feed for the dash, the check digit is that of 12345 alone. Batches that an earlier version accepted print as they were, and their labels can be reprinted.

A barcode's area can't share a dot with the area of a text or another barcode, or with a box's line. That's `ERR fit`, naming both fields. Touching is fine, and so is a box around it. If an earlier version stored such a template, `PRINT` refuses it until you replace it, but its accepted batches still print. Their labels can't be reprinted.

## Paper faults
`OPEN`, `JAM`, `RUNOUT` and a `CANCEL` of the printing batch stop the paper at the last whole row that it had reached, give or take 10 ms. If that's at least one row, the label is spoiled: it shows those rows, never all of its rows, and uses up a label of the roll. Once a fault is cleared, the printer goes on by itself, and the spoiled label's serial number goes on the next good one.

`STATUS` says `stalled` in place of `printing` if the latest try at saving the paper's progress failed, as on a full disk. It goes back by itself once progress is saved, and a stall spoils nothing.

## Reprinting a label
`REPRINT` names a label as `LABEL` does, and prints it again, dot for dot. A label with a serial number can't be reprinted, so first print three that have none:

    > TEMPLATE part 45 13
    > TEXT 2 2 41 9 "{#} of 3"
    > END
    OK
    > PRINT part 3
    OK 2

Once the printer is idle, ask for the second one again:

    > REPRINT 2 2
    OK 3

When it's idle again, batch 3 has one label, which also says "2 of 3":

    > LABELS 3
    OK 1
    1 good position=2 serial=none

The new batch waits its turn, needs the same stock, and is listed, fetched, canceled and reprinted like any other. It has the original's template name and `quantity=1`, and its label has the original's `position=`. The original's batch may be done, canceled or still queued, and its template may have been replaced or deleted. An accepted reprint still prints if the original is then forgotten.

A refusal changes nothing, and leaves the connection open.

| Refusal | Why |
|-|-|
| `ERR syntax` | The arguments aren't two numbers |
| `ERR missing` | There's no such batch, or it has no such label |
| `ERR spoiled` | The label is spoiled |
| `ERR serials` | The label has a serial number, which can be on only one good label. Use `PRINT` to get a label with a new number |
| `ERR fit` | The label is from a template that an earlier version stored with another field in a barcode's area |
| `ERR full` | 100 batches are waiting |

## Cartons with SSCCs
An SSCC has 18 digits: an extension digit, your company prefix, a serial number and a check digit. Give the counter as many digits as that leaves, and let `{%}` work out each label's check digit.

    > COUNTER s 000000008
    OK
    > TEMPLATE carton 812 400
    > BARS 54 20 704 250 "(00)00614141{#s}{%}" code=gs1 scale=4
    > TEXT 54 280 704 40 "(00)00614141{#s}{%}" scale=4 align=center
    > END
    OK
    > OPEN
    OK
    > LOAD 812 400 100
    OK
    > CLOSE
    OK
    > PRINT carton 3
    OK 4

They take a second and a half. Once the printer is idle, each has its own serial number:

    > LABELS 4
    OK 3
    1 good position=1 serial=000000008
    2 good position=2 serial=000000009
    3 good position=3 serial=000000010

The labels read `(00)006141410000000081`, `(00)006141410000000098` and `(00)006141410000000104`, and so do their bars.

A `code=gs1` field's text is one or more `(identifier)data`, as in `(01){gtin}(10){lot}`.

| Identifier | Data |
|-|-|
| 00 | 18 digits, ending in the right check digit |
| 01, 02 | 14 digits, likewise |
| 11, 13, 15, 17 | A real date in 2000 to 2099, as YYMMDD. Day 00 is allowed |
| 37 | 1 to 8 digits |
| 10, 21, 420 | 1 to 20 characters |
| 400 | 1 to 30 characters |

Characters are ASCII letters, digits and `!"%&'*+,-./:;<=>?_`. The bars hold FNC1, and then the elements in order without their parentheses. Another FNC1 follows each element of varying length, unless it's last. Identifiers, data and those separators may total 48 characters.

Identifiers come only from the template's own text. `TEMPLATE` gives `ERR syntax` if:
- the text doesn't begin with an identifier, has a stray parenthesis, or has an unknown or repeated identifier;
- a date has `{#}` or a serial number in it;
- data under 00, 01 or 02 has either of those and doesn't end in `{%}`.

Other bad data is `ERR fit`, as in `ERR fit field 1: under (01), the right check digit is 3`.

The mix of identifiers isn't checked, since a label may spread them over several barcodes. So 02 is accepted without 37, for example.

## Sending jobs
A job is the requests that you write on one connection. Every whole request that reaches the printer runs once, in order, even if you've hung up. A last line with no line feed doesn't run, and nor does a template with no `END`. You can close without reading after a job of up to 32 KB that's written in one go on the same machine. TCP itself may drop the end of other jobs. **The safe way to send any job** is to read the replies as you write, and to close only once you have the last one.

**Jobs run in the order that you send them.** Once you've written a job of up to 32 KB in one go and closed it, its changes all run before any change from a connection that's opened afterward. These are the limits:
- It holds only as far as the job's first `LABEL`. The changes after that still run, but a later job may overtake them.
- Reads don't wait, so a `STATUS` or a `LABEL` on a new connection may come before an earlier job's changes.
- A client that's idle, midway through a request or slow to read holds up nobody. So if you close only your sending side, your job keeps its place only while your replies can be written.
- If other clients hold all the connections that the printer has room for, a new one gets `ERR busy`, and its job doesn't run. Jobs that wait for their turn don't cause that.
- A shutdown gives the jobs that have arrived about three seconds in all.

A job goes on after a refusal, and the log on standard error has a line for each refused change, such as `refused PRINT: full "too many batches are waiting"`. Once a `TEMPLATE` for a stored name is refused, `PRINT` of that name gives `ERR stale` on that connection, until that connection stores it. Other connections can still print the old template, and that includes your next job's.

## What the printer keeps
The printer keeps 1,000 batches and 100,000 labels. When a new batch or label would go past that, the oldest batch that has ended is forgotten with its labels, without notice, and even if nobody has fetched them. Its serial numbers stay used.

**Batches are forgotten sooner if memory is short.** That's when the printer's data takes over 60% of its limit, which is `STET_MEMORY`, as in `STET_MEMORY=64M`, or else the container's or the machine's. Below 64 MB it's somewhat less. Before each change and each step of the paper, ended batches are then forgotten, oldest first, until it's back under that. So 64 MB keeps about 600 batches of a template with 100 fields. Templates, counters and waiting batches are never forgotten.

**Leave the data folder alone.** If someone cuts its files or swaps it for another, the printer may lose batches and repeat serial numbers.

## When the printer is overloaded
A `LABEL` waits its turn for memory. It gets `ERR full` if other fetches leave it none for ten seconds, or if there's too little to draw it at all. The connection stays open, and the rest of the job runs.

Three kinds of load can still keep the printer from serving everyone:
- **Clients that are slow to read long listings can use up the memory.** Fetched labels have a bounded share of it, but listings such as `LABELS` don't. So with little memory, a crowd of such clients can be disconnected.
- **Hundreds of jobs that wait for a `LABEL` can hold all the connections.** A new one then gets `ERR busy`, and its job doesn't run.
- **Templates, counters and waiting batches can fill the memory.** If they alone take 60% of the limit, an ended batch is kept only until the next change or step of the paper. At 75%, a change that adds more gets `ERR down`.

NOTES.md has the largest sizes, and the smaller rules that this page leaves out.

## What's proved, and what's tested
The printer's main rules are proved, which means that they hold for every input:
- No serial number is on two good labels, and none is skipped.
- Nothing prints while the head is open, or the paper is jammed, out or the wrong size.
- Every label of an accepted batch fits, and no field is clipped.
- A label shows the template and the values that its batch was accepted with, and a reprint has the same dots as its original.

What surrounds those rules is only tested. That includes parsing requests, the order of jobs, the paper's speed, surviving a crash, running short of memory, and the shapes of the glyphs and of the barcodes' symbols. `stet prove` checks the proofs, and `stet test --scripts` runs the tests. The rest of this section gives the details.

The proofs assume that the store library works as it says, and that only this printer has written the data folder. They start from a request that has been parsed, and end at what's saved or at a label's dots. They don't cover running out of disk or memory, which can make the printer refuse a request or drop a connection. They also take data from an earlier version to be sound.

### Proved for every change
These are in src/safeguards.stet and src/invariants.stet.
- No two good labels that the printer holds have the same serial number from one counter. Each takes its counter's next number, and nothing else moves a counter, so none is skipped or used again.
- A counter always has enough numbers for all of its waiting batches.
- A label gains a row or comes out good only if the head is closed, there's no jam, and the stock is the size that its batch needs. A half-printed label doesn't outlast a fault, and a spoiled one has at least one row, but fewer than the stock has.
- A batch takes its fields, its stock and its counter from the template as it was when the batch was accepted.
- A reprint is for one label. It takes its template, values, stock and position from a good label with no serial number.
- Nothing that a batch was accepted with is ever changed, and nor is a label that has come out.
- A batch counts its good labels and no others.
- The queue has just the batches that are owed labels, in the order that they were accepted. A batch isn't forgotten until it has ended, and it keeps its labels until it's forgotten.
- Every label of an accepted batch fits and has valid GS1 data, whatever its position and serial number, and so whichever other batches are canceled.

### Proved of what the printer does
These are in src/guarantees.stet.
- An accepted `PRINT` queues a batch with the template, quantity and values that were asked for. An accepted `COUNTER` or `TEMPLATE` stores what was sent.
- A `REPRINT` is refused if its label is missing or spoiled, has a serial number or has another field in a barcode's area, or if 100 batches are waiting. Otherwise it's accepted. Which refusal it gives is only tested.
- An accepted `REPRINT` joins the back of the queue. It changes no label and no other batch, though an old batch may be forgotten.
- A reprint's good label has just the dots that its original had, even once that's forgotten.
- No `TEMPLATE`, `PRINT` or `REPRINT` is accepted if its template has another field in a barcode's area.
- No `PRINT` is accepted if, on any of its labels, the digits before a `{%}` follow another digit with only spaces between.
- An accepted `CANCEL` cancels the batch that it names, and nothing else cancels one.
- `OPEN`, `JAM` and `RUNOUT` take effect when they're saved, and only the right command clears each. The stock changes only by a `LOAD` with the head open, or by running out.
- A label is good only once all of its rows have been fed. A request prints rows only on a label that it spoils.
- A fault or a `CANCEL` of the printing batch spoils the label at the row that the motor reports, always short of its last, and uses up a label of the roll. If no whole row has printed, it spoils nothing. No other request spoils a label, and paper that moved before one stop isn't counted again at the next.
- With the right paper and no fault, the rows that the motor feeds go on the first batch's label, and its last row makes it good. That the motor keeps feeding, so that a batch runs to its end, is only tested.
- Any label that the printer holds can be laid out and drawn without a panic. It shows its batch's template and values, with its own position and serial number.

### Proved of the layout
These are in src/layout.stet and the modules around it, and src/specs/ defines their terms.
- A label is laid out if it fits, and refused if it doesn't. It fits if each field's area is on the label, its content fits that area, and the font or the barcode's code has all of its characters. A text can't be over 4,096 bytes, a barcode can't be empty, `{%}` needs a digit before it, and GS1 data has to be valid.
- Once its placeholders are filled, a text keeps every visible character, in order, and Code 39 has every character's symbol, in order. Where the lines break, and that the spaces between words are kept, is only tested.
- Each `{%}` is the check digit of the digits before it on that label.
- Code 128's symbols read back as just the filled text, with the right check symbol, and no barcode in sets B and C holds it in fewer.
- GS1-128's symbols read back as FNC1 and then just the template's elements, with their separators, in at most 48 characters. Each element's data has the size and format that the table of identifiers gives it, with the right check digit or a real date.
- An overlap is reported if another field shares a dot with a barcode's area, and not otherwise. With no overlap, the only ink in that area is the barcode's.
- A dot is black just where a glyph, a bar or a box has one, once that's scaled, aligned and turned. No mark is clipped or leaves its field's area. A spoiled label has just its first rows.

### Checked as it runs
The named rules in src/safeguards.stet are checked before each change is saved. The printer also checks that a counter never goes past its last number.

### Only tested
The following have tests, but no proofs:
- The shapes of the glyphs, and of Code 39's and Code 128's symbols. The barcodes are read back by the tests' own decoders, and haven't met a real scanner.
- That the printer's table of GS1 identifiers, and the characters that it allows in each code, are the ones above.
- That data from earlier versions still opens, and prints the same dots.
- Parsing requests and templates, handing them to the proved code, and writing replies.
- That a valid request is accepted, apart from `REPRINT` and the faults.
- When `PRINT` gives `ERR stale`, which refusal comes first, and what's logged.
- That `DELETE` removes just the template that it names, and that a template otherwise stays until it's replaced.
- How much of a roll is left, the count of spoiled labels, which old batches are forgotten, and that printing goes on when memory is short.
- The speed, and that the motor reports the right row at a fault or a cancellation.
- Where a label stops if a fault or a cancellation comes just as its progress is being saved.
- That a job runs after its sender hangs up, and before the next one. That relies on the system's keeping what arrived before a reset, as Linux does.
- That a crowd of fetches stays within the memory, and that their jobs go on.
- When `STATUS` says `stalled`.
- That what's confirmed survives a crash.
- That costly requests don't keep other clients from polling or working the head.
