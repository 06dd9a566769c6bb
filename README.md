# Thermal Label Printer

A label printer that you talk to over TCP, to find out what your software prints without wasting a roll. It stores templates, prints batches at a finite speed, suffers the paper faults that you ask for, and gives each label back as rows of dots.

    stet build
    tmp/main --listen 127.0.0.1:9100

`--speed` is in rows of dots a second, and is 800 unless you set it. Everything is saved in the folder `--data`, which is `data` unless you set it. There's no sign-in, so listen only where you trust everyone.

## A first label
Connect with any line-based client, such as `nc 127.0.0.1 9100`. Lines that begin with `>` are yours, without the `>`.

    > COUNTER pallet 041
    OK
    > TEMPLATE tag 45 13
    > BOX 0 0 45 13
    > TEXT 2 2 41 9 "{dock} {#pallet}" align=center
    > END
    OK
    > PRINT tag 2 dock=B7
    OK 1
    > STATUS
    OK out_of_paper stock=none left=0 queued=1 batch=1 needs=45x13 row=0
    > OPEN
    OK
    > LOAD 45 13 100
    OK
    > CLOSE
    OK
    > LABELS 1
    OK 2
    1 good position=1 serial=041
    2 good position=2 serial=042
    > LABEL 1 2
    OK 13 size=45x13 good position=2 serial=042
    #############################################
    #...........................................#
    #....####..#####........###.....#...###.....#
    #....#...#.....#.......#...#...##..#...#....#
    #....#...#....#........#..##..#.#......#....#
    #....####....#.........#.#.#.#..#.....#.....#
    #....#...#..#..........##..#.#####...#......#
    #....#...#..#..........#...#....#...#.......#
    #....####...#...........###.....#..#####....#
    #...........................................#
    #...........................................#
    #...........................................#
    #############################################
    > PRINT tag 1 dock=Northeast
    ERR fit field 2: a word needs 9 columns, and there's room for 7

## Commands
A request is a line of words, quoted as in a shell. A reply is `OK …` or `ERR reason detail`, and a listing is `OK n …` followed by n lines. All sizes are in dots.

| Command | What it does |
|-|-|
| `COUNTER name first` | Adds a counter. Its numbers have as many digits as `first`, and it never wraps around |
| `TEMPLATE name width height` | Stores or replaces a template. A line for each field follows, and then `END` |
| `DELETE template` | Removes a template |
| `PRINT template quantity name=value…` | Queues a batch, and replies with its number. It's refused if any label wouldn't fit |
| `CANCEL batch` | Stops a batch |
| `STATUS` | `idle`, `printing`, `head_open`, `jammed`, `out_of_paper` or `wrong_stock`, and then the roll and the queue |
| `BATCH batch` | `queued`, `done` or `canceled`, with its counts of good and spoiled labels |
| `COUNTERS`, `TEMPLATES`, `BATCHES` | Lists them |
| `LABELS batch` | Lists the labels that have come out, both good and spoiled |
| `LABEL batch number` | Lists one label's rows, with `#` for a black dot |
| `OPEN`, `CLOSE` | Opens or closes the print head. Opening it clears a jam |
| `LOAD width height labels` | Replaces the roll, while the head is open |
| `JAM`, `RUNOUT` | Jams the paper, or ends the roll at once |

`OPEN`, `JAM`, `RUNOUT` and `CANCEL` spoil a label that's partly printed. Once a fault is cleared, the printer goes on by itself, and the spoiled label's serial number goes on the next good one.

src/rejection.stet explains each `reason`. The printer closes the connection after three: `unknown`, `too_long` and `busy`. After `ERR unsure` or no reply, look at `BATCHES` before you send a `PRINT` again.

## Fields
    TEXT x y width height text [scale=1] [align=left] [turn=0]
    BARS x y width height text [scale=1] [align=left] [turn=0]
    BOX x y width height [line=1]

The four numbers are the field's area, from the label's top left corner. `turn` is 0, 90, 180 or 270 degrees clockwise, and turns the content inside that area. `align` is `left`, `center` or `right`.

- **Text** is printable ASCII. A character is 5 by 9 dots with a gap of 1, all times `scale`. Lines wrap at spaces, and break at a line feed, which is written as in `$'one\ntwo'`.
- **Bars** are Code 39, for digits, capitals, spaces and `-.$/+%`. With the blank ends that a scanner needs, n characters take 16n + 51 dots, times `scale`.
- **Placeholders** work in both. `{name}` is a value from `PRINT`, `{#name}` is a counter's serial number, and `{#}` is the label's position in its batch, from 1. Write `{{` or `}}` for a brace.

## What's proved, and what's tested
Proved for every change to the printer, given that the store library works as it says:
- No two good labels that the printer holds have the same serial number from one counter. Each takes its counter's next number, and nothing else moves a counter, so none is skipped or used again.
- A label moves on or comes out good only if the head is closed, there's no jam, and the stock is the size that its batch needs. A half-printed label doesn't outlast a fault.
- A batch counts its good labels and no others.
- A label's record, and its batch's copy of the template and values, are never edited.

Proved of the layout:
- A label is laid out only if each field's area is on the label, and its content fits that area.
- Wrapping keeps every visible character, in order.
- No mark is clipped: each lands whole inside its field's area, however it's turned.

Checked as it runs: a counter never goes past its last number, and a fetched label still fits.

Only tested: that the dots spell the right text and serial number, that a field which does fit is accepted, that a batch's later labels fit if it was accepted, that a batch runs to its end, the speed, the protocol, and that what's confirmed survives a crash. The barcodes are read back by a test's own decoder, and haven't met a real scanner.
