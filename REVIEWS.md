# Reviews

## 2027-01-07, second review, at 5edb265
One bug, which prints the wrong label without warning. The code hasn't changed since the review below, so that one's bug and questions still stand.

### Bug: a sender's next job overtakes the one that it has just sent
**Input.** Start the printer with its defaults, and load a 100x9 roll. One program connects, writes this job in one go, and closes without reading:

    TEMPLATE t 100 9
    TEXT 0 0 100 9 FRAGILE
    END
    PRINT t 1

Once it has closed, it connects again and sends the same job with `HEAVY` in place of `FRAGILE`.

**Right answer.** A label that says `FRAGILE`, and then one that says `HEAVY`. The whole first job had reached the printer before the second connection was opened. Rule 7 says that requests run "in order, even if I've hung up", and rule 5 that a label shows the template as it was when I asked for it. README.md lets you close without reading after such a job, and doesn't limit the order to one connection.

**What it did.** Both labels said `HEAVY` and were listed as good, in 20 of 20 runs. Nothing was logged. These pairs of jobs went wrong too, in 20 of 20 runs each:
- **A batch is lost.** The first job is `COUNTER c 001` and a new template `t` that uses it, and the second is `PRINT t 1`. No batch was queued, and the sender can't know.
- **Jobs are shuffled.** With a stored template, the first job has three `PRINT`s, with `v=A1` to `v=A3`, and the second has `v=B1` to `v=B3`. They printed as A1 B1 A2 B2, and then the last two.
- **From a shell.** The files `FRAGILE` and `HEAVY` hold the two jobs above, each with 20 lines of `PRINT t 1`, and bash sends them by `for f in FRAGILE HEAVY; do cat $f > /dev/tcp/127.0.0.1/9100; done`. Only 2 to 4 of the first job's 20 labels said `FRAGILE`. This one ran at `--speed 1000000`.

It needs the second job to arrive while the first is still running. Here a change took about 0.15 ms to save, and jobs of 50 `PRINT`s went wrong in all 10 runs with a pause of 5 ms between them, and in none with 100 ms. All went well with both jobs on one connection, with a sender that read its replies before closing, and with one request on each connection.

### For the owner to decide
1. **Should a job go on after a refusal that its sender will never read?** An earlier ticket says so, but it can print a wrong label or lose some, and nothing is logged. Both jobs were closed unread.
   - A job replaced template `t` with one that says `Müller`, and then had `PRINT t 1`. The template was refused, and a good label came out with the old template's text.
   - A job of 150 lines of `PRINT t 1 v=N`, for 100x400 labels, gave 100 batches. It has only 2,290 bytes, well within README.md's 32 KB, but the queue was full.
2. **Should `{%}` be refused, or skip the spaces, when a number is written in groups?** With a counter at 000000008, the text `(00) 0 0614141 {#s}{%}` ends in 6, while the bars of `(00)00614141{#s}{%}` on the same label end in 1. That follows the rule about an unbroken run of digits. But SSCCs are often spaced like that under their bars, and the printed one is then invalid, with no warning.
3. **Should old batches be forgotten when memory is short?** README.md says that running out can make the printer refuse a request, but it can also stop it for good, since no command removes an ended batch. With `STET_MEMORY=64M`, I printed one label at a time from a template of 100 lines like `TEXT 0 10 800 9 "Item {i1} qty {q1} of {#}"`. After 813 batches, `PRINT` got `ERR down`. Waiting and five restarts made room for only six more, and accepted batches stayed `stalled` until a restart. `DELETE` made a little room, and 128 MB cured it. With templates of 16 KB, the refusals began at batch 490 with 256 MB, and at 982 with 512 MB.

### What I tried
Apart from the above, all of this went as the documents say.
- A shutdown in the middle of jobs of up to 1,500 changes, whose senders had closed, reset, half closed or stayed. Every request ran.
- One-request jobs that were closed unread: 9,000 in a burst, 3,000 with only 256 file descriptors, 200 while the process was paused, and about 1,100 during each of three costly crowds. None was lost.
- Data from four earlier versions, back to the first, each killed or shut down with batches waiting. Old labels and their reprints were the same dot for dot, and the serial numbers went on. Each old version refuses to start on the new data.
- 250,000 labels in as little as 32 MB, and a slow fetch of a label whose batch was forgotten meanwhile.
- The paper's speed under floods of requests, and a jam that's read after the process was paused for 4 s.
- 2,770 randomly quoted values, read back from the dots and compared with bash. They differed only where bash gives `$` another meaning, as in `$x` and `$"…"`.
- First lines that resemble HTTP, a byte order mark, the replies that come before `too_long` and `unknown`, bad options, and a data folder that holds other files.

## 2027-01-07, at 020370a
One bug, which shows only when memory is limited. I found none in what's printed, counted or reprinted.

### Bug: fetches that come together are reset with no reply, and the rest of their jobs is lost
**Input.** Start the printer with `STET_MEMORY=256M`, as in a small container, and `--speed 1000000`. Send `TEMPLATE b 2400 2400`, `BOX 0 0 2400 2400`, `END`, `OPEN`, `LOAD 2400 2400 1000000`, `CLOSE` and `PRINT b 1`, and let it print. Then 60 clients connect at once, and each writes `LABEL 1 1` and `COUNTER jN 1`, with its own N. Each stays connected and reads its replies at about 6 MB a second (240,100 bytes, and then a pause of 40 ms).

**Right answer.** 60 labels and 60 counters. These clients use README.md's "safe way to send any job". NOTES.md says that a fetch waits its turn, and rule 7 that every whole request runs. At worst a client should be told `ERR busy`.

**What it did.** In each of six runs, 29 to 31 of the 60 connections were reset with no reply, and their `COUNTER` never ran. The log has `task stopped: Memory: there isn't enough memory left to copy its data`. With 30 clients, one was reset in each of three runs.

With `STET_MEMORY=1G` and 200 clients, none was reset, but up to 55 of the `COUNTER`s got `ERR down`, and so did a `PRINT` from a client that fetched nothing. The log says `memory is full, so nothing was saved`, though the printer held next to no data. All went well with 200 clients and no limit, with clients that stayed connected and read at full speed, and with 300 clients and an 812x1218 label at 256 MB.

### For the owner to decide
1. **Should a job go on when its sender has closed and a fetch has to wait for memory?** NOTES.md lets that end the job, but rule 7 doesn't, and README.md says that you can close without reading after a job of up to 32 KB. With the setup above, 50 clients sent those two lines and closed at once. Only 18 to 24 of the counters were added, and the senders can't know. Clients that closed only their sending side got `ERR busy`.
2. **Should a label with a serial number be reprintable?** It gets `ERR serials`, as NOTES.md's first open question says. So a torn carton label whose SSCC comes from a counter can't be replaced with the same number, though the ticket asks for any good label.
3. **Should an old label with a field in its barcode's area be reprintable?** It gets `ERR fit`, as the second open question says, while a waiting batch of the same template still prints.
4. **Is it acceptable that a damaged or swapped data folder can lose confirmed batches, and give out their serial numbers again?** Both cases are the store library's behavior, and need someone or something to touch the files.
   - I printed two batches of 20, killed the printer, and cut `state.1` to half of its data. It started without batch 2, and with the counter back at 021. Only a line in the log about `state.torn` told of it. After a clean stop, it refuses a cut file with exit code 4.
   - I moved the folder while the printer ran, and put a copy in its place. A `PRINT` just afterward got `OK 2` and printed 003 and 004, and later ones got `ERR down`. After a restart on the copy, batch 2 was gone and the counter was at 003.

The other gaps that the documents name are as described, and earlier tickets settled them: (02) is accepted without (37), old batches are forgotten, and a 205 KB job that's closed unread loses its end.

### What I tried
- About 30,000 random text, Code 39, Code 128 and GS1-128 fields, at every turn and alignment and at the edge of fitting, against a model in Python with its own barcode tables. Every refusal and every fetched label agreed, and each reprint matched its original.
- Six clients printing, reprinting, canceling and causing faults for 80 s, through 44 kills and shutdowns. No confirmed batch was lost or short, no serial number was repeated or skipped, and every good reprint matched.
- Faults at random times stopped within a row of the right one. Labels of 1 to 1,200 rows came out at the set speed.
- Odd quoting, bytes and numbers, lines at the size limit, a counter's last number, an HTTP request, a template with a pause of 100 s in it, and an idle connection.
- 1,000 templates of 16 KB, 1,000 batches of them and then 120,000 labels. The templates and batches took 1.1 GB of memory, and a restart with them took under 2 s.
- Writes that fail for a while, a second printer on the same folder or on a link to it, each data file removed, cut or altered, and data from the earlier version.
