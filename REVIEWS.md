# Reviews

## 2027-01-07, at 020370a
One bug, which shows only when memory is limited. I found none in what's printed, counted or reprinted.

### Bug: fetches that come together are reset with no reply, and the rest of their jobs is lost
**Input.** Start the printer with `STET_MEMORY=256M`, as in a small container, and `--speed 1000000`. Send `TEMPLATE b 2400 2400`, `BOX 0 0 2400 2400`, `END`, `OPEN`, `LOAD 2400 2400 1000000`, `CLOSE` and `PRINT b 1`, and let it print. Then 60 clients connect at once, and each writes `LABEL 1 1` and `COUNTER jN 1`, with its own N. Each stays connected and reads its replies at about 6 MB a second (240,100 bytes, and then a pause of 40 ms).

**Right answer.** 60 labels and 60 counters. These clients use README.md's "safe way to send any job". NOTES.md says that a fetch waits its turn, and rule 7 that every whole request runs. At worst a client should be told `ERR busy`.

**What it did.** In each of six runs, 29 to 31 of the 60 connections were reset with no reply, and their `COUNTER` never ran. The log has `task stopped: Memory: there isn't enough memory left to copy its data`. With 30 clients, one was reset in each of three runs.

With `STET_MEMORY=1G` and 200 clients, none was reset, but up to 55 of the `COUNTER`s got `ERR down`, and so did a `PRINT` from a client that fetched nothing. The log says `memory is full, so nothing was saved`, though the printer held next to no data. All went well with 200 clients and no limit, with clients that stayed connected and read at full speed, and with 300 clients and an 812x1218 label at 256 MB.

### For the owner to decide
1. **Should a job go on when its sender has closed and a fetch has to wait for memory?** NOTES.md lets that end the job, but rule 7 doesn't, and README.md says that you can close without reading after a job of up to 32 KB. With the setup above, 50 clients sent those two lines and closed at once. Only 18 to 24 of the counters were added, and the senders can't know. Clients that closed only their sending side got `ERR busy`.
2. **Should a label with a serial number be reprintable?** It gets `ERR serials`, as NOTES.md's first open question says. So a torn carton label whose SSCC comes from a counter can't be replaced with the same number, though the ticket asks for any good label.
3. **Should an old label with a field in its barcode's area be reprintable?** It gets `ERR fit`, as the second open question says, while a waiting batch of the same template still prints.
4. **Is it acceptable that a damaged or swapped data folder can lose confirmed batches, and give out their serial numbers again?** Both cases are the store library's behavior, and need someone or something to touch the files.
   - I printed two batches of 20, killed the printer, and cut `state.1` to half of its data. It started without batch 2, and with the counter back at 021. Only a line in the log about `state.torn` told of it. After a clean stop, it refuses a cut file with exit code 4.
   - I moved the folder while the printer ran, and put a copy in its place. A `PRINT` just afterward got `OK 2` and printed 003 and 004, and later ones got `ERR down`. After a restart on the copy, batch 2 was gone and the counter was at 003.

The other gaps that the documents name are as described, and earlier tickets settled them: (02) is accepted without (37), old batches are forgotten, and a 205 KB job that's closed unread loses its end.

### What I tried
- About 30,000 random text, Code 39, Code 128 and GS1-128 fields, at every turn and alignment and at the edge of fitting, against a model in Python with its own barcode tables. Every refusal and every fetched label agreed, and each reprint matched its original.
- Six clients printing, reprinting, canceling and causing faults for 80 s, through 44 kills and shutdowns. No confirmed batch was lost or short, no serial number was repeated or skipped, and every good reprint matched.
- Faults at random times stopped within a row of the right one. Labels of 1 to 1,200 rows came out at the set speed.
- Odd quoting, bytes and numbers, lines at the size limit, a counter's last number, an HTTP request, a template with a pause of 100 s in it, and an idle connection.
- 1,000 templates of 16 KB, 1,000 batches of them and then 120,000 labels. The templates and batches took 1.1 GB of memory, and a restart with them took under 2 s.
- Writes that fail for a while, a second printer on the same folder or on a link to it, each data file removed, cut or altered, and data from the earlier version.
