# Reviews

## 2027-01-07, of 63abb4a
I ran the built server over real sockets, and found three bugs. None of them changes a file's contents. The first two cases under "For the owner to decide" can do more harm than any of them.

Tried, and found right:
- Repeats at blocks 255 to 257 and 512, a skip, empty files, 1,170 errors in one file, 1 GiB (slow/largest.sh), and a header that declares one byte more.
- 32 queues piped into the server's own receiving ports, through a relay that flips, drops, adds and delays bytes. Their data had zeros, control bytes and whole blocks. None of the 776 files that arrived was wrong or came twice, and none left its queue without arriving.
- A kill or an I/O error at the renames of a delivery, with and without `--flat-inbox`, at those of a queue's move, and at some syncs, each followed by a restart.
- Names with each byte from 1 to 255, odd names, links and pipes in a queue, a file replaced as it goes, a takeover, and an inbox that's moved away.
- 400 strangers, a second server on one data folder, a shutdown while busy, and a list that's linked into the data folder.

### Bugs, worst first
1. **A name loses everything up to its last colon.**
   - Input: one batch of `GC1 2027-01-07 08:42:10.csv`, `pH 7 1:10.csv` and `pH 9 1:10.csv`.
   - Right answer: each keeps its name, perhaps with `_` for a colon. NOTES.md says that a name loses "its folders and drive", and a time or a ratio is neither.
   - What it did: all three were delivered as `10.csv`, or in a flat inbox as `T_10.csv`, with no warning. Only their histories say which sample is which.
2. **After one byte of noise, a receiver that asks more than once a second is never answered.**
   - Input: with a file in the outbox, connect to `--send`, send one zero byte, and 0.3 s later begin to send a `C` every 0.5 s, or every 0.9 s.
   - Right answer: the first header, within seconds. SPEC.md says that the server recovers its place after noise, and NOTES.md gives a receiver a minute to ask. Without the zero byte the header comes at once, and with a `C` every 3 s it comes after 3 s.
   - What it did: it sent nothing for the whole minute, and closed the connection.
3. **A long header that's repeated as a short one cancels the batch.**
   - Input: block 0 of 1,024 bytes, with `R.DAT`, the length 300 and zeros. Its reply is lost, so the instrument drops to short blocks and sends the first 128 bytes as block 0 again.
   - Right answer: ACK and `C`, and the file goes on. NOTES.md says "A long block may be repeated as a short one with its first 128 bytes", and nothing was skipped.
   - What it did: it sent eight CANs, and recorded `skipped_block`.

### For the owner to decide
README.md or NOTES.md names each of these, apart from the last two. I saw them all.

1. **A file can be delivered with 896 bytes twice, though every byte reached the server undamaged.** Send 2,150 random bytes: long block 1, its short repeat 0.2 s later, and 0.3 s after that long blocks 2 and 3, from byte 128. An instrument does that if it hears a stray byte just before block 1's ACK. The file was acknowledged and delivered, wrong from byte 1,024 on, and its history had just one `garbage_before_block`. You accepted this gap for a repeat that the server misses, and README.md says that it "can't be told from a file whose data repeats". But here the whole repeat arrived, with a good CRC. Should this case still get through?
2. **A quick importer can overwrite its own results.** I sent `RUN0/DATA.CSV` to `RUN3/DATA.CSV` in one batch to a flat inbox. The importer looked every 20 ms, and moved each file and its history to an archive, as README.md allows. All four got the name `20270107-085007_DATA.CSV`, so the archive kept one of four acknowledged results. Bug 1 makes equal names likelier. Should a name be given only once?
3. **An instrument can believe that a failed file arrived.** It repeats block 1, pauses 1.5 s, and is then one ACK ahead. It takes its last block's ACK for its end's, and ends the batch. All the data had come, but the file failed as `skipped_block`. The CANs came only after its empty header.
4. **A block inside a block can be delivered in its place.** Long block 2 held a whole short block 2, and only that part arrived. The file was delivered with the wrong bytes. This needs both such data and such a loss.
5. **A good file of zeros can fail as `doubled_data`.** So did 2,048 zeros in two long blocks with a spare block of padding, which would happen on every try. So did 1,252 zeros sent as a long block, a short one after a NAK, and a long one.
6. **A queued file can be confirmed wrongly.** With an empty file, one ACK of noise for its end and the instrument's ACK of a supposed repeat moved it to `sent/`. It's still whole there.
7. **A long block that's refused is never shortened.** It went ten times, and the file failed. `--short-blocks` avoids that.
8. **An instrument that restarts without canceling, and takes the NAK as an offer of sums,** has its header refused eight times before it's canceled. The old file fails as `too_many_errors`, where NOTES.md says skipped.
9. **An inbox can't be a link to a folder outside the data folder,** such as one that an importer already watches. The server refuses to start, and says why, but README.md doesn't warn of it.
