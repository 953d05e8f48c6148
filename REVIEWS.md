# Reviews

## 2027-01-07, of 63abb4a
I ran the built server over real sockets, and found three bugs. None of them changes a file's contents. The first two cases under "For the owner to decide" can do more harm than any of them.

Tried, and found right:
- Repeats at blocks 255 to 257 and 512, a skip, empty files, 1,170 errors in one file, 1 GiB (slow/largest.sh), and a header that declares one byte more.
- 32 queues piped into the server's own receiving ports, through a relay that flips, drops, adds and delays bytes. Their data had zeros, control bytes and whole blocks. None of the 776 files that arrived was wrong or came twice, and none left its queue without arriving.
- A kill or an I/O error at the renames of a delivery, with and without `--flat-inbox`, at those of a queue's move, and at some syncs, each followed by a restart.
- Names with each byte from 1 to 255, odd names, links and pipes in a queue, a file replaced as it goes, a takeover, and an inbox that's moved away.
- 400 strangers, a second server on one data folder, a shutdown while busy, and a list that's linked into the data folder.

### Bugs, worst first
1. **A name loses everything up to its last colon.**
   - Input: one batch of `GC1 2027-01-07 08:42:10.csv`, `pH 7 1:10.csv` and `pH 9 1:10.csv`.
   - Right answer: each keeps its name, perhaps with `_` for a colon. NOTES.md says that a name loses "its folders and drive", and a time or a ratio is neither.
   - What it did: all three were delivered as `10.csv`, or in a flat inbox as `T_10.csv`, with no warning. Only their histories say which sample is which.
2. **After one byte of noise, a receiver that asks more than once a second is never answered.**
   - Input: with a file in the outbox, connect to `--send`, send one zero byte, and 0.3 s later begin to send a `C` every 0.5 s, or every 0.9 s.
   - Right answer: the first header, within seconds. SPEC.md says that the server recovers its place after noise, and NOTES.md gives a receiver a minute to ask. Without the zero byte the header comes at once, and with a `C` every 3 s it comes after 3 s.
   - What it did: it sent nothing for the whole minute, and closed the connection.
3. **A long header that's repeated as a short one cancels the batch.**
   - Input: block 0 of 1,024 bytes, with `R.DAT`, the length 300 and zeros. Its reply is lost, so the instrument drops to short blocks and sends the first 128 bytes as block 0 again.
   - Right answer: ACK and `C`, and the file goes on. NOTES.md says "A long block may be repeated as a short one with its first 128 bytes", and nothing was skipped.
   - What it did: it sent eight CANs, and recorded `skipped_block`.

### For the owner to decide
README.md or NOTES.md names each of these, apart from the last two. I saw them all.

1. **A file can be delivered with 896 bytes twice, though every byte reached the server undamaged.** Send 2,150 random bytes: long block 1, its short repeat 0.2 s later, and 0.3 s after that long blocks 2 and 3, from byte 128. An instrument does that if it hears a stray byte just before block 1's ACK. The file was acknowledged and delivered, wrong from byte 1,024 on, and its history had just one `garbage_before_block`. You accepted this gap for a repeat that the server misses, and README.md says that it "can't be told from a file whose data repeats". But here the whole repeat arrived, with a good CRC. Should this case still get through?
2. **A quick importer can overwrite its own results.** I sent `RUN0/DATA.CSV` to `RUN3/DATA.CSV` in one batch to a flat inbox. The importer looked every 20 ms, and moved each file and its history to an archive, as README.md allows. All four got the name `20270107-085007_DATA.CSV`, so the archive kept one of four acknowledged results. Bug 1 makes equal names likelier. Should a name be given only once?
3. **An instrument can believe that a failed file arrived.** It repeats block 1, pauses 1.5 s, and is then one ACK ahead. It takes its last block's ACK for its end's, and ends the batch. All the data had come, but the file failed as `skipped_block`. The CANs came only after its empty header.
4. **A block inside a block can be delivered in its place.** Long block 2 held a whole short block 2, and only that part arrived. The file was delivered with the wrong bytes. This needs both such data and such a loss.
5. **A good file of zeros can fail as `doubled_data`.** So did 2,048 zeros in two long blocks with a spare block of padding, which would happen on every try. So did 1,252 zeros sent as a long block, a short one after a NAK, and a long one.
6. **A queued file can be confirmed wrongly.** With an empty file, one ACK of noise for its end and the instrument's ACK of a supposed repeat moved it to `sent/`. It's still whole there.
7. **A long block that's refused is never shortened.** It went ten times, and the file failed. `--short-blocks` avoids that.
8. **An instrument that restarts without canceling, and takes the NAK as an offer of sums,** has its header refused eight times before it's canceled. The old file fails as `too_many_errors`, where NOTES.md says skipped.
9. **An inbox can't be a link to a folder outside the data folder,** such as one that an importer already watches. The server refuses to start, and says why, but README.md doesn't warn of it.

## 2027-01-07, second review, of 5e72442
The code is the same as above, so those findings stand. I looked at instruments that restart, cancel or print text, at the start and end of a batch, and at the server's surroundings. I ran the built server over real sockets, against instruments that I scripted, and found four more bugs. The first delivers wrong data without warning.

Tried, and found right:
- 200 instruments that share no code with the server, at 2,400 to 38,400 baud, with either checksum and bytes flipped, lost and added both ways. All 400 files in each direction arrived exactly.
- A queue of 5,000 files, the start of a batch from an outbox of 200,000, and 3,000 hang-ups partway through a file, which leaked no memory or descriptors.
- A limit on file size, a limit of 128 descriptors, and lengths that are huge, signed or oddly written.
- `inbox/`, `failed/`, `sent/`, `queue/` or `partial/` removed while running, and a start with stray files or a removed instrument's draft in `partial/`.
- A queued file that's read, linked or given a new mode as it goes, or swapped before its turn for a pipe, a folder or a link into another queue.
- Lists with a byte order mark, odd line ends, and one address spelled two ways.

### Bugs, worst first
1. **An abandoned file is delivered, finished with the next file's bytes.** This needs a restart just after block 255, and a header that isn't filled with zeros.
   - Input: an instrument uses 8-bit sums, and fills its header with `0x1A` or spaces after `NAME\0LENGTH\0`, which the server accepts. It sends 255 short blocks of `A.DAT`, of 40,000 bytes, and restarts without canceling. At the next NAK it sends the header of `B.DAT`, of 10,000 bytes, and at the NAK after that, B's blocks and its end.
   - Right answer: `A.DAT` fails as `skipped_block`, as it does with a filler of zeros, or after 254 blocks. Rule 8 in NOTES.md says that no byte of an abandoned file is published, and "What the protocol can't rule out" doesn't list this case.
   - What it did: it acknowledged everything, and delivered `A.DAT` with 32,640 bytes of A, then B's header, then 7,232 bytes of B. Its history had two timeouts and no failure. `B.DAT` was neither delivered nor recorded as failed.
2. **A file that the instrument canceled can leave its queue as confirmed.**
   - Input: queue `M` for gc1. Answer its EOT with eight CANs, and within a second print `Disk full\r\n`, or ask for a new batch with `C`. In the new batch, acknowledge the stray EOT, as this server does between files, and then the header. The line has no noise.
   - Right answer: `M` fails as `canceled` and stays in the queue, as it does if a second of silence follows the CANs. Rule 11 lets only a confirmed file leave, and "When a file can be confirmed wrongly" has no case of a file that was refused.
   - What it did: it recorded a `garbled_reply`, sent the EOT again, and moved `M` to `sent/` with no failure. When the instrument stayed silent after its message, the server sent nine more EOTs, and after 137 s recorded `too_many_errors`.
3. **A file that's changed in place can go out as a mix of two versions, and be recorded as sent.**
   - Input: `outbox/M` has 2,000 `A`. After its block 5, `cp -p` a file of 2,000 `B` with the same modification time over it. It's the same if a program that has already written the file through a mapping writes it again.
   - Right answer: a cancel, and `file_changed`. NOTES.md says "A file that's changed in place while it's being sent is canceled."
   - What it did: the instrument got 640 `A` and 1,360 `B`, and a normal end. The history in `sent/` and the log showed nothing wrong. With `cp -p` in a queue, the instrument got the same mix and `sent/` the same history, but the log noted a change and the file stayed queued.
4. **One byte of noise after a batch's end makes the next batch fail, with no record.**
   - Input: end a batch on `--receive`, and send one zero byte 0.5 s after its last ACK. The instrument is by then waiting to send its next batch. The server sends a NAK, which is an offer of sums, so the instrument answers with a header that has one.
   - Right answer: the second batch arrives, as it does without that byte, once the connection has closed and the adapter has connected again. SPEC.md says that the server recovers its place after noise.
   - What it did: it refused nine undamaged copies of the header, and hung up at the tenth. A header with a CRC got eight CANs. Neither `failed/` nor the log had anything about it.

### For the owner to decide
1. **An instrument that prints a message straight after its last ACK gets its last file on every connection.** I sent the ACK of the empty header and `Done\r\n` in one packet, as an adapter that gathers bytes would. Three batches in a row each sent `M`, failed it as `unconfirmed` and left it queued. Left connected, the server sent the empty header nine more times in 136 s. With 10 ms between the ACK and the text, the file was confirmed. README.md warns only of an ACK that "never arrives". Should an ACK with text after it end a batch?
2. **Errors in a batch's first header can make the server silent for so long that the instrument gives up.** On a fast line, I refused it four times, 3 s apart, and then accepted it. Block 1 came 49 s later, and after eight refusals 112 s later. The same four refusals of a second header cost 13 s. An instrument that asks ten times, 3 s apart, canceled first. NOTES.md names this wait, which protects slow lines, but not how long it can be.
3. **Ids and `started` go by when the server began to wait for a file.** One adapter connected and sent its file 30 s later, and another connected just after it and sent at once. The later file's folder sorted first, and its history began 30 s before its header. README.md says that "ids sort by time", so an importer that remembers the last id it took would miss that file.
