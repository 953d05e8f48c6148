# Notes

## Rules that must always hold
The only exceptions are those that README.md gives under "Limits".

1. A delivered file is what the instrument sent, trimmed to the length that it declared.
2. A block that's repeated after a lost reply is stored once, even when block numbers wrap around.
3. Control bytes inside a block's data never cancel a transfer.
4. A skipped block ends the file as failed, and no part of a failed file is published.
5. Once an instrument is told that its file arrived, the file and its error history are on the disk, and nothing overwrites them.
6. A garbled reply never makes the server skip a block that it's sending, or send other data under the same number.
7. A file's name can't put it outside the inbox.
8. No byte of an abandoned file is published, alone or as part of the next file.
9. With `--short-blocks`, no block of data that the server sends has more than 128 bytes.
10. No instrument is sent another's file, and no file or history lands in another's folder.
11. A file leaves its queue only after those very contents were confirmed.
12. The server never loses a queued file. Even after a crash, it's whole in `queue/` or in `sent/`.
13. An importer never sees a file in the inbox half written, or before its history is there.
14. A file that the instrument canceled stays in its queue.
15. While the server runs, a flat inbox gives no name twice, to a file or a history, unless the clock is set back.

## Other rules
### Receiving
- A new connection is invited every 3 seconds for a minute, and then closed. Every fourth invitation offers 8-bit sums in place of CRCs. The first header's checksum holds for the batch.
- A file with no block 0, or with no length in it, is refused, since it couldn't be trimmed.
- A block counts only if nothing follows it. Anything but the block that's due is answered after a second of silence, and the end of a file that's arriving after a tenth of one. A line that never falls silent is answered after a minute, so long blocks need about 200 baud or more.
- A short block that follows garbage may be part of a long block's data. If a long block begins in that garbage, it counts as garbage too. Otherwise it's asked for again and taken the second time, or at once if it's due and no more than 1,024 bytes of the file are left. A file isn't refused just because such a block may have been taken for a real one.
- A block is asked for again after 10 seconds. The tenth error in a row, or the tenth repeat of one block, fails the file.
- A long block of data may be repeated as a short one with its first 128 bytes, but a long header may not. Any other data under the last block's number counts as a skip.
- If a short block has the second 128 bytes of the long one before it, and the file runs 896 bytes or more past its length, the server has probably missed such a repeat. It refuses the file's end, and the file fails as `doubled_data`.
- So does a file in which a long block begins with the last 896 bytes of the long block before it, if a whole block of either size lies past its length. Neither mark is enough alone, and a good file that has both fails too.
- A short block past the declared length is no mark of doubled data, even if it has the second 128 bytes of the long one before it. It still counts as a whole block past that length.
- An instrument that starts another file before it has ended or canceled one fails the first, and is canceled. The failure is a skip, or `too_many_errors` if the new header has the other checksum.
- Block 256, 512 and so on count as a skip if they're due, follow a NAK, and would be accepted as a file's header, whatever fills it after the length. So does one that would be refused only as too large. A good file whose data looks so at that moment fails too.
- A cancel is answered like any error, since it may be all that's left of a block. It stands, through any noise, until the file's next block or a repeat of its last one is acknowledged. Then the file goes on.
- If another file's header arrives by itself while a cancel stands, with either checksum, the old file fails as `canceled`. The header is accepted at once, and begins a new batch with its checksum. The server sends no CANs.
- If that header could be the old file's block 256, 512 and so on, it's a skip, and the batch is canceled. That's so if it has the old file's checksum, and either that block is due or it matches the one just taken. Before block 1, the old file's own header is just a repeat.
- With no header, a cancel takes effect when the last of the ten tries meets silence, which takes up to 90 seconds. The server then sends no CANs, and invites as it does on a new connection. It also takes effect if the sender's next act is to hang up.
- So a cancel, then noise and then silence counts as a cancel. But if the tenth error itself is anything but silence, the sender may still be trying. Then the file fails as `too_many_errors` and the batch is canceled.
- A cancel between files doesn't let a new batch change its checksum. The server asks nine more times with the batch's checksum, and then closes the connection.
- A file's first EOT gets a NAK, and its second an ACK, unless a cancel came between them. A whole file with only one EOT fails, like any whose sender falls silent. An EOT before the declared length is an error. Blocks past that length are acknowledged and trimmed off.
- Between files, a header has ten tries of its own, counted from the last ACK of the end before it. The tenth repeat of that end closes the connection.
- A file may have up to 1 GiB. Any greater length fails as `too_large`, however many digits it has, and the history leaves it out if it's 2^56 or more, or runs to the block's end. The inbox has no quota, and a full disk cancels the transfer.
- A name loses only its folders and its drive, and is cut to 200 bytes. A drive is one ASCII letter and a colon at the name's very start. Any other colon that's left becomes `_`, and so do a leading dot and each byte that isn't printable ASCII. The history has the name as it was sent, with U+FFFD for what isn't UTF-8.
- A file that's sent twice is delivered twice, under two ids, or in a flat inbox under two names.
- The connection closes 15 seconds after a batch's end, in case its last reply was lost. Noise in that time gets a NAK, and a new batch is refused and isn't recorded.

### A flat inbox
- With `--flat-inbox`, a file goes straight into its inbox, whether that of `--receive` or a named instrument's, as `YYYYMMDD-HHMMSS_NAME`. That's the time of its delivery in UTC, and its safe name. Its history has that whole name with `.history.json` added.
- A name is taken if it's in the inbox, or if the server has given it there since it started, even if an importer has freed it.
- If either name is taken, the file and its ACK wait for the next second in which both are free. An instrument waits only about 10 seconds for its ACK, so after 5 the file is delivered as `YYYYMMDD-HHMMSS-XXXXXXXX_NAME`, with the last 8 digits of its transfer's id. A shutdown that cuts the wait short fails it as `shutdown`.
- The history appears just before its file. If the file then fails, the history is taken back. After a crash, or if the disk won't allow it, the next start does that, with or without the option. Nothing else in an inbox is ever moved or removed, not even a history whose file an importer took.

### Sending
- A receiver has a minute to ask for the batch. After noise, a request counts only once the line has been silent for a second. Every receiver gets all the outbox's regular files in the order of their names, apart from hidden ones, and they stay there. A name goes as the bytes that it has on the disk.
- The receiver's request chooses the checksum. If it keeps refusing the first header, the two take turns, until an ACK or an invitation shows which one it accepted.
- Blocks are short until 32 in a row have met no error, and drop back to short when a block of data has to be repeated. A block keeps its size while it's repeated. Long blocks need CRCs.
- With `--short-blocks`, every block of data is short. With or without it, a header is long only if it doesn't fit in a short block.
- A block is sent up to ten times. Each reply has 15 seconds, plus the time that the line needs for the block, which is measured from earlier ones. A line may be as slow as 110 baud.
- A reply that begins with two CANs is a cancel, whatever follows, and so is an ACK with nothing but a cancel after it. So is a reply to a file's end that has two CANs in a row anywhere, which includes all that's heard until the next packet goes. A cancel is acted on after a second of silence, or after a minute without one.
- A reply to the empty header that begins with an ACK accepts it, whatever follows, unless it has two CANs in a row. Then it's a cancel, even with text between the ACK and the CANs, so a queue's last file fails as `unconfirmed` at once. Text after that ACK is judged after the same wait as a cancel. Any other packet's ACK counts only by itself, or with one request after it.
- After a repeat, the server waits until the line could have carried every copy, and then for late replies, before it goes on. That includes a file's second end, since the NAK that asked for it may have been noise. After a batch's first header, the wait can take minutes.
- An outbox file is recorded as sent as soon as its end is acknowledged, even if that ACK was noise and the instrument then cancels.
- A file that's changed in place while it's being sent is canceled, if its size or its time shows that. Otherwise it may go as a mix of two versions. To replace one, write it under a hidden name and rename it.

### Named instruments
- The list is read once, at the start. It has 1 to 32 instruments, each with a name of 1 to 32 lowercase letters, digits or hyphens, an address to receive on, and perhaps one to send on. Blank lines are skipped, and so are those whose very first character is `#`.
- The list can't be inside the data folder, since it decides which ports the server may open. One that the server could itself change is refused, with exit code 1.
- A bad list exits with 2, and gives its first bad line's number, before the data folder is touched. An unreadable list, or a port that can't be opened, exits with 1.
- A repeated name or address is bad, counting those of `--receive` and `--send`, however an IP address or a port is spelled. Port 0 means any free port, so it may repeat. Host names aren't looked up, so addresses that only overlap, such as `localhost:9010` and `127.0.0.1:9010`, exit with 1.
- Each instrument's files and histories go in `instruments/NAME/`, which is made at the start and never removed, and its histories name it. The other rules hold on its ports, with its queue for the outbox, except as follows.

### An instrument's queue
- A file is confirmed when its end has been acknowledged and the instrument then accepts the next header, which may be the empty one. It then moves at once to `sent/ID/`, under its own name, and its history is `sent/ID.history.json`.
- If the batch stops between those two, for any reason but a crash, the file fails as `unconfirmed`. If another file was being offered, that fails too, for the reason that the batch stopped. A file that fails stays in the queue, and has no history in `sent/`.
- If a confirmed file has been replaced, changed or removed since it was opened, only its history goes to `sent/`, and whatever has its name stays. A new modification time counts as a change, and so do other contents under the old time.
- If a confirmed file can't be moved, it stays, its history still goes to `sent/`, the log says so, and the batch goes on. One whose history can't be saved is still moved.
- A queue goes to one connection at a time. Another that asks for it takes over within 5 seconds, unless the disk needs longer to record, check and move the older batch's files. That batch is canceled and its connection closed, and the file that it was sending fails as `superseded`. One that has stopped reading may miss the CANs. A connection that's overtaken while it waits for the queue is canceled too, and no file fails. A connection that hasn't asked disturbs nothing.

### Both directions
- The protocol can't skip one file, so a failed file ends its batch. Earlier files stay delivered.
- A history lists its first 1,000 errors, and counts all of them.
- A shutdown cancels unfinished files, and records them as failed. After a crash they have no history, and the next start removes them.
- If the disk fails just as a file is published, the file stays in the inbox, but the instrument is canceled so that it sends again.
- One server at a time can use a data folder. What it saves is readable only by its own user.
