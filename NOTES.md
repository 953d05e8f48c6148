# Notes

## Rules that must always hold
The only exceptions are those that README.md gives under "Limits".

1. A delivered file is what the instrument sent, trimmed to the length that it declared.
2. A block that's repeated after a lost reply is stored once, even when block numbers wrap around.
3. Control bytes inside a block's data never cancel a transfer.
4. A skipped block ends the file as failed. No byte of a failed or abandoned file is published, alone or as part of the next file.
5. Once an instrument is told that its file arrived, the file and its error history are on the disk, and nothing overwrites them.
6. An importer never sees a file in the inbox half written, or before its history is there.
7. While the server runs, a flat inbox gives no name twice, to a file or a history, unless the clock is set back.
8. A file's name can't put it outside the inbox. No instrument is sent another's file, and no file or history lands in another's folder.
9. A garbled reply never makes the server skip a block that it's sending, or send other data under the same number.
10. With `--short-blocks`, no block of data that the server sends has more than 128 bytes.
11. A file leaves its queue only after those very contents were confirmed, so one that the instrument canceled stays.
12. The server never loses a queued file. Even after a crash, it's whole in `queue/` or in `sent/`.

## Other rules
These are the ones that neither SPEC.md nor README.md gives.

### Receiving
- A new connection is invited every 3 seconds for a minute, and then closed. Every fourth invitation offers 8-bit sums in place of CRCs. The first header's checksum holds for the batch.
- A file with no block 0, or with no length in it, is refused, since it couldn't be trimmed.
- A file may have up to 1 GiB. Any greater length fails as `too_large`, however many digits it has, and the history leaves it out if it's 2^56 or more, or runs to the block's end. The inbox has no quota, and a full disk cancels the transfer.
- A name's drive is one ASCII letter and a colon at its very start. Any other colon that's left becomes `_`, and so do a leading dot and each byte that isn't printable ASCII. The history has the name as it was sent, with U+FFFD for what isn't UTF-8.
- A block counts only if nothing follows it. Anything but the block that's due is answered after a second of silence, and the end of a file that's arriving after a tenth of one. A line that never falls silent is answered after a minute, so long blocks need about 200 baud or more.
- Garbage before a block doesn't hide it, but a short block that follows garbage may be part of a long block's data. If a long block begins in that garbage, it counts as garbage too. Otherwise it's asked for again and taken the second time, or at once if it's due and no more than 1,024 bytes of the file are left. A file isn't refused just because such a block may have been taken for a real one.
- A block is asked for again after 10 seconds. The tenth error in a row, or the tenth repeat of one block, fails the file.
- A long block of data may be repeated as a short one with its first 128 bytes. Any other data under the last block's number counts as a skip.
- If the server seems to have missed such a repeat, it refuses the file's end, and the file fails as `doubled_data`. That takes two marks, and neither is enough alone. Either a short block within the declared length has the second 128 bytes of the long one before it, and the file runs 896 bytes or more past that length. Or a long block begins with the last 896 bytes of the long one before it, and a whole block of either size lies past that length.
- An instrument that starts another file before it has ended or canceled one fails the first, and is canceled. The failure is a skip, or `too_many_errors` if the new header has the other checksum. Where block 256, 512 and so on is due after a NAK, any header counts so, whatever fills it after its length, even one that would be refused as too large.
- A file's first EOT gets a NAK, and its second an ACK, unless a cancel came between them. A whole file with only one EOT fails, like any whose sender falls silent. An EOT before the declared length is an error. Blocks past that length are acknowledged and trimmed off.
- Between files, a header has ten tries of its own, with the batch's checksum, counted from the last ACK of the end before it. A cancel there only costs one of them. The last try, or the tenth repeat of that end, closes the connection.
- A file that's sent twice is delivered twice, under two ids, or in a flat inbox under two names.
- The connection closes 15 seconds after a batch's end, in case its last reply was lost. A new batch in that time is refused, and isn't recorded.
- A cancel is two CANs, and then nothing but CANs and backspaces, up to 32 bytes in all. It's answered like any error, since it may be all that's left of a block. It then stands, through any noise, until one of these happens:
  - The file's next block or a repeat of its last is acknowledged, and the file goes on. Before block 1, its own header is such a repeat.
  - Another file's header arrives by itself, with either checksum. The old file fails as `canceled`, the server sends no CANs, and that header at once begins a new batch with its checksum. But if it could be the old file's block 256, 512 and so on, it's a skip, and the batch is canceled. That's so if it has the old file's checksum, and either that block is due or it matches the one just taken.
  - The ten tries run out, which takes up to 90 seconds. If the last meets silence, the file fails as `canceled`, and the server sends no CANs and invites as on a new connection. Otherwise the sender may still be trying, so the file fails as `too_many_errors` and the batch is canceled.
  - The sender hangs up. The file fails as `canceled` if there has been only silence since the cancel, and otherwise as `disconnected`.

### A flat inbox
- A name is taken if it's in the inbox, or if the server has given it there since it started. A shutdown that cuts short the wait for one fails the file as `shutdown`.
- If a file fails after its history has appeared, the history is taken back. After a crash, or if the disk won't allow it, the next start does that, whatever its options are. Nothing else in an inbox is ever moved or removed, not even a history whose file an importer took.

### Sending
- A receiver has a minute to ask for the batch. After noise, a request counts only once the line has been silent for a second. It gets all the regular files in the order of their names, apart from hidden ones, and the outbox's stay there. A name goes as the bytes that it has on the disk.
- The receiver's request chooses the checksum. If it keeps refusing the first header, the two take turns, until an ACK or an invitation shows which one it accepted.
- Blocks are short until 32 in a row have met no error, and drop back to short when a block of data has had to be repeated. Long blocks of data need CRCs. A header is long only if it doesn't fit in a short block.
- A block is sent up to ten times. Each reply has 15 seconds, plus the time that the line needs for the block, which is measured from earlier ones. A line may be as slow as 110 baud.
- An ACK counts only by itself, or with one request after it. But any reply to the empty header that begins with an ACK accepts it, unless it's a cancel.
- A cancel, or text after the empty header's ACK, is acted on after a second of silence, or after a minute without one. These are the replies that cancel:
  - A cancel as a sender would say it, with or without an ACK before it. Before a receiver has asked for its batch, only this counts, and it closes the connection.
  - One that begins with two CANs, whatever follows.
  - A reply to a file's end that has two CANs in a row anywhere, which includes all that's heard until the next packet goes.
  - The empty header's ACK with two CANs in a row anywhere after it, even after text. A queue's last file then fails as `unconfirmed` at once.
- After a repeat, the server waits until the line could have carried every copy, and then for late replies, before it goes on. That includes a file's second end, since the NAK that asked for it may have been noise.
- An outbox file is recorded as sent as soon as its end is acknowledged, even if that ACK was noise and the instrument then cancels.
- A file that's changed in place while it's being sent is canceled, if its size or its time shows that.

### Named instruments
- The list has 1 to 32 instruments, each with a name of 1 to 32 lowercase letters, digits or hyphens. Blank lines are skipped, and so are those whose very first character is `#`.
- A bad list exits with 2, and gives its first bad line's number, before the data folder is touched. An unreadable list, one that the server could itself change, or a port that can't be opened exits with 1.
- A repeated name or address is bad, counting those of `--receive` and `--send`, however an IP address or a port is spelled. Port 0 means any free port, so it may repeat. Host names aren't looked up, so addresses that only overlap, such as `localhost:9010` and `127.0.0.1:9010`, exit with 1.
- An instrument's folders are made at the start, and are never removed.

### An instrument's queue
- A file that fails has no history in `sent/`. If one fails as `unconfirmed` while the next is being offered, that fails too, for the reason that the batch stopped.
- If a confirmed file has been replaced, changed or removed since it was opened, only its history goes to `sent/`, and whatever has its name stays. A new modification time counts as a change, and so do other contents under the old time.
- The batch goes on if a confirmed file can't be moved. One whose history can't be saved is still moved.
- A takeover may need more than 5 seconds if the disk does, to record, check and move the older batch's files. That batch is canceled and its connection closed, though one that has stopped reading may miss the CANs. A connection that's overtaken while it waits for the queue is canceled too, and no file fails. A connection that hasn't asked disturbs nothing.

### Both directions
- The protocol can't skip one file, so a failed file ends its batch. Earlier files stay delivered.
- A history lists its first 1,000 errors, and counts all of them.
- A shutdown cancels unfinished files, and records them as failed. After a crash they have no history, and the next start removes them.
- If the disk fails just as a file is published, the file stays in the inbox, but the instrument is canceled so that it sends again.
- One server at a time can use a data folder. What it saves is readable only by its own user.
