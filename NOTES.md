# Notes

## Open questions
- **Should a cancel, then noise and then silence count as a cancel?** It does, so that noise doesn't stop an instrument that's waiting for a C. But if the tenth error itself is anything but silence, the sender may still be trying, and rule 3 comes first. Then the file fails as `too_many_errors` and the batch is canceled.
- **Should a cancel between files let a new batch change its checksum?** It doesn't, since no file is open. The server asks nine more times with the batch's checksum, and then closes the connection.

## Rules that must always hold
1. A delivered file is what the instrument sent, trimmed to the length that it declared.
2. A block that's repeated after a lost reply is stored once, even when block numbers wrap around.
3. Control bytes inside a block's data never cancel a transfer.
4. A skipped block ends the file as failed, and no part of a failed file is published.
5. Once an instrument is told that its file arrived, the file and its error history are on the disk, and nothing overwrites them.
6. A garbled reply never makes the server skip a block that it's sending, or send other data under the same number.
7. A file's name can't put it outside the inbox.
8. No byte of an abandoned file is published, alone or as part of the next file.
9. With `--short-blocks`, no block of data that the server sends has more than 128 bytes.

## Other rules
### Receiving
- A new connection is invited every 3 seconds for a minute, and then closed. Every fourth invitation offers 8-bit sums in place of CRCs. The first header's checksum holds for the batch.
- A file with no block 0, or with no length in it, is refused, since it couldn't be trimmed.
- A block counts only if nothing follows it. Anything but the block that's due is answered after a second of silence, and the end of a file that's arriving after a tenth of one. A line that never falls silent is answered after a minute, so long blocks need about 200 baud or more.
- A short block that follows garbage may be part of a long block's data. If a long block begins in that garbage, it counts as garbage too. Otherwise it's asked for again and taken the second time, or at once if it's due and no more than 1,024 bytes of the file are left. A file isn't refused just because such a block may have been taken for a real one.
- A block is asked for again after 10 seconds. The tenth error in a row, or the tenth repeat of one block, fails the file.
- A long block may be repeated as a short one with its first 128 bytes. Any other data under the last block's number counts as a skip.
- If a short block has the second 128 bytes of the long one before it, and the file runs 896 bytes or more past its length, the server has probably missed such a repeat. It refuses the file's end, and the file fails as `doubled_data`.
- So does a file in which a long block begins with the last 896 bytes of the long block before it, if a whole block of either size lies past its length. Neither mark is enough alone, and a good file that has both fails too.
- An instrument that starts another file before it has ended or canceled one fails the first as skipped, and is canceled. So block 256, 512 and so on count as a skip if they follow a NAK and hold nothing but a header.
- A cancel is answered like any error, since it may be all that's left of a block. It stands, through any noise, until the file's next block or a repeat of its last one is acknowledged. Then the file goes on.
- If another file's header arrives by itself while a cancel stands, with either checksum, the old file fails as `canceled`. The header is accepted at once, and begins a new batch with its checksum. The server sends no CANs.
- If that header could be the old file's block 256, 512 and so on, it's a skip, and the batch is canceled. That's so if it has the old file's checksum, and either that block is due or it matches the one just taken. Before block 1, the old file's own header is just a repeat.
- With no header, a cancel takes effect when the last of the ten tries meets silence, which takes up to 90 seconds. The server then sends no CANs, and invites as it does on a new connection. It also takes effect if the sender's next act is to hang up.
- A file's first EOT gets a NAK, and its second an ACK, unless a cancel came between them. A whole file with only one EOT fails, like any whose sender falls silent. An EOT before the declared length is an error. Blocks past that length are acknowledged and trimmed off.
- Between files, a header has ten tries of its own, counted from the last ACK of the end before it. The tenth repeat of that end closes the connection.
- A file may have up to 1 GiB. The inbox has no quota, and a full disk cancels the transfer.
- A name loses its folders and drive, and is cut to 200 bytes. A leading dot, and each byte that isn't printable ASCII, becomes `_`. The history has the name as it was sent, with U+FFFD for what isn't UTF-8.
- A file that's sent twice is delivered twice, under two ids.
- The connection closes 15 seconds after a batch's end, in case its last reply was lost.

### Sending
- A receiver has a minute to ask for the batch. Every receiver gets all the outbox's regular files in the order of their names, apart from hidden ones, and they stay there. A name goes as the bytes that it has on the disk.
- The receiver's request chooses the checksum. If it keeps refusing the first header, the two take turns, until an ACK or an invitation shows which one it accepted.
- Blocks are short until 32 in a row have met no error, and drop back to short when a block of data has to be repeated. A block keeps its size while it's repeated. Long blocks need CRCs.
- With `--short-blocks`, every block of data is short. With or without it, a header is long only if it doesn't fit in a short block.
- A block is sent up to ten times. Each reply has 15 seconds, plus the time that the line needs for the block, which is measured from earlier ones. A line may be as slow as 110 baud.
- After a repeat, the server waits until the line could have carried every copy, and then for late replies, before it goes on. That includes a file's second end, since the NAK that asked for it may have been noise.
- A file is recorded as sent as soon as its end is acknowledged, even if that ACK was noise and the instrument then cancels.
- A file that's changed in place while it's being sent is canceled. To replace one, write it under a hidden name and rename it.

### Both
- The protocol can't skip one file, so a failed file ends its batch. Earlier files stay delivered.
- A history lists its first 1,000 errors, and counts all of them.
- A shutdown cancels unfinished files, and records them as failed. After a crash they have no history, and the next start removes them.
- If the disk fails just as a file is published, the file stays in the inbox, but the instrument is canceled so that it sends again.
- One server at a time can use a data folder. What it saves is readable only by its own user.
