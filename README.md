# Lockstep Serial File Port

A TCP server that exchanges batches of files with old instruments behind serial adapters. It speaks YMODEM, which is XMODEM with a header before each file, and finds its place again after noise, lost bytes and garbled replies.

    stet build
    tmp/main --receive 127.0.0.1:9000 --send 127.0.0.1:9001 --data data

Point an adapter at the `--receive` port to have its instrument send files, or at the optional `--send` port to have it get the outbox. The protocol has no sign-in, so listen only on a network that you trust.

On a clean line the server moves on from blocks of 128 bytes to blocks of 1,024, and it can't shorten one that keeps being refused. Add `--short-blocks` if an instrument asks for CRCs but takes only short blocks, so that files of 5 KiB or more fail, or if a line can turn noisy partway through a batch. All data then goes in short blocks, to every instrument, which is slower on a good line. A header is still long if a name of about 120 bytes or more doesn't fit in a short one. Receiving is the same either way.

| In the data folder | What it is |
|-|-|
| `inbox/ID/NAME` | A delivered file. Its folder appears whole, and ids sort by when the server began to wait for each file. `--flat-inbox` changes this, as below. |
| `inbox/ID/NAME.history.json` | Its sender, its checksum, and the errors that it met, by time and block |
| `outbox/NAME` | A file for instruments to get. Put yours here. |
| `sent/ID.history.json` | The history of a file that an instrument accepted |
| `failed/ID.history.json` | The history of a transfer that failed, with the reason |

NOTES.md has the rules, the timeouts and the limits. See also "Known limits" below.

## Delivering straight into the inbox
If the program that imports results watches just one folder, add `--flat-inbox`:

    tmp/main --receive 127.0.0.1:9000 --data data --flat-inbox

A file then has no folder of its own. It's named by the time of its delivery, in UTC, and then its own name:

    inbox/20270107-075044_RESULT.DAT
    inbox/20270107-075044_RESULT.DAT.history.json

That holds for each named instrument's inbox too. The other folders are the same either way, and what's already in an inbox stays where it is, so you can add or drop the option at any restart.

- A file appears whole, just after its history. So have the importer skip names that end in `.history.json`, and leave a history alone until it has seen the file. If a crash comes between the two, the next start removes that history. A file whose own name ends in `.history.json` is delivered like any other, and such an importer would skip it.
- Nothing is overwritten. If a name is taken in this second, the file waits for the next, and so does its instrument. After 5 seconds of that, as when seven or more end under one name at once, it gets part of its transfer's id after the time, as in `20270107-075049-699ce156_RESULT.DAT`. Its own name is always what follows the first `_`.
- No name is given twice, to a file or a history, so the importer can move them all to one archive. A name that it has freed still counts as taken. The server forgets such names if it restarts within their second, or if its clock is set back, and only then can one come again.

## Giving each instrument its own ports
List the instruments in a file outside the data folder. Each line has a name, an address to receive on, and optionally one to send on:

    # name  receives on     sends on
    gc1     127.0.0.1:9010  127.0.0.1:9011
    gc2     127.0.0.1:9020  127.0.0.1:9021
    scale   127.0.0.1:9030

Start the server with it, and point each of an adapter's serial ports at its own instrument's addresses. `--receive` and `--send` are optional now, and work as above. The list is read once, so restart after you change it.

    tmp/main --instruments instruments.txt --data data

To send gc1 a file, write it under a hidden name and rename it, so that it's never sent half written:

    cp METHOD.M data/instruments/gc1/queue/.new
    mv data/instruments/gc1/queue/.new data/instruments/gc1/queue/METHOD.M

| In `instruments/NAME/` | What it is |
|-|-|
| `inbox/`, `failed/` | As above, for this instrument alone. Its histories have `"instrument": "NAME"`. |
| `queue/FILE` | A file for it to get. It stays until it's confirmed. |
| `sent/ID/FILE` | A file that it confirmed |
| `sent/ID.history.json` | That file's history. It's alone if the file had changed by then, or couldn't be moved. |

A file is confirmed when its end has been acknowledged, and the instrument then accepts the next header, or the empty one that ends the batch. So a failed batch resumes at the first unconfirmed file. A new connection that asks for the queue takes over from an older one, whose file fails as `superseded`.

All the ports share the process's file descriptors. With 32 instruments, let `ulimit -Hn` be 4096 or more, since 1024 leaves each port only two connections.

### When a file can go twice
- The instrument has it, but the batch stops before the next header is accepted, or that ACK never arrives. It fails as `unconfirmed`, or for the batch's own reason if even its end's ACK was lost. If the next file can't be opened, that happens on every connection until you mend it.
- The server crashes, or the power fails, before the file's move is on the disk. It may then have two histories in `sent/`.
- It was confirmed but couldn't be moved, which the log says.
- It was touched, or replaced by a copy of itself, while it was going.

### When a file can be confirmed wrongly
- Noise passes for two ACKs: that of its end, and that of the next header. For the empty header, it only has to begin with one.
- Noise passes for its end's ACK, and the instrument, which is still waiting for that end, acknowledges the header as a repeat. It may if the file is empty, or if its last block is the 256th, the 512th and so on, since those have a header's number.
- The instrument accepts a file that's damaged or lacks a block (see "What the protocol can't rule out"), or doesn't keep one that it accepted, and goes on to the next header.
- The instrument cancels a block or a header with text just before its CANs, which passes for noise, and then acknowledges the repeat and all that follows.
- Something else connects to the instrument's sending port. The server knows an instrument only by its port.

The file is then still whole in `sent/ID/`, so copy it back to send it again.

No disk can check a file and move it in one step. If you replace one in the instant between the two, the server finds that it moved the wrong one and puts it back. That file stays in `sent/ID/`, unsent, if the server crashes just then, or if the name has been taken yet again.

## What's proved
The proofs start from what was heard between two silences, and stop at the calls that write to the connection or the disk. These jobs, which several rules below depend on, are only tested: recognizing a header or a repeat, counting errors and clean blocks, replying or failing a file as was decided, and choosing the paths that are written to.

Receiving:
- A block is accepted only if its size, its number's complement and its checksum are right. A whole block is heard as that block whatever its data. Garbage before it doesn't hide it, with one exception: a short block isn't accepted if a long one begins in that garbage.
- A short block that follows other garbage changes the file only once it has been heard twice, or if it's due and no more than 1,024 bytes are left.
- Only the block that's due adds to a file. Sending the same block again leaves the file's data as it was, however often the numbers have wrapped around.
- A block that arrives by itself with the file's kind of checksum, and has neither the next number nor the last one, fails the file as skipped, unless it begins a new batch.
- A file gives way to a new batch exactly when a cancel is followed by a header, with no good block between them. The header may have either checksum. It has to arrive by itself, and doesn't count if it could be the file's next block or a repeat of its last. The old file is then never published.
- Until the tenth error in a row, no garbage, control bytes or silence fail a file.
- A cancel is nothing but CANs and backspaces, and isn't enough by itself. It takes effect only if a new batch's header follows, or if no good block does and the last try meets silence. A hang-up makes it take effect too, which is only tested.
- A block that could begin a file, whatever follows its length, is never added to an earlier one if the server's last answer was a NAK. If it's due as block 256, 512 and so on, and arrives by itself, that file fails as skipped.
- A file is published only once its declared length has arrived, and exactly its blocks' data, cut to that length, has been written.
- A file is never published if it has both these marks of doubled data: a long block began with the last 896 bytes of the long block before it, and a whole block lies past its length. Any other whole file is accepted at its second end, if it has less than 896 bytes of padding. Doubled data can still get through, as "What the protocol can't rule out" says.
- The file is synced and its history saved before any rename that publishes them, which is durable and replaces nothing. That the server's other writes, such as its cleaning up, leave delivered files alone is only tested.
- A flat inbox needs a rename for each, and the file's comes only after its history's has succeeded. The step that takes a history back acts only after a check has said that the file didn't move. That check, and telling its own history from another's, are only tested.
- A file goes to a flat inbox only after its names have been reserved. Until the clock is set back, no name is reserved twice in one second, and no other is refused. That the names reserved are the ones used, and begin with that second, is only tested.
- A file's end is acknowledged only after publishing it has succeeded.
- A name that's been made safe has no slash, and doesn't begin with a dot. It loses only its folders, its drive and what's past 200 bytes. Every other byte stays, except that a colon, a leading dot or one that isn't printable ASCII becomes `_`.

Sending:
- Blocks are numbered in order from the header's 0, and wrap around after 255. Each is laid out as its start, its number, the complement, its data and a checksum.
- A file's end goes only once the accepted blocks are exactly the file, up to the size that it had when it was opened, and less than 128 bytes of padding. That assumes that nothing changes the file meanwhile. An outbox file is recorded as sent only after that end is accepted.
- The server repeats a block with the same number and data, and doesn't go on until it has heard an ACK. A block of data has the size that the rule for sizes gave, and that allows a long one only after 32 clean ones in a row.
- When it's told to send only short blocks, no block but a header has more than 128 bytes. That `--short-blocks` tells it so is only tested.
- A reply that begins with two CANs is a cancel, and so is a reply to a file's end that has two in a row anywhere, however long it is. No reply with two in a row accepts a packet, and a packet that's canceled doesn't go again.
- Otherwise any reply to the empty header that begins with an ACK accepts it. No other packet is accepted by more than an ACK and one request.
- After a packet has gone more than once, the next one waits for late replies, and nothing that's heard makes it go sooner. The formula for that wait covers every copy, given a limit on the time that one takes. That the real wait is long enough is only tested.

Instruments and queues:
- The server sets out to move a file only from a queue, only after that file's end was accepted, and only when the last packet that it sent was a header that was accepted too. A queue's history goes to `sent/` only after an accepted end and such a header. That it's the right history, and that a confirmed file does move, are only tested.
- Once a cancel has been heard in a batch, no more files leave its queue. That the file is recorded as `canceled` is only tested.
- Before the move, the file has been synced, its contents have been checked again, and its name still leads to a file with the identity, size and time that were noted for it. Noting those, and comparing the contents by their SHA-256, are only tested.
- Moving a file removes no file, writes to none and renames over none.
- A queue's turn is given only to the latest connection to ask, and only while no other has it. That a batch waits for its turn, and keeps it until it ends, is only tested.

## What's only tested
- Reading the list of instruments, and that each port uses only its own instrument's folders.
- That a queued file is whole in `queue/` or `sent/` after a crash, a power failure or a failing disk, and that one which is moved by mistake is put back.
- Which files fail as `unconfirmed` or `superseded`, and that a takeover needs under 5 seconds, even from a connection that babbles or has stopped reading.
- Where one burst ends and the next begins, all timeouts, which lengths are too large, the two checksums' arithmetic, reading and writing headers, and choosing a checksum.
- That a canceled file is recorded so and gets no CANs, and that the batch after it has its own checksum and histories.
- What happens between files, and that the receiving loop sends every reply that was decided, once.
- The paths that files are given, and so that no name leaves the inbox. What a history says.
- That a file and its history survive a crash or a power failure, and that a failed file leaves nothing in the inbox.
- The names in a flat inbox, and that files which race for one each keep their own history, whatever fails.
- That a skip which the numbers don't show, at a file's end or of 256 blocks, fails the file by its length.
- That a file fails if the server missed a long block's short repeat, apart from the case below, and that an instrument which repeats a packet and goes on within a second gets only one ACK for it.
- That the server doesn't take a late ACK for the next packet's, on simulated lines from 110 to 115,200 baud. That it counts clean blocks, and notices a file that changes.
- Generated batches in each direction, with glitches, either checksum and numbers that wrap around, and incoming ones with skips.
- 40 noisy instruments at once, 32 named ones, and a file of 1 GiB each way, through a queue and into a flat inbox (slow/largest.sh). It hasn't been tried with real equipment, or with another YMODEM program.

## What the protocol can't rule out
- Damage can happen to keep the checksum right, which for the 8-bit sum is about 1 time in 256.
- A file's data may hold a whole short block with the number that's due. If the long block around it is lost, it passes for a real one when it arrives by itself, or twice without that block's start. The file may then be delivered with the wrong bytes. A header in a file's data can pass for a real one in the same way, if a cancel was heard just before it.
- Blocks 256, 512 and so on have a header's number. One that follows a NAK, and begins with a name, a zero byte and a length, is taken for the header of an instrument that has restarted. So a good file whose data looks so at that moment fails as `skipped_block` too, and has to be sent again.
- An instrument that restarts without canceling just then is still missed if its header comes before any NAK, has no length, or is the same as the block 256 that was just taken. The old file may then be finished with the new one's bytes.
- Once a cancel has taken effect by silence, the connection is like a new one. If the instrument was only cut off, and goes on with a block 256 that looks like a header, that begins a file.
- An instrument may repeat a long block as a short one that the server misses, and then go straight back to long blocks. The file fails if that leaves a whole block past its length. But if it happens just once, and the last block is a long one with less than 128 bytes of padding, none is left over. That looks like a file whose data repeats, so it's delivered with 896 bytes twice. About one length in eight ends so. It can happen even if the repeat arrived undamaged, when the next block followed within a second, since the repeat then counts as garbage.
- If a repeat is followed by a second of silence, it gets an ACK of its own, since the first may have been lost. An instrument that takes that one for its next packet's is a reply ahead. Its file may fail, even though it believes that the end was acknowledged.
- Noise that is an ACK, or that begins with one and then pauses, can't be told from one. Nor can the ACK of a repeat be told from the next block's if it's much slower than the first copy's, or if a slow instrument has lost or refused a copy in between. In each case an instrument may miss a block and fail the file, and the server may still record it as sent.

## Known limits
These are besides the ones above, and those under "When a file can be confirmed wrongly". REVIEWS.md has an input for each.

Receiving:
- A long header that's repeated as a short one, after its reply was lost, fails its file as `skipped_block`.
- A good file can fail as `doubled_data` if its data repeats, as zeros do, and it has a spare block of padding or its blocks change size. With the spare block, that happens on every try.
- An instrument that restarts without canceling, and takes the NAK for an offer of sums, has its header refused until the tries run out. The old file fails as `too_many_errors`, and not as skipped.
- Noise in the 15 seconds after a batch's end draws a NAK. An instrument that takes that for an invitation has its next batch refused, with no history and no line in the log.
- An id, and a history's `started`, go by when the server began to wait for the file, which may be a minute or more before it came. So a later file can sort first, and an importer mustn't go by the last id that it took.
- An inbox can't be a link to a folder outside the data folder. The server refuses to start.

Sending:
- After noise, a receiver that asks more than once a second is never answered, and is dropped after a minute.
- Errors in a batch's first header make the server wait long for late replies, since it doesn't know the line's speed yet. Four refusals, 3 seconds apart, silence it for 49 seconds, and eight for 112, so the instrument may give up.
- A long block that keeps being refused is never shortened, and its file fails. `--short-blocks` avoids that.
- A file that's changed in place, under the same size and time, as by `cp -p` or through a mapping, can go out as a mix of two versions and be recorded as sent. A queued one then stays in its queue, and the log notes the change. So replace a file by renaming.

## The code
| In src/ | Job |
|-|-|
| wire, header | Blocks and checksums, and what block 0 says |
| line | Reads a connection as bursts between silences |
| message, assembly, receiver, receiving | Receiving: what a burst means, the file so far, the answer, and the connection's loop |
| reply, pace, transit, sender, sending | Sending: what a reply means, the block size, the line's speed, one block's tries, and the connection's loop |
| instruments, turns | The list of instruments, and which connection has a queue |
| transfer, history, folders | How a transfer ends, its record, and the data folder |
| flat_inbox, given_names | Delivery with `--flat-inbox`, and the names that it has given |
