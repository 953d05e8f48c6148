# Lockstep Serial File Port

This is a TCP server that exchanges batches of files with old instruments, which reach the network through serial adapters. It speaks YMODEM, which is XMODEM with a header before each file, and it finds its place again after noise, lost bytes and garbled replies. Each file that arrives goes into an inbox, with a history of the errors that it met.

## Try it
You need Stet and Python 3, but no instrument. From the project's folder, these commands start the server, send it one file over a line that loses a byte, show what arrived, and stop it.

```sh
stet build
tmp/main --receive 127.0.0.1:9000 --data data &
echo "pH 7.02" > tmp/RESULT.DAT
python3 examples/instrument.py 127.0.0.1 9000 tmp/RESULT.DAT
cat data/inbox/*/RESULT.DAT data/inbox/*/RESULT.DAT.history.json
kill $!
```

The file is in a new folder of `data/inbox/`, and its history shows that block 1 had to be sent again. Your times will differ.

```
pH 7.02
{
  "direction": "incoming",
  "name": "RESULT.DAT",
  "length": 8,
  "peer": "127.0.0.1",
  "check": "crc",
  "started": "2027-01-07T10:50:30.244767Z",
  "ended": "2027-01-07T10:50:31.448222Z",
  "error_counts": {
    "damaged_block": 1
  },
  "errors": [
    {
      "at": "2027-01-07T10:50:31.246587Z",
      "block": 1,
      "kind": "damaged_block"
    }
  ]
}
```

## Using it with instruments
Read "Limits" below first. NOTES.md has the timeouts and the finer rules.

    tmp/main --receive 127.0.0.1:9000 --send 127.0.0.1:9001 --data data

Point an adapter at the `--receive` port to have its instrument send files, or at the optional `--send` port to have it get the outbox.

| In the data folder | What it is |
|-|-|
| `inbox/ID/NAME` | A delivered file, whose folder appears whole |
| `inbox/ID/NAME.history.json` | Its history |
| `outbox/NAME` | A file for instruments to get. Put yours here. |
| `sent/ID.history.json` | The history of a file that an instrument accepted |
| `failed/ID.history.json` | The history of a transfer that failed, with the reason |

On a clean line the server moves on from sending blocks of 128 bytes to blocks of 1,024. With `--short-blocks`, all data goes in short ones, to every instrument, which is slower on a good line.

### A flat inbox
If the program that imports results watches just one folder, add `--flat-inbox`. In every inbox, a file then has no folder of its own, and is named by the time of its delivery in UTC, as in `inbox/20270107-075044_RESULT.DAT`. You can add or drop the option at any restart, since what's already in an inbox stays where it is.

A file appears whole, just after its history, which has the same name with `.history.json` added. So have the importer skip such names, and leave a history alone until it has seen the file. If a crash comes between the two, the next start removes that history.

Nothing is overwritten, and a name isn't given again even once the importer has freed it. If a file's name or its history's is taken in this second, the file and its instrument wait for the next. After 5 seconds of that, the name gets the last 8 digits of the transfer's id, as in `20270107-075049-699ce156_RESULT.DAT`. The file's own name is always what follows the first `_`.

### Ports and a queue for each instrument
List the instruments in a file, each with a name, an address to receive on, and optionally one to send on:

    # name  receives on     sends on
    gc1     127.0.0.1:9010  127.0.0.1:9011
    scale   127.0.0.1:9030

Start the server with `--instruments instruments.txt`, which makes `--receive` optional too. Each instrument then has its own `inbox/`, `failed/` and `sent/` in `data/instruments/NAME/`, and its histories name it. In place of the outbox it has a `queue/`. Write a file there under a hidden name and rename it, so that it's never sent half written:

    cp METHOD.M data/instruments/gc1/queue/.new
    mv data/instruments/gc1/queue/.new data/instruments/gc1/queue/METHOD.M

A file is confirmed when its end has been acknowledged, and the instrument then accepts the next header, or the empty one that ends the batch. It then moves at once to `sent/ID/NAME`, and its history is `sent/ID.history.json`. A file that fails stays in the queue, so the next batch resumes there. A new connection that asks for the queue takes over from an older one, whose file fails as `superseded`.

## What's proved
The proofs start from what was heard between two silences, and stop at the calls that write to the connection or the disk. `stet prove --list-claims` has their exact words.

When the server receives:
- A block is accepted only if its size, its number's complement and its checksum are right. A block that arrives whole is heard as that block, whatever control bytes its data has.
- Only the block that's due adds to a file. Sending that block again leaves the file's data as it was, however often the numbers have wrapped around.
- A block that arrives by itself with neither the next number nor the last fails the file as skipped, unless it begins a new batch after a cancel. A header that answers a NAK is never added to an earlier file.
- Until the tenth error in a row, no garbage, control bytes or silence fail a file. A cancel takes effect only if a new batch's header follows, or if no good block does and the last try meets silence. A hang-up confirms one too, which is only tested.
- A file is published only once its declared length has arrived, and exactly its blocks' data, cut to that length, has been written. It isn't published if a long block began with the last 896 bytes of the long one before it, and a whole block lies past its length. Any other whole file with less than 896 bytes of padding is accepted at its second end.
- The file is synced and its history saved before any rename that publishes them. Such a rename is durable and replaces nothing, and the file's end is acknowledged only after it.
- In a flat inbox the history goes first, and both names are reserved before that. Until the clock is set back, no name is reserved twice in one second.
- A name that's been made safe has no slash and no leading dot, and loses only its folders, its drive and what's past 200 bytes.

When the server sends:
- Blocks are numbered in order. Each is repeated with the same number and data, and the next doesn't go until an ACK has been heard.
- A file's end goes only once the accepted blocks are exactly the file and less than 128 bytes of padding, if nothing changes the file meanwhile. An outbox file is recorded as sent only after that end is accepted.
- A block of data is long only after 32 have been counted as clean in a row, and never when the server is told to send short ones.
- A reply that begins with two CANs is a cancel, and so is a reply to a file's end that has two in a row anywhere. No reply with two in a row accepts a packet, and a packet that's canceled doesn't go again.
- After a packet has gone more than once, the next one waits for late replies, and nothing that's heard makes it go sooner.
- A file leaves its queue only once it's confirmed and has been checked again for changes, and never after a cancel in its batch. The move removes no file and overwrites none.
- A queue's turn is given only to the latest connection to ask, and only while no other has it.

## What's only tested
The proofs depend on these jobs, which are only tested:
- Finding where a burst ends, all timeouts, and whether the wait for late replies is long enough, which is simulated from 110 to 115,200 baud.
- Working out and choosing checksums, reading and writing headers, recognizing a header or a repeat, and counting errors and clean blocks.
- Carrying out what was decided, such as sending a reply, failing a file for the right reason, moving a confirmed file or waiting for a queue's turn.
- Reading the options and the list of instruments, and choosing paths. So it's only tested that no name leaves the inbox, that each port keeps to its own instrument's folders, and that a flat inbox uses the names that it reserved.
- Noticing that a file has changed, and putting back one that was moved by mistake.

These are only tested too:
- A crash, a power failure or a failing disk loses no acknowledged or queued file, and leaves no part of a failed one in the inbox. Cleaning up leaves delivered files and their histories alone.
- A skip that the numbers don't show fails the file by its length, and so does a long block's short repeat that the server missed, within the limits below.
- Histories say what happened, the server recovers between files, and a takeover needs under 5 seconds.
- Generated batches cross a noisy line exactly, in each direction and with either checksum.
- The built server handles 40 noisy instruments at once, 32 named ones, and a file of 1 GiB each way (slow/largest.sh).

## Limits
### Setting up
- It hasn't been tried with real equipment, or with another YMODEM program.
- The protocol has no sign-in, so listen only on a network that you trust.
- The list of instruments has to be outside the data folder. It's read once, so restart after you change it.
- All the ports share the process's file descriptors. With 32 instruments, let `ulimit -Hn` be 4096 or more, since 1024 leaves each port only two connections.
- An inbox can't be a link to a folder outside the data folder. The server refuses to start.

### Importing
- An id, and a history's `started`, go by when the server began to wait for the file, which may be a minute or more before it came. So a later file can sort first, and an importer mustn't go by the last id that it took.
- A file whose own name ends in `.history.json` is delivered like any other, so an importer that skips such names would skip it.
- A flat inbox can give a name again, but only if the server restarts within that second or its clock is set back.

### A file can be delivered with the wrong bytes
- Damage can happen to keep the checksum right, which for the 8-bit sum is about 1 time in 256.
- A file's data may hold a whole short block with the number that's due. If the long block around it is lost, it passes for a real one when it arrives by itself, or twice without that block's start. A header in a file's data can do the same, just after a cancel.
- Blocks 256, 512 and so on have a header's number. An instrument that restarts just then without canceling is missed if its header comes before any NAK, has no length, or is the same as the block 256 that was just taken. The old file may then be finished with the new one's bytes.
- Once a cancel has taken effect by silence, the connection is like a new one. If the instrument was only cut off, and goes on with a block 256 that looks like a header, that begins a file.
- An instrument may repeat a long block as a short one that the server misses, and then go straight back to long blocks. If that happens just once, and the last block is a long one with less than 128 bytes of padding, the file is delivered with 896 bytes twice. About one length in eight ends so. The server misses even an undamaged repeat if the next block follows within a second.

### An upload can fail, or be recorded wrongly
- If a good block 256, 512 and so on follows a NAK, and begins with a name, a zero byte and a length, it's taken for a restarted instrument's header. The file fails as `skipped_block`.
- So does a file whose long header is repeated as a short one, after its reply was lost.
- A good file can fail as `doubled_data` if its data repeats, as zeros do, and it has a spare block of padding or its blocks change size. With the spare block, that happens on every try.
- A repeat that's followed by a second of silence gets an ACK of its own. An instrument that takes that for its next packet's is a reply ahead, and its file may fail though it believes that the end was acknowledged.
- An instrument that restarts without canceling, and takes the NAK for an offer of sums, has its header refused until the tries run out. The old file fails as `too_many_errors`, and not as skipped.
- Noise in the 15 seconds after a batch's end draws a NAK. An instrument that takes that for an invitation has its next batch refused, with no history and no line in the log.

### A download can fail, or be recorded wrongly
- A long block that keeps being refused is never shortened, so its file fails. Use `--short-blocks` if a line can turn noisy during a batch, or if an instrument asks for CRCs but takes only short blocks, which fails files of 5 KiB or more. A header is still long if its name, of about 120 bytes or more, doesn't fit in a short one.
- After noise, a receiver that asks more than once a second is never answered, and is dropped after a minute.
- Errors in a batch's first header make the server wait long for late replies, since it doesn't know the line's speed yet. Four refusals, 3 seconds apart, silence it for 49 seconds, and eight for 112, so the instrument may give up.
- Noise that is an ACK, or that begins with one and then pauses, can't be told from one. Nor can the ACK of a repeat be told from the next block's if it's much slower than the first copy's, or if a slow instrument has lost or refused a copy in between. The instrument may then miss a block, and the server may still record the file as sent.
- A file that's changed in place under the same size and time, as by `cp -p` or through a mapping, can go out as a mix of two versions and be recorded as sent. A queued one then stays in its queue, and the log notes the change. So replace a file by renaming.

### A queued file can go twice
- The instrument has it, but the batch stops before the next header is accepted, or that ACK never arrives. It fails as `unconfirmed`, or for the batch's own reason if even its end's ACK was lost. If the next file can't be opened, that happens on every connection until you mend it.
- The server crashes, or the power fails, before the file's move is on the disk. It may then have two histories in `sent/`.
- It was confirmed but couldn't be moved, which the log says, or it was touched or replaced by a copy of itself while it was going. Only its history goes to `sent/`.

### A queued file can leave without arriving
In each of these cases the file is still whole in `sent/ID/`, so copy it back to send it again.
- Noise passes for two ACKs: that of its end, and that of the next header. For the empty header, it only has to begin with one.
- Noise passes for its end's ACK, and the instrument, which is still waiting for that end, acknowledges the header as a repeat. It may if the file is empty, or if its last block is the 256th, the 512th and so on.
- The instrument accepts a file that's damaged or lacks a block, or doesn't keep one that it accepted, and goes on to the next header.
- The instrument cancels a block or a header with text just before its CANs, which passes for noise, and then acknowledges the repeat and all that follows.
- Something else connects to the instrument's sending port, since the server knows an instrument only by its port.
- You replace the file in the instant between the server's last check and its move. The server puts yours back, unless it crashes just then or the name has been taken yet again.

## The code
| In src/ | Job |
|-|-|
| wire, header, line | Blocks and checksums, what block 0 says, and reading a connection as bursts between silences |
| message, assembly, receiver, receiver_rules | What a sender's burst means, the file so far, the answer, and the rules that it keeps |
| receiving, inviting | The loop that receives a batch, and its waits for a header |
| packet, reply, negotiation, pace, transit, sender | What's sent, what a reply means, the checksum, the block size, the line's speed, and one packet's tries |
| sending, queue_sending, turns | The loop that sends a batch, what a queue adds to it, and which connection has a queue |
| transfer, history, instruments | How a transfer ends, its record, and the list of instruments |
| folders, drafts, flat_inbox, given_names, queue_move | The data folder's layout, and how a file gets into an inbox or out of a queue |
| helpers/ | What the scenes share: an instrument's bytes and dialogs, a model of one that receives, and running the server |

To check a change, run `stet prove --thorough` and then `stet test --thorough --scripts`.
