# Lockstep Serial File Port

A TCP server that exchanges batches of files with old instruments behind serial adapters. It speaks YMODEM, which is XMODEM with a header before each file, and finds its place again after noise, lost bytes and garbled replies.

    stet build
    tmp/main --receive 127.0.0.1:9000 --send 127.0.0.1:9001 --data data

Point an adapter at the `--receive` port to have its instrument send files, or at the optional `--send` port to have it get the outbox. The protocol has no sign-in, so listen only on a network that you trust.

| In the data folder | What it is |
|-|-|
| `inbox/ID/NAME` | A delivered file. Its folder appears whole, and ids sort by time. |
| `inbox/ID/NAME.history.json` | Its sender, its checksum, and the errors that it met, by time and block |
| `outbox/NAME` | A file for instruments to get. Put yours here. |
| `sent/ID.history.json` | The history of a file that an instrument accepted |
| `failed/ID.history.json` | The history of a transfer that failed, with the reason |

NOTES.md has the rules, the timeouts and the limits.

## What's proved
These are about the code that decides, given what was heard between two silences.
- A block is accepted only if its size, its number's complement and its checksum are right. A whole block is heard as that block whatever its data, and garbage before it doesn't hide it, unless it's a short block and a long one begins in that garbage. Then it's never accepted.
- Only the block that's due adds to a file. Repeating it changes nothing, however often the numbers have wrapped around.
- A short block that follows garbage changes the file only once it has been heard twice, or if it's due and no more than 1,024 bytes are left.
- A file is published only once its declared length has arrived. The bytes that are handed out to be written are its blocks' data, cut to that length, and no others are written.
- A block that arrives by itself, and has neither the next number nor the last one, fails the file as skipped.
- The receiver takes bytes for a cancel only if they're all CANs and backspaces, and the sender then stays silent to its last try (or hangs up, which is only tested). Until the tenth error in a row, no garbage, control bytes or silence end a file as failed.
- A name that's been made safe has no slash, and doesn't begin with a dot.
- The server repeats a block with the same number and data, and doesn't go on until it has heard an ACK. The rule for sizes allows a long block only after 32 clean ones in a row.

## What's only tested
- Where one burst ends and the next begins, all timeouts, a block's layout, the two checksums' arithmetic, reading headers, and choosing a checksum.
- What happens between files, and that each connection's loop carries out every decision, once.
- That a file and its history appear together and survive a crash or a power failure, and that a failed file leaves nothing in the inbox.
- That the server cuts a file into the right blocks, and doesn't take a late ACK for the next block's.
- Whole transfers in each direction with generated glitches, 40 noisy instruments at once, and a file of 1 GiB (slow/largest.sh). It hasn't been tried with real equipment, or with another YMODEM program.

The protocol itself has three gaps. Damage can happen to keep the checksum right, which for the 8-bit sum is about 1 time in 256. And noise that is exactly an ACK can't be told from one, so an instrument may miss a block and fail the file. And if a file's data holds a whole short block with the number that's due, and the long block around it is lost, then it can pass for a real one: if it arrives by itself, or twice without the long block's start.

## The code
| In src/ | Job |
|-|-|
| wire, header | Blocks and checksums, and what block 0 says |
| line | Reads a connection as bursts between silences |
| message, assembly, receiver, receiving | Receiving: what a burst means, the file so far, the answer, and the connection's loop |
| reply, pace, transit, sender, sending | Sending: what a reply means, the block size, the line's speed, one block's tries, and the connection's loop |
| transfer, history, folders | How a transfer ends, its record, and the data folder |
