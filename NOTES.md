# Notes

## Open questions
SPEC.md is a brief, so these were decided here. The owner may want other answers.
- **Which dialect?** Plain XMODEM has no batches and no declared length, so this is YMODEM, in which block 0 names each file. A file with no block 0, or with no length in it, is refused, since it couldn't be trimmed.
- **How does an instrument choose to send or to receive?** It can't, so each direction has its own port.
- **Which files does an instrument get?** Instruments have no names, so each gets the whole outbox, and the files stay there.
- **Does a batch go on after a failed file?** No. The protocol can't skip one file, so the batch is canceled. Earlier files stay delivered.

## Rules that must always hold
1. A delivered file is what the instrument sent, trimmed to the length that it declared.
2. A block that's repeated after a lost reply is stored once, even when block numbers wrap around.
3. Control bytes inside a block's data never cancel a transfer.
4. A skipped block ends the file as failed, and no part of a failed file is published.
5. Once an instrument is told that its file arrived, the file and its error history are on the disk, and nothing overwrites them.
6. A garbled reply never makes the server skip a block that it's sending, or send other data under the same number.
7. A file's name can't put it outside the inbox.
