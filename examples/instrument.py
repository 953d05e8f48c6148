#!/usr/bin/env python3
"""Plays an instrument that sends one file by YMODEM, over a line that loses one byte.

Usage: instrument.py HOST PORT FILE
"""
import binascii
import pathlib
import socket
import sys
import time

EOT, ACK, NAK = b"\x04", b"\x06", b"\x15"


def connect(host, port):
    """The server may have only just been started, so this tries for a few seconds."""
    for _ in range(50):
        try:
            return socket.create_connection((host, port), timeout=30)
        except ConnectionRefusedError:
            time.sleep(0.1)
    sys.exit(f"nothing is listening on {host}:{port}")


def block(index, data, filler=b"\x1a"):
    data = data.ljust(128 if len(data) <= 128 else 1024, filler)
    prefix = bytes([1 if len(data) == 128 else 2, index % 256, 255 - index % 256])
    return prefix + data + binascii.crc_hqx(data, 0).to_bytes(2, "big")


def main(host, port, file):
    path = pathlib.Path(file)
    contents = path.read_bytes()
    with connect(host, int(port)) as line, line.makefile("rb") as replies:

        def exchange(packet, expected):
            line.sendall(packet)
            reply = replies.read(len(expected))
            if reply != expected:
                sys.exit(f"the server answered {reply}, and not {expected}")

        exchange(b"", b"C")  # The server begins, by asking for a file with CRCs.
        exchange(block(0, f"{path.name}\0{len(contents)}".encode(), b"\0"), ACK + b"C")
        for index, at in enumerate(range(0, len(contents), 1024), start=1):
            packet = block(index, contents[at : at + 1024])
            if index == 1:
                exchange(packet[1:], b"C")  # This copy has lost a byte, so it's asked for again.
            exchange(packet, ACK)

        exchange(EOT, NAK)  # The file's end has to be said twice.
        exchange(EOT, ACK + b"C")
        exchange(block(0, b"", b"\0"), ACK)  # An empty header ends the batch.


if len(sys.argv) != 4:
    sys.exit(__doc__)
main(*sys.argv[1:])
