#!/usr/bin/env python3
"""Plays instruments against the built server, over real sockets and in real time.

PROGRAM is the server, and PORT and the port after it are free. LARGE_SIZE is the size of the one
large file that goes each way.
"""
import binascii
import glob
import json
import os
import random
import socket
import subprocess
from concurrent.futures import ThreadPoolExecutor

EOT, ACK, NAK = b"\x04", b"\x06", b"\x15"
RECEIVE_PORT = int(os.environ["PORT"])
SEND_PORT = RECEIVE_PORT + 1
LARGE_SIZE = int(os.environ.get("LARGE_SIZE", 8 << 20))


def connect(port):
    line = socket.create_connection(("127.0.0.1", port), timeout=60)
    line.setsockopt(socket.IPPROTO_TCP, socket.TCP_NODELAY, 1)
    return line, line.makefile("rb")


def frame(index, data, filler=b"\x1a"):
    data = data.ljust(128 if len(data) <= 128 else 1024, filler)
    prefix = bytes([1 if len(data) == 128 else 2, index % 256, 255 - index % 256])
    return prefix + data + binascii.crc_hqx(data, 0).to_bytes(2, "big")


def upload(name, contents, noisy_blocks=()):
    """Each noisy block loses its first byte, then follows garbage, and then is repeated."""
    line, replies = connect(RECEIVE_PORT)

    def exchange(packet, expected):
        line.sendall(packet)
        assert replies.read(len(expected)) == expected, name

    with line, replies:
        exchange(b"", b"C")
        exchange(frame(0, f"{name}\0{len(contents)}".encode(), b"\0"), ACK + b"C")
        for index, at in enumerate(range(0, len(contents), 1024), start=1):
            block = frame(index, contents[at : at + 1024])
            if index in noisy_blocks:
                exchange(block[1:], NAK)
                exchange(b"\x18\x18\x04" + block, ACK)
            exchange(block, ACK)

        exchange(EOT, NAK)
        exchange(EOT, ACK + b"C")
        exchange(frame(0, b"", b"\0"), ACK)


def download(garbled_blocks=()):
    """Returns the outbox by name. The first ACK of each garbled block is damaged."""
    line, packets = connect(SEND_PORT)

    def ask(request):
        line.sendall(request)
        start = packets.read(1)
        return start if start == EOT else start + packets.read(132 if start == b"\x01" else 1028)

    files = {}
    with line, packets:
        header = ask(b"C")
        while header[3] != 0:
            name, length = header[3:-2].split(b"\0")[:2]
            contents, index, packet = bytearray(), 1, ask(ACK + b"C")
            while packet != EOT:
                assert packet == frame(index, packet[3:-2])
                contents += packet[3:-2]
                if index in garbled_blocks:
                    assert ask(b"\x07") == packet
                index, packet = index + 1, ask(ACK)

            files[name.decode()] = contents[: int(length)]
            assert ask(NAK) == EOT
            header = ask(ACK + b"C")

        line.sendall(ACK)
    return files


def delivered(name):
    """Returns a delivered file, and its history's counts of errors."""
    [path] = glob.glob(f"data/inbox/*/{name}")
    with open(path, "rb") as file, open(f"{path}.history.json") as history:
        return file.read(), json.load(history)["error_counts"]


def put_in_outbox(name, contents):
    with open(f"data/outbox/{name}", "wb") as file:
        file.write(contents)


def check_many_noisy_instruments():
    contents = random.randbytes(300_000)  # enough for the block numbers to wrap around
    put_in_outbox("setup.bin", contents)
    with ThreadPoolExecutor(40) as pool:
        uploads = [pool.submit(upload, f"run{n}", contents[n:], (4, 256)) for n in range(20)]
        downloads = [pool.submit(download, (40, 256)) for _ in range(20)]

    errors = {"damaged_block": 2, "garbage_before_block": 2, "repeated_block": 2}
    for n in range(20):
        uploads[n].result()
        assert delivered(f"run{n}") == (contents[n:], errors)
        assert downloads[n].result() == {"setup.bin": contents}


def check_large_file():
    contents = os.urandom(LARGE_SIZE)
    upload("large.bin", contents)
    assert delivered("large.bin") == (contents, {})
    put_in_outbox("large.bin", contents)
    assert download()["large.bin"] == contents


def main():
    flags = ["--receive", f"127.0.0.1:{RECEIVE_PORT}", "--send", f"127.0.0.1:{SEND_PORT}"]
    server = subprocess.Popen([os.environ["PROGRAM"], *flags], stdout=subprocess.PIPE)
    try:
        for _ in range(2):
            assert server.stdout.readline(), "the server didn't start"
        check_many_noisy_instruments()
        check_large_file()
        assert os.listdir("data/failed") == [] and os.listdir("data/partial") == []
        server.terminate()
        assert server.wait(10) == 0
    finally:
        server.kill()


main()
