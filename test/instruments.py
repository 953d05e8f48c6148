#!/usr/bin/env python3
"""Plays instruments against the built server, over real sockets and in real time.

PROGRAM is the server, and PORT and the port after it are free. LARGE_SIZE is the size of the one
large file that goes each way, through a queue, and into a flat inbox.
"""
import binascii
import calendar
import contextlib
import glob
import json
import os
import pathlib
import random
import shutil
import socket
import subprocess
import time
from concurrent.futures import ThreadPoolExecutor

EOT, ACK, NAK = b"\x04", b"\x06", b"\x15"
RECEIVE_PORT = int(os.environ["PORT"])
SEND_PORT = RECEIVE_PORT + 1
LARGE_SIZE = int(os.environ.get("LARGE_SIZE", 8 << 20))

# The most instruments, with the longest names. The server says which ports they get.
NAMES = [f"{n:032}" for n in range(32)]
ports = {}


def connect(port):
    line = socket.create_connection(("127.0.0.1", port), timeout=60)
    line.setsockopt(socket.IPPROTO_TCP, socket.TCP_NODELAY, 1)
    return line, line.makefile("rb")


def frame(index, data, filler=b"\x1a"):
    data = data.ljust(128 if len(data) <= 128 else 1024, filler)
    prefix = bytes([1 if len(data) == 128 else 2, index % 256, 255 - index % 256])
    return prefix + data + binascii.crc_hqx(data, 0).to_bytes(2, "big")


def upload(name, contents, noisy_blocks=(), port=RECEIVE_PORT):
    """Each noisy block loses its first byte, then follows garbage, and then is repeated."""
    line, replies = connect(port)

    def exchange(packet, expected):
        line.sendall(packet)
        assert replies.read(len(expected)) == expected, name

    with line, replies:
        exchange(b"", b"C")
        exchange(frame(0, f"{name}\0{len(contents)}".encode(), b"\0"), ACK + b"C")
        for index, at in enumerate(range(0, len(contents), 1024), start=1):
            block = frame(index, contents[at : at + 1024])
            if index in noisy_blocks:
                exchange(block[1:], NAK)
                exchange(b"\x18\x18\x04" + block, ACK)
            exchange(block, ACK)

        exchange(EOT, NAK)
        exchange(EOT, ACK + b"C")
        exchange(frame(0, b"", b"\0"), ACK)


def download(garbled_blocks=(), port=SEND_PORT):
    """Returns the batch by name. The first ACK of each garbled block is damaged."""
    line, packets = connect(port)

    def ask(request):
        line.sendall(request)
        start = packets.read(1)
        return start if start == EOT else start + packets.read(132 if start == b"\x01" else 1028)

    files = {}
    with line, packets:
        header = ask(b"C")
        while header[3] != 0:
            name, length = header[3:-2].split(b"\0")[:2]
            contents, index, packet = bytearray(), 1, ask(ACK + b"C")
            while packet != EOT:
                assert packet == frame(index, packet[3:-2])
                contents += packet[3:-2]
                if index in garbled_blocks:
                    assert ask(b"\x07") == packet
                index, packet = index + 1, ask(ACK)

            files[name.decode()] = contents[: int(length)]
            assert ask(NAK) == EOT
            header = ask(ACK + b"C")

        line.sendall(ACK)
        assert packets.read() == b""
    return files


def delivered(name, folder="data"):
    """Returns a delivered file, and its history's counts of errors."""
    [path] = glob.glob(f"{folder}/inbox/*/{name}")
    with open(path, "rb") as file, open(f"{path}.history.json") as history:
        return file.read(), json.load(history)["error_counts"]


def put_in_outbox(name, contents):
    with open(f"data/outbox/{name}", "wb") as file:
        file.write(contents)


def check_many_noisy_instruments():
    contents = random.randbytes(300_000)  # enough for the block numbers to wrap around
    put_in_outbox("setup.bin", contents)
    with ThreadPoolExecutor(40) as pool:
        uploads = [pool.submit(upload, f"run{n}", contents[n:], (4, 256)) for n in range(20)]
        downloads = [pool.submit(download, (40, 256)) for _ in range(20)]

    errors = {"damaged_block": 2, "garbage_before_block": 2, "repeated_block": 2}
    for n in range(20):
        uploads[n].result()
        assert delivered(f"run{n}") == (contents[n:], errors)
        assert downloads[n].result() == {"setup.bin": contents}


def check_large_file():
    contents = os.urandom(LARGE_SIZE)
    upload("large.bin", contents)
    assert delivered("large.bin") == (contents, {})
    put_in_outbox("large.bin", contents)
    assert download()["large.bin"] == contents


def enqueue(instrument, name, contents):
    queue = f"data/instruments/{instrument}/queue"
    with open(f"{queue}/.new", "wb") as file:
        file.write(contents)
    os.rename(f"{queue}/.new", f"{queue}/{name}")


def contents_of(instrument, pattern):
    """Returns the contents of an instrument's files that match, oldest transfer first."""
    paths = sorted(glob.glob(f"data/instruments/{instrument}/{pattern}"))
    return [pathlib.Path(path).read_bytes() for path in paths]


def check_own_folders(name):
    upload("RESULT.DAT", name.encode(), port=ports["receiving", name])
    assert delivered("RESULT.DAT", f"data/instruments/{name}") == (name.encode(), {})

    method = random.randbytes(20_000)
    enqueue(name, "method", method)
    assert download((3,), ports["sending", name]) == {"method": method}
    assert download(port=ports["sending", name]) == {}
    assert contents_of(name, "sent/*/method") == [method] and contents_of(name, "queue/*") == []


def check_large_takeover(name):
    contents = os.urandom(LARGE_SIZE)
    enqueue(name, "large.bin", contents)
    dead, packets = connect(ports["sending", name])
    with dead, packets, ThreadPoolExecutor(1) as pool:
        dead.sendall(b"C")
        assert packets.read(133)[3:12] == b"large.bin"
        began = time.monotonic()
        batch = pool.submit(download, port=ports["sending", name])
        assert packets.read() == b"\x18" * 8 and time.monotonic() - began < 5
        assert batch.result() == {"large.bin": contents}

    assert contents_of(name, "sent/*/large.bin") == [contents]
    failures = [json.loads(report)["failure"] for report in contents_of(name, "failed/*")]
    assert failures == ["superseded"]


def check_replacing_while_sending(name):
    """Only versions that the instrument got may leave the queue, and the last one isn't lost."""
    versions = [b"version %d" % n for n in range(1000)]

    def replace_often():
        for version in versions:
            enqueue(name, "often", version)
            time.sleep(random.uniform(0, 0.004))

    received = []
    with ThreadPoolExecutor(1) as pool:
        writer = pool.submit(replace_often)
        while not writer.done() or contents_of(name, "queue/*"):
            received += download(port=ports["sending", name]).values()

    writer.result()
    moved = contents_of(name, "sent/*/often")
    assert all(version in received for version in moved) and versions[-1] in moved


def check_flat_inbox():
    """An importer takes each file as soon as it shows, while 40 come under one name."""
    sent = [("RESULT.DAT", random.randbytes(50_000 + n)) for n in range(40)]
    sent.append(("large.bin", os.urandom(LARGE_SIZE)))
    imported = []
    began = int(time.time())
    with ThreadPoolExecutor(len(sent)) as pool:
        uploads = [pool.submit(upload, name, contents) for name, contents in sent]
        while True:
            is_last_look = all(each.done() for each in uploads)
            for path in pathlib.Path("data/inbox").iterdir():
                if not path.name.endswith(".history.json"):
                    history = json.loads(pathlib.Path(f"{path}.history.json").read_text())
                    contents = path.read_bytes()
                    stamp, name = path.name.split("_", 1)
                    assert (history["name"], history["length"]) == (name, len(contents))
                    at = calendar.timegm(time.strptime(stamp[:15], "%Y%m%d-%H%M%S"))
                    assert began <= at <= time.time()
                    imported.append((name, contents))
                    path.unlink()
            if is_last_look:
                break
            time.sleep(0.001)

    for each in uploads:
        each.result()
    assert sorted(imported) == sorted(sent) and len(os.listdir("data/inbox")) == len(sent)


def check_archiving_importer(connections):
    """An importer frees each name at once, so one that came twice would cost it a file."""
    archive = pathlib.Path(f"archive{connections}")
    archive.mkdir()
    with ThreadPoolExecutor(connections) as pool:
        uploads = [pool.submit(upload, f"RUN{n}/DATA.CSV", b"%d" % n) for n in range(4)]
        while True:
            is_last_look = all(each.done() for each in uploads)
            for path in glob.glob("data/inbox/*_DATA.CSV"):
                for taken in [path, f"{path}.history.json"]:
                    os.replace(taken, archive / os.path.basename(taken))
            if is_last_look:
                break
            time.sleep(0.001)

    for each in uploads:
        each.result()
    archived = [
        (json.loads(pathlib.Path(f"{path}.history.json").read_text())["name"], path.read_text())
        for path in archive.glob("*_DATA.CSV")
    ]
    assert sorted(archived) == [(f"RUN{n}/DATA.CSV", str(n)) for n in range(4)]


def check_linked_inbox():
    """The server refuses to start if its inbox leads out of the data folder, and says why."""
    os.mkdir("linked")
    os.symlink("../data", "linked/inbox")
    flags = ["--receive", f"127.0.0.1:{RECEIVE_PORT}", "--data", "linked"]
    server = subprocess.run([os.environ["PROGRAM"], *flags], capture_output=True, timeout=30)
    assert server.returncode == 1 and b"points outside its folder" in server.stderr


@contextlib.contextmanager
def running_server(flags, port_count):
    server = subprocess.Popen([os.environ["PROGRAM"], *flags], stdout=subprocess.PIPE)
    try:
        for _ in range(port_count):
            words = server.stdout.readline().decode().split()
            assert words, "the server didn't start"
            if words[1] == "for":
                ports[words[0], words[2]] = int(words[4].split(":")[1])
        yield
        assert os.listdir("data/failed") == [] and os.listdir("data/partial") == []
        server.terminate()
        assert server.wait(10) == 0
    finally:
        server.kill()


def main():
    flags = ["--receive", f"127.0.0.1:{RECEIVE_PORT}", "--send", f"127.0.0.1:{SEND_PORT}"]
    with running_server(flags, 2):
        check_many_noisy_instruments()
        check_large_file()

    pathlib.Path("list").write_text("".join(f"{name} 127.0.0.1:0 127.0.0.1:0\n" for name in NAMES))
    with running_server(["--instruments", "list"], 2 * len(NAMES)):
        with ThreadPoolExecutor(len(NAMES)) as pool:
            list(pool.map(check_own_folders, NAMES))
        check_large_takeover(NAMES[0])
        check_replacing_while_sending(NAMES[1])

    shutil.rmtree("data")
    os.environ["TZ"] = "Asia/Tokyo"  # Names are in UTC all the same.
    with running_server(["--receive", f"127.0.0.1:{RECEIVE_PORT}", "--flat-inbox"], 1):
        check_flat_inbox()
        check_archiving_importer(connections=1)
        check_archiving_importer(connections=4)

    check_linked_inbox()


main()
