#!/usr/bin/env python3
"""Plays one surfacing: buoy.py HOST PORT TOKEN LAST_APPLIED_ID"""
import socket
import struct
import sys
import zlib

REASONS = {1: "bad_frame", 2: "bad_token", 3: "unknown_id", 4: "try_later"}


def send(link, kind, body):
    frame = kind + struct.pack(">H", len(body)) + body
    link.write(frame + struct.pack(">I", zlib.crc32(frame)))
    link.flush()


def read_exactly(link, size):
    data = link.read(size)
    if len(data) < size:
        sys.exit("the link dropped")
    return data


def receive(link):
    header = read_exactly(link, 3)
    body = read_exactly(link, int.from_bytes(header[1:], "big"))
    if read_exactly(link, 4) != struct.pack(">I", zlib.crc32(header + body)):
        sys.exit("a frame was damaged")
    return header[:1], body


def surface(host, port, token, applied):
    link = socket.create_connection((host, port), timeout=60).makefile("rwb")
    send(link, b"H", struct.pack(">I", applied) + token.encode())
    while True:
        kind, body = receive(link)
        if kind == b"D":
            print("done")
            return
        if kind == b"R":
            sys.exit(f"refused: {REASONS[body[0]]}")

        command_id, setting_size = struct.unpack(">IB", body[:5])
        if command_id > applied:
            setting, value = body[5 : 5 + setting_size], body[5 + setting_size :]
            print(command_id, setting.decode(), value.decode())
            applied = command_id
        send(link, b"A", struct.pack(">I", command_id))


if __name__ == "__main__":
    if len(sys.argv) != 5:
        sys.exit(__doc__)
    surface(sys.argv[1], int(sys.argv[2]), sys.argv[3], int(sys.argv[4]))
