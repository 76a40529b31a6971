"""Writes traces from README.md's layout, without the library."""
import functools
import struct

DAMAGE = rb"-\t<damaged trace: [1-9]\d* bytes? at offset \d+>"


def eight_shifts(register):
    for _ in range(8):
        register = (register >> 1) ^ (0xC96C5795D7870F42 if register & 1 else 0)
    return register


STEPS = [eight_shifts(byte) for byte in range(256)]
ADDING = [bytes((byte + key) % 256 for byte in range(256)) for key in range(256)]


def checksum(data):
    register = 2**64 - 1
    for byte in data:
        register = STEPS[(register ^ byte) & 0xFF] ^ (register >> 8)
    return register ^ (2**64 - 1)


def piece(kind, body):
    covered, keys = bytearray(b"\xfc" + kind), bytearray()
    for at in range(0, len(body), 100):
        block = body[at : at + 100]
        keys.append(next(key for key in range(2, 252, 2) if 0xFC - key not in block and 0xFD - key not in block))
        covered += block.translate(ADDING[keys[-1]])
    total = checksum(covered + keys)
    return bytes(covered + keys) + bytes(total >> 7 * i & 0x7F for i in range(10)) + b"\xfd"


def argument(value):
    if isinstance(value, int):
        return struct.pack("<BQ", 2, value)
    return struct.pack("<BQ", 5, len(value)) + value


class Table:
    """A table of one format, which has no names."""

    def __init__(self, text):
        body = struct.pack("<QQ", len(text), 0) + text
        self.id, self.piece = checksum(body), piece(b"T", body)

    def entry(self, stamp, *values):
        start = struct.pack("<QQII", self.id, stamp, 0, 2**32 - 1)
        return piece(b"E", start + b"".join(map(argument, values)))


@functools.cache
def ticks():
    """Returns a trace of 100,000 entries, and its lines."""
    table = Table(b"tick %llu, again %llu")
    trace = table.piece + b"".join(table.entry(i, i, i) for i in range(100_000))
    return trace, b"".join(b"%d\ttick %d, again %d\n" % (i, i, i) for i in range(100_000))
