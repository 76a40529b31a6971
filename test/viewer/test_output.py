"""The viewer's output is slow, or fails."""
import contextlib
import os
import random
import resource
import socket
import subprocess
import time
import tty
import unittest
from pathlib import Path

from traces import Table, ticks

MESSAGE = rb"\Aview: can't print the trace: .*\n\Z"


def draw_trace(draw):
    """Returns a trace and its lines, which may be longer than any buffer."""
    table = Table(b"%*llu%*llu")
    widths = [draw.randrange(draw.choice([10, 300, 65_536])) for _ in range(draw.randrange(1, 100))]
    trace = table.piece + b"".join(table.entry(i, width, i, width, 7) for i, width in enumerate(widths))
    return trace, b"".join(b"%d\t%*d%*d\n" % (i, width, i, width, 7) for i, width in enumerate(widths))


def open_socket():
    return [end.detach() for end in socket.socketpair()]


def open_terminal():
    source, sink = os.openpty()
    tty.setraw(sink)
    return source, sink


def read_slowly(source, draw):
    out = bytearray()
    time.sleep(0.05)

    # A terminal ends with an error.
    with open(source, "rb", buffering=0) as stream, contextlib.suppress(OSError):
        while some := stream.read(draw.randrange(1, 50_000)):
            out += some
            time.sleep(draw.choice([0, 0, 0.001]))
    return out


class Output(unittest.TestCase):
    def test_a_slow_pipe_that_does_not_block_gets_every_line(self):
        trace, lines = ticks()
        Path("ticks").write_bytes(trace)
        source, sink = os.pipe()
        os.set_blocking(sink, False)
        with subprocess.Popen(["./view", "ticks"], stdout=sink) as viewer:
            os.close(sink)
            out = bytearray()
            while some := os.read(source, 4096):
                out += some
                time.sleep(0.001)
        os.close(source)
        self.assertTrue(out == lines, out.count(b"\n"))
        self.assertEqual(viewer.returncode, 0)

    def test_nothing_more_is_written_to_a_file_that_was_full_for_a_moment(self):
        (trace, lines), limit = ticks(), 1 << 20
        Path("ticks").write_bytes(trace * 20)
        usual = resource.getrlimit(resource.RLIMIT_FSIZE)

        # Passing the limit also raises SIGXFSZ, which Python ignores unless it restores the signals.
        for restore_signals in False, True:
            with self.subTest(restore_signals=restore_signals), open("out", "wb") as out:
                with subprocess.Popen(
                    ["./view", "ticks"], stdout=out, stderr=subprocess.PIPE, restore_signals=restore_signals,
                    preexec_fn=lambda: resource.setrlimit(resource.RLIMIT_FSIZE, (limit, usual[1])),
                ) as viewer:
                    while viewer.poll() is None and os.path.getsize("out") < limit:
                        time.sleep(0.01)
                    try:
                        viewer.wait(0.5)
                    except subprocess.TimeoutExpired:
                        resource.prlimit(viewer.pid, resource.RLIMIT_FSIZE, usual)
                    message = viewer.stderr.read()
                self.assertTrue(Path("out").read_bytes() == lines[:limit], os.path.getsize("out"))
                self.assertEqual(viewer.returncode, 2)
                self.assertRegex(message, MESSAGE)

    def test_a_closed_pipe_is_a_failed_write(self):
        Path("ticks").write_bytes(ticks()[0])
        with subprocess.Popen(["./view", "ticks"], stdout=subprocess.PIPE, stderr=subprocess.PIPE) as viewer:
            viewer.stdout.close()
            self.assertRegex(viewer.stderr.read(), MESSAGE)
        self.assertEqual(viewer.returncode, 2)

    def test_any_slow_output_gets_every_line(self):
        for seed in range(30):
            draw = random.Random(seed)
            trace, lines = draw_trace(draw)
            Path("drawn").write_bytes(trace)
            source, sink = draw.choice([os.pipe, open_socket, open_terminal])()
            os.set_blocking(sink, draw.random() < 0.2)
            with self.subTest(seed=seed):
                with subprocess.Popen([draw.choice(["./view", "./view_by_64"]), "drawn"], stdout=sink) as viewer:
                    os.close(sink)
                    out = read_slowly(source, draw)
                self.assertEqual((out == lines, viewer.returncode), (True, 0))

    def test_a_file_that_fills_anywhere_has_all_the_lines_or_their_start_and_a_message(self):
        for seed in range(30):
            draw = random.Random(seed)
            trace, lines = draw_trace(draw)
            Path("drawn").write_bytes(trace)
            limit = draw.choice([0, draw.randrange(len(lines)), len(lines) - 1, len(lines)])
            with self.subTest(seed=seed), open("out", "wb") as out:
                run = subprocess.run(
                    ["./view", "drawn"], stdout=out, stderr=subprocess.PIPE,
                    preexec_fn=lambda: resource.setrlimit(resource.RLIMIT_FSIZE, (limit, limit)),
                )
                self.assertTrue(Path("out").read_bytes() == lines[:limit])
                self.assertEqual(run.returncode, 0 if limit == len(lines) else 2)
                self.assertRegex(run.stderr, rb"\A\Z" if limit == len(lines) else MESSAGE)

    def test_a_message_waits_for_a_full_pipe_too(self):
        source, sink = os.pipe()
        os.set_blocking(sink, False)
        filled = os.write(sink, bytes(1 << 22))
        with subprocess.Popen(["./view", "missing"], stderr=sink):
            os.close(sink)
            self.assertRegex(read_slowly(source, random.Random(0))[filled:], rb"\Aview: can't read missing: .*\n\Z")
