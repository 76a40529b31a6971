"""The viewer's output is slow, or fails."""
import os
import resource
import subprocess
import time
import unittest
from pathlib import Path

from traces import ticks

MESSAGE = rb"\Aview: can't print the trace: .*\n\Z"


class Output(unittest.TestCase):
    def test_a_slow_pipe_that_does_not_block_gets_every_line(self):
        trace, lines = ticks()
        Path("ticks").write_bytes(trace)
        source, sink = os.pipe()
        os.set_blocking(sink, False)
        with subprocess.Popen(["./view", "ticks"], stdout=sink) as viewer:
            os.close(sink)
            out = bytearray()
            while some := os.read(source, 4096):
                out += some
                time.sleep(0.001)
        os.close(source)
        self.assertTrue(out == lines, out.count(b"\n"))
        self.assertEqual(viewer.returncode, 0)

    def test_nothing_more_is_written_to_a_file_that_was_full_for_a_moment(self):
        (trace, lines), limit = ticks(), 1 << 20
        Path("ticks").write_bytes(trace * 20)
        usual = resource.getrlimit(resource.RLIMIT_FSIZE)

        # Passing the limit also raises SIGXFSZ, which Python ignores unless it restores the signals.
        for restore_signals in False, True:
            with self.subTest(restore_signals=restore_signals), open("out", "wb") as out:
                with subprocess.Popen(
                    ["./view", "ticks"], stdout=out, stderr=subprocess.PIPE, restore_signals=restore_signals,
                    preexec_fn=lambda: resource.setrlimit(resource.RLIMIT_FSIZE, (limit, usual[1])),
                ) as viewer:
                    while viewer.poll() is None and os.path.getsize("out") < limit:
                        time.sleep(0.01)
                    try:
                        viewer.wait(0.5)
                    except subprocess.TimeoutExpired:
                        resource.prlimit(viewer.pid, resource.RLIMIT_FSIZE, usual)
                    message = viewer.stderr.read()
                self.assertTrue(Path("out").read_bytes() == lines[:limit], os.path.getsize("out"))
                self.assertEqual(viewer.returncode, 2)
                self.assertRegex(message, MESSAGE)

    def test_a_closed_pipe_is_a_failed_write(self):
        Path("ticks").write_bytes(ticks()[0])
        with subprocess.Popen(["./view", "ticks"], stdout=subprocess.PIPE, stderr=subprocess.PIPE) as viewer:
            viewer.stdout.close()
            self.assertRegex(viewer.stderr.read(), MESSAGE)
        self.assertEqual(viewer.returncode, 2)
