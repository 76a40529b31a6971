"""The viewer's arguments, lines and exit codes, for traces that C has saved."""
import subprocess
import unittest
from pathlib import Path

STARTED, ENGAGED, RELEASED = "0\tstarted", "1500\tbrake 2 engaged", "1500\tbrake 2 released"
ZEROS, ZEROS_LINE = bytes(4096), "-\t<damaged trace: 4096 bytes at offset 0>"
WHOLE_PATH = "1500\taxis 7: cannot open /var/lib/conveyor/calibration/left/encoder-offsets.table"
CUT_PATH = "1500\taxis 7: cannot open /var/lib/conveyor/calibration/l[...line cut]"


def saved(names):
    """Returns the pieces that have these names in save_pieces.c."""
    return subprocess.check_output(["./save_pieces", *names.split()])


class Lines(unittest.TestCase):
    def check(self, trace, code, lines, options=()):
        """The trace has to give the same from a file as from a pipe."""
        Path("trace").write_bytes(trace)
        expected = "".join(line + "\n" for line in lines).encode()
        for path in "trace", "/dev/stdin":
            run = subprocess.run(["./view_sanitized", *options, path], input=trace, capture_output=True)
            self.assertEqual((run.stdout, run.stderr, run.returncode), (expected, b"", code), (options, path))

    def test_each_entry_has_its_stamp_and_its_text(self):
        stalled = "18446744073709551615\tleft conv[...9 bytes cut] stalled at +12.50 mm, tick 18446744073709551615"
        self.check(saved("A E1 E2 E3"), 0, [STARTED, ENGAGED, stalled])

    def test_an_empty_trace_has_no_lines(self):
        self.check(b"", 0, [])

    def test_each_entry_is_read_under_its_own_table(self):
        self.check(saved("A E2 B F2 E2"), 0, [ENGAGED, RELEASED, ENGAGED])

    def test_an_entry_before_its_table_is_listed_and_exits_with_1(self):
        self.check(saved("B E2 A E2"), 1, ["1500\t<raw record, format 1: table not in trace> signed 2", ENGAGED])

    def test_damage_has_a_line_and_exits_with_1(self):
        self.check(ZEROS + saved("A E1"), 1, [ZEROS_LINE, STARTED])
        torn = saved("A E1") + saved("E3")[:1] + saved("B F2")
        self.check(torn, 1, [STARTED, "-\t<damaged trace: 1 byte at offset 175>", RELEASED])

    def test_a_bad_record_or_format_is_no_damage_to_the_trace(self):
        damaged = "3\t<raw record: damaged> 01 00 00"
        self.check(saved("damaged C gap faulty damaged"), 0, [
            damaged,
            "1\t<raw record, format 0: no such format>",
            "2\t<raw record, format 1: bad conversion at offset 0> signed 2",
            damaged,
        ])

    def test_a_limit_shortens_sentences_and_listings_but_no_stamp_or_damage(self):
        self.check(ZEROS + saved("D path"), 1, [ZEROS_LINE, CUT_PATH], ["--limit", "64"])
        self.check(saved("path A E3"), 1, [
            "1500\t<raw record, format 1: table not in trace> signed 7[...line cut]",
            "18446744073709551615\tleft conv[...9 bytes cut] stalled at +12.50 mm, tic[...line cut]",
        ], ["--limit", "64"])

    def test_a_limit_may_begin_with_zeros(self):
        for limit in "64", "000000000000000000000064":
            self.check(saved("D path"), 0, [CUT_PATH], ["--limit", limit])

    def test_a_text_that_fits_is_whole(self):
        for options in [], ["--limit", "76"], ["--limit", "1000000000"]:
            self.check(saved("D path"), 0, [WHOLE_PATH], options)


class Failures(unittest.TestCase):
    def setUp(self):
        Path("trace").write_bytes(saved("D path"))

    def check(self, message, args, out="out"):
        """It has to print nothing, begin its message so, and exit with 2."""
        with open(out, "wb") as sink:
            run = subprocess.run(["./view_sanitized", *args], stdout=sink, stderr=subprocess.PIPE, text=True)
        self.assertEqual((run.stderr[: len(message)], Path(out).stat().st_size, run.returncode), (message, 0, 2), args)

    def test_a_missing_file_or_a_folder_cannot_be_read(self):
        self.check("view: can't read missing: ", ["missing"])
        self.check("view: can't read missing: ", ["--limit", "64", "missing"])
        self.check("view: can't read .: ", ["."])

    def test_a_full_disk_cannot_be_printed_to(self):
        self.check("view: can't print ", ["trace"], out="/dev/full")

    def test_a_limit_is_just_digits_and_in_range(self):
        for limit in 63, -64, "64k", 1000000001, 0, "", "+64", " 64", "64 ", "0x40", "64.0", 2**32 + 64, 2**64 + 64:
            self.check("view: the limit ", ["--limit", str(limit), "trace"])

    def test_it_takes_just_one_file_after_at_most_one_limit(self):
        for args in "", "trace trace", "--limit", "--limit 64", "--limit trace", "trace --limit 64", "--limit 64 --limit 64 trace":
            self.check("usage: ", args.split())
