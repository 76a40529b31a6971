# Prints the part of load.c that a real program would have by hand: a table of 300 formats, and a
# log call for each. The seed is fixed, so every run prints the same.
import random

rng = random.Random(2027)

# Each row has its share of the arguments, its conversions, the C that's logged and some names.
KINDS = [
    (24, ["%d", "%d", "%d", "%u", "%3d", "%5u", "%02d", "%-4d", "%+d"], "counter", "axis count retries step queue slot"),
    (13, ["%#x", "%08x", "%#010x", "%04X", "%x"], "status", "status flags mask faults"),
    (13, ["%llu", "%llu", "%lld", "%20llu"], "ticks", "tick deadline started elapsed"),
    (26, ["%.3f", "%.3f", "%.3f", "%.2f", "%8.3f", "%+.1f", "%f", "%+9.4f"], "measured", "mm volts amps celsius torque rpm"),
    (3.5, ["%e", "%.3e", "%+.2e"], "measured", "error drift residual"),
    (3.5, ["%g", "%g", "%.4g"], "measured", "gain ratio scale"),
    (12, ["%s", "%s", "%s", "%-12s", "%10s", "%.16s"], "name", "part task state device"),
    (1.9, ["%s"], "path", "path file"),
    (2.8, ["%p"], "pointer", "buffer handle"),
]
COUNTS = [4, 9, 23, 27, 20, 8, 4, 3, 2]  # How often a call has 0, 1, 2 ... arguments.
WORDS = "motor drive loop sensor valve limit reached stalled at is now after while homing ready on".split()


def any_call():
    """Returns a format's text, its names and the C for its arguments."""
    kinds = rng.choices(KINDS, [kind[0] for kind in KINDS], k=rng.choices(range(9), COUNTS)[0])
    size = rng.randint(30, 100)
    while True:
        names = []
        for kind in kinds:
            name = rng.choice(kind[3].split())
            names.append(name + str(len(names)) if name in names else name)
        parts = [rng.choice([name + "=", name + " ", ""]) + rng.choice(kind[1]) for name, kind in zip(names, kinds)]
        places = [[] for _ in range(len(parts) + 1)]
        text = " ".join(parts)
        while len(text) < size:
            rng.choice(places).append(rng.choice(WORDS))
            text = " ".join(word for place, part in zip(places, parts + [None]) for word in place + [part] if word)
        if len(text) <= 100:
            return text, ", ".join(names), [f"{kind[2]}[at + {i}]" for i, kind in enumerate(kinds)]
        size = max(size - 1, 30)


calls = [any_call() for _ in range(300)]

print("static const deferlog_Format formats[] = {")
for text, names, _ in calls:
    print(f'  DEFERLOG_FORMAT("{text}", "{names}"),')
print("};\n")

print("static inline deferlog_IntOrNoRoom log_call(uint8_t *slot, unsigned call, size_t at) {\n  switch (call) {")
for number, (_, _, args) in enumerate(calls):
    print(f"    case {number}: return DEFERLOG_PACK({', '.join(['slot', 'SLOT_SIZE', str(number)] + args)});")
print("    // A mistake, which disagrees with its format.")
print("    default: return DEFERLOG_PACK(slot, SLOT_SIZE, (uint32_t)(at % 300), measured[at], pointer[at], counter[at]);")
print("  }\n}")
