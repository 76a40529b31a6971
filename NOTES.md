# Notes

## Open questions
SPEC.md is silent on these. Each says what the library does today.

- **Does `%x` agree with a negative number, or `%d` with one that needs 64 bits?** No. printf would
  show some other number than the one that was logged, so the record gets a raw listing, which has
  the exact value. To log a signed number's bits, cast it to an unsigned type.
- **Where do the values' names come from?** From a list beside each format in the table, so that the
  formats themselves stay plain printf.
- **Is a string's cut shown if the precision, as in `%.3s`, would have hidden the lost bytes anyway?**
  Yes, always.

## What must always hold
1. Logging never upsets my control loop. Packing doesn't allocate, crash or hang, and it writes only
   inside the buffer that I gave it.
2. I get back what I logged. Only strings are ever shortened, and only when the record is too big.
3. If a string was shortened, the text shows me where.
4. Every 64-bit integer prints exactly.
5. I never read a guessed sentence. A record that disagrees with its format comes back as a marked
   raw listing.
6. A sentence with whole strings is what printf would have printed.
7. No record and no format, however broken, crashes my reader.
