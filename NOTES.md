# Notes

## Open questions about the spec

- **What is the probe's layout?** SPEC.md names the fields, but not their sizes or order, and there is no sample file. This program defines a 50-byte layout. Check it against the real probe. Only src/header.stet reads it.
- **Can timestamps go backward?** SPEC.md doesn't say. We assume that they can, and count such packets like any others.
- **Should a rejected header stop the run?** We report it, go on with the next one and exit with 1. Its length can't be trusted, so it is in no record, and isn't part of the file's byte total.

## Rules that must always hold

1. Every packet's bytes are counted in exactly one record, of its own flow, so the records' byte total equals the file's.
2. No record covers a span longer than the active timeout.
3. The table never holds more flows than its size.
4. A flow is never cut short without cause: it went idle, it ran too long, its slot was needed, or the file ended.
5. When a slot is needed, the least recently seen flow goes first.
6. A header is decoded whole or rejected whole.
7. An address that is read from a header and written back gives the same bytes.
