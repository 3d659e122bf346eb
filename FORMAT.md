# The laboratory file

A file is the 8 bytes `CHROMAT1`, and then records. Numbers are little-endian, and `i` marks one in
two's complement. A *text* is its size in bytes as a u64, and then that much UTF-8. A *position* is
a u32, the number of a sample, counting from 0. A *level* is an i32, in µV.

## Records
| Field | Type | |
|-|-|-|
| kind | u8 | from the next table |
| size | u64 | of the body |
| body | | exactly the kind's fields |
| checksum | u32 | CRC-32, as in zip, from 4 bytes before the kind to the end of the body |

Each checksum takes in the one before it, so a record can't go missing or move unnoticed.

| Kind | Record | Body |
|-|-|-|
| 1 | settings | batch text, ms between samples u16 (at least 1), baseline level at the first sample, and at the last, least peak height in µV u32, position in the main peak, least purity in 0.001% i64 (0 to 100,000) |
| 2 | samples | a level for each sample, from 2 to 2³² − 1 of them |
| 3 | split | *head*, position |
| 4 | baseline | *head*, start position, a later end position, start level, end level |
| 5 | result | *head*, verdict u8 (0 pass, 1 fail, 2 none), whether there's a purity u8 (0 or 1), if so the purity in 0.001% i64, and then for each peak in order: start position, end position, area i128 |
| 6 | note | *head* |
| 7 | close | nothing |

The settings come first and the samples second, once each. The rest is the history, in the order
that it happened. An entry's *head* is its time in seconds since 1970 UTC (i64, from 0 to the end of
the year 9999), its author's text, and its comment's text.

Records are only ever added. Whoever adds some finishes with a close record, so a file that doesn't
end with one has been cut short.

## The arithmetic
**Automatic peaks.** The settings give a straight baseline under the whole run. A peak is an
unbroken stretch of samples that are at least 1 µV above it, one of which is at least the least
height above it. The peak also takes in the sample on each side, where there is one.

**A split** cuts the peak that has its position strictly inside it. Both parts keep the baseline.

**A baseline** replaces that of every peak between its start and end. There has to be at least one,
neither end may be strictly inside a peak, and the end may not be past the last sample.

**Areas** are whole numbers of 0.0001 µV·s. With samples `y` that are `ms` apart, a peak from `a` to
`b`, over a baseline from level `p` at position `s` to level `q` at position `e`, has the area

    5·ms·Σ(y[i] + y[i+1]) − (U(b) − U(a))      summing over a ≤ i < b, where
    U(x) = floor(5·ms·(x − s)·(2p + (q − p)·(x − s)/(e − s)))

`U` is the area under the baseline up to `x`. The two parts of a split share one `U`, so they add up
to the whole exactly.

**The purity** is the main peak's area as a percentage of all the peaks' area, rounded down to
0.001%. The main peak is the one with `a` ≤ the settings' position < `b`. The batch passes if that's
at least the least purity. There's no purity and no verdict if there's no main peak, if any peak's
area is negative, or if the total is zero.

## Listings
`recheck pack` makes a file from a text listing, such as an instrument's export. It copies saved
results as they're given, and checks none of them. Blank lines and lines that begin with `#` are
skipped. Each of the six settings is given once, and `samples` as often as it takes. Lines end with
LF or CR LF, and any other kind of line break inside one is a mistake.

    batch NAME
    interval_ms MS
    baseline START_LEVEL END_LEVEL
    least_height MICROVOLTS
    main_peak_at POSITION
    least_purity PERCENT
    samples LEVEL...
    split  TIME AUTHOR POSITION
    redraw TIME AUTHOR START END START_LEVEL END_LEVEL
    result TIME AUTHOR pass|fail|none PERCENT|none [START END AREA]...
    note   TIME AUTHOR

A time is written as `2027-01-05T09:30:00Z`, in whole seconds. An author is one word, and an area is
in µV·s with up to four places. The last four kinds of line may end with `|` and a comment.

## Limits files
`recheck report --limits` reads the limits on impurities from a text file in UTF-8. It has a listing's
rules for blank lines, lines that begin with `#`, and line ends. Its lines may come in any order.

    ignore FROM TO
    named NAME FROM TO PERCENT
    unnamed PERCENT
    total PERCENT
    threshold PERCENT

Times are seconds from 0, and percentages are from 0 to 100, both with up to three places. `unnamed`
and `total` are given once, and `threshold` at most once, or else it's 0. FROM is before TO. Windows of
either kind may touch, but not overlap. Each NAME is a different word, and isn't `main`, `ignored`,
`unnamed` or `total`.
