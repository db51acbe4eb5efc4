# Reviews

## 2027-01-09, of c8d2238

I tried the built server with:
- odd ids, labels, paths and amounts, the edges of the line, depth, path and quota limits, a line cut
  short, a stranger, and each token on the other's commands
- six connections resending the same 30,000 records through seven kills, a second server on the same
  data, a log cut short or removed, and CHECK during heavy writing
- thousands of generated fields with known losses, blanks and units, or with no change, and some
  renames
- 5,000 events, and 1,000 reports of up to 58 KB.

No confirmed record was lost, no resend was counted twice, and no client saw another's data. Bugs 1
to 3 are all changes that CHECK plays down.

### Bugs, worst first
In 1 to 3, shop sends one event in v1 and v2, and a report reads the field. Then come
`COMPARE shop v1 v2` and `CHECK shop v1 v2`.

**1. A field can lose most of its records, and its report is `ok`.** Each record is
`{"price":19.99}` or `{}`, and those with a price come first.

| With a price in v1 | In v2 | Odds of that by chance | The program says | Nearby, it says |
|-|-|-|-|-|
| 97 of 100 | 30 of 100 | 1 in 10^25 | "0 findings.", `ok` | `rarer` for 98 and then 80 |
| 45 of 100 | 3 of 100 | 1 in 10^12 | "0 findings.", `ok` | `missing` for 45 and then 2 |
| 1,000 of 10,000 | 2 of 200 | 1 in 4 million | "0 findings.", `ok` | `missing` for 1 of 200 |

The first is just as silent with `{"price":0}` in place of `{}`. Of 200 fields that fell at random
from 95% to 30%, with 100 records in each release, 156 got no line.

The right answer is `rarer` (or `blanked`) and `broken`. README.md promises that for a fall by half
or more that's far beyond chance, once both releases have 100 records, and says that `ok` only
overlooks "a smaller loss", such as 90% to 50%. If the counts are thought too few, the answer is
still not `ok`.

**2. A third of the prices can change type, and the report is `ok`.** v1 has 100 records
`{"price":19.99}`. v2 has 34 of `{"price":"19.99"}`, and then 66 like v1's. The program says
"0 findings." and `ok`, though 35 gives `type_changed`. It's also silent with 1,100 texts among
10,000 new records.

The right answer is `type_changed`, since texts have become much commoner, beyond chance (1 in
10^11, and 1 in 100,000). At the least it's `undecided`, which README.md gives to a field that seems
to have a new type. Its list of what `ok` can't see has no change of type.

**3. An optional text that turns blank doesn't get what README.md promises.** Each release has
10,000 records. v1's begin with some `{"coupon":"SAVE"}`, and the rest are `{}`.
- v1 has 5,000 coupons. So has v2, but two in every five are "undefined", and PROFILE shows 46% of
  the sample so. The program gives no finding, and `ok`. README.md says "Texts that were all real
  are `blanked` once 32 of the 100 sampled are blank". Its table asks for a fall by half here, so the
  two disagree, and it may be the sentence that's wrong.
- v1 has 1,000 coupons, and every record of v2 is `{"coupon":"undefined"}`. The program gives
  `undecided` and `unsure`. The right answer is `blanked` and `broken`, by "Texts that are now all
  blank are `blanked` if 17 of the old sample were real". Here all 100 were. With the numbers 5 and
  0 in place of the texts, it is `blanked`.

**4. Reports that were accepted can stop COMPARE, CHECK and REPORTS on a small server.** Run with
`STET_MEMORY=256M`, the size that test/run.py says everything has to fit. Each release has 100 records
of e0 to e19, with the fields price_0 to price_99. Declare 1,000 reports that each read all 100 fields
of all 20 events, which is 22 MB in all. Each gets `OK`. The three commands should then answer, or
at least give an `ERR`. Each runs out of memory, and the connection is reset with no reply. The
server stays up. It works with 50 paths to an event, or with 1 GB. Few agencies will have this many.

### Gaps for the owner to decide
Each follows from README.md or NOTES.md, and I saw each. The first four give `ok`, and README.md's
list of what `ok` can't see doesn't name them.
- **Should a much larger amount be doubted, whatever the factor?** There's no line when a price goes
  from cents to micros (1999 to 19990000), a time from seconds to nanoseconds, or a price to cents
  in the release that also changes it (29.99 to 1949, or 9.99 to 1599).
- **Should other currencies be read?** There's no line for "19.99 USD" to "1999 USD", or for the
  same switch with "R$", "US$", "¥" or "kr", or from "1 019,99 €" to "101999".
- **Should a list's items be counted?** If three of each cart's four items lose their price, or get
  null, there's no line, since a record counts once. If they get 0, it's `blanked`.
- **Should one old outlier hide a switch to cents on some pages?** v1 has 100 prices from 10.99 to
  69.99, except for one of 2500. Half of v2's are in cents, and there's no line. Nor is there when a
  tenth of 5,000 prices switch, which makes revenue about 11 times too high.
- **Is a text `event_id` always a record's own id?** v2 sent 300 purchases at three prices, all with
  the id "undefined". One was saved, 99 more got `OK 1`, and 200 got `ERR conflict`. So 299 are lost,
  and CHECK only says `unsure`. The ticket asks for `OK 1` in place of those errors, which is the open
  question in NOTES.md.
- **Should a number be an id?** 150 copies of `{"event_id":7}` are all counted, and still make an
  optional coupon `missing` and its report `broken`. The ticket asks for this.
- **Should names that are data fill a profile?** With a cart keyed by 600 product ids, a price that
  went from every record to none is only `undecided`.
