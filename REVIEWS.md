# Reviews

## 2027-01-09, of c8d2238

I tried the built server with:
- odd ids, labels, paths and amounts, the edges of the line, depth, path and quota limits, a line cut
  short, a stranger, and each token on the other's commands
- six connections resending the same 30,000 records through seven kills, a second server on the same
  data, a log cut short or removed, and CHECK during heavy writing
- thousands of generated fields with known losses, blanks and units, or with no change, and some
  renames
- 5,000 events, and 1,000 reports of up to 58 KB.

No confirmed record was lost, no resend was counted twice, and no client saw another's data. Bugs 1
to 3 are all changes that CHECK plays down.

### Bugs, worst first
In 1 to 3, shop sends one event in v1 and v2, and a report reads the field. Then come
`COMPARE shop v1 v2` and `CHECK shop v1 v2`.

**1. A field can lose most of its records, and its report is `ok`.** Each record is
`{"price":19.99}` or `{}`, and those with a price come first.

| With a price in v1 | In v2 | Odds of that by chance | The program says | Nearby, it says |
|-|-|-|-|-|
| 97 of 100 | 30 of 100 | 1 in 10^25 | "0 findings.", `ok` | `rarer` for 98 and then 80 |
| 45 of 100 | 3 of 100 | 1 in 10^12 | "0 findings.", `ok` | `missing` for 45 and then 2 |
| 1,000 of 10,000 | 2 of 200 | 1 in 4 million | "0 findings.", `ok` | `missing` for 1 of 200 |

The first is just as silent with `{"price":0}` in place of `{}`. Of 200 fields that fell at random
from 95% to 30%, with 100 records in each release, 156 got no line.

The right answer is `rarer` (or `blanked`) and `broken`. README.md promises that for a fall by half
or more that's far beyond chance, once both releases have 100 records, and says that `ok` only
overlooks "a smaller loss", such as 90% to 50%. If the counts are thought too few, the answer is
still not `ok`.

**2. A third of the prices can change type, and the report is `ok`.** v1 has 100 records
`{"price":19.99}`. v2 has 34 of `{"price":"19.99"}`, and then 66 like v1's. The program says
"0 findings." and `ok`, though 35 gives `type_changed`. It's also silent with 1,100 texts among
10,000 new records.

The right answer is `type_changed`, since texts have become much commoner, beyond chance (1 in
10^11, and 1 in 100,000). At the least it's `undecided`, which README.md gives to a field that seems
to have a new type. Its list of what `ok` can't see has no change of type.

**3. An optional text that turns blank doesn't get what README.md promises.** Each release has
10,000 records. v1's begin with some `{"coupon":"SAVE"}`, and the rest are `{}`.
- v1 has 5,000 coupons. So has v2, but two in every five are "undefined", and PROFILE shows 46% of
  the sample so. The program gives no finding, and `ok`. README.md says "Texts that were all real
  are `blanked` once 32 of the 100 sampled are blank". Its table asks for a fall by half here, so the
  two disagree, and it may be the sentence that's wrong.
- v1 has 1,000 coupons, and every record of v2 is `{"coupon":"undefined"}`. The program gives
  `undecided` and `unsure`. The right answer is `blanked` and `broken`, by "Texts that are now all
  blank are `blanked` if 17 of the old sample were real". Here all 100 were. With the numbers 5 and
  0 in place of the texts, it is `blanked`.

**4. Reports that were accepted can stop COMPARE, CHECK and REPORTS on a small server.** Run with
`STET_MEMORY=256M`, the size that test/run.py says everything has to fit. Each release has 100 records
of e0 to e19, with the fields price_0 to price_99. Declare 1,000 reports that each read all 100 fields
of all 20 events, which is 22 MB in all. Each gets `OK`. The three commands should then answer, or
at least give an `ERR`. Each runs out of memory, and the connection is reset with no reply. The
server stays up. It works with 50 paths to an event, or with 1 GB. Few agencies will have this many.

### Gaps for the owner to decide
Each follows from README.md or NOTES.md, and I saw each. The first four give `ok`, and README.md's
list of what `ok` can't see doesn't name them.
- **Should a much larger amount be doubted, whatever the factor?** There's no line when a price goes
  from cents to micros (1999 to 19990000), a time from seconds to nanoseconds, or a price to cents
  in the release that also changes it (29.99 to 1949, or 9.99 to 1599).
- **Should other currencies be read?** There's no line for "19.99 USD" to "1999 USD", or for the
  same switch with "R$", "US$", "¥" or "kr", or from "1 019,99 €" to "101999".
- **Should a list's items be counted?** If three of each cart's four items lose their price, or get
  null, there's no line, since a record counts once. If they get 0, it's `blanked`.
- **Should one old outlier hide a switch to cents on some pages?** v1 has 100 prices from 10.99 to
  69.99, except for one of 2500. Half of v2's are in cents, and there's no line. Nor is there when a
  tenth of 5,000 prices switch, which makes revenue about 11 times too high.
- **Is a text `event_id` always a record's own id?** v2 sent 300 purchases at three prices, all with
  the id "undefined". One was saved, 99 more got `OK 1`, and 200 got `ERR conflict`. So 299 are lost,
  and CHECK only says `unsure`. The ticket asks for `OK 1` in place of those errors, which is the open
  question in NOTES.md.
- **Should a number be an id?** 150 copies of `{"event_id":7}` are all counted, and still make an
  optional coupon `missing` and its report `broken`. The ticket asks for this.
- **Should names that are data fill a profile?** With a cart keyed by 600 product ids, a price that
  went from every record to none is only `undecided`.

## 2027-01-09, a second review, of ee89e58

The code is the same as above, so I looked elsewhere and didn't try those four bugs again. I tried
the built server with:
- switches of unit while the best seller changes, 15 factors from 10 to 60,000, about 20 renames, and
  fields that mix kinds and blanks but don't change
- NULs in names and ids, odd spaces in labels, extreme numbers, malformed reports, and whether
  samples are fair
- 2 million records with ids, 400 senders at once and 40 analysts at once, each with 256 MB
- data saved by two earlier builds, a write that fails for want of room, a table file that's damaged,
  cut short or removed, and a data folder that's reached through a link or removed while in use
- 20,000 events with 1,000 small reports. COMPARE took 23 s, and 0.5 s with no reports.

I found no fault in storage. Damage always gave `ERR down` or a refusal to start.

### Bugs, worst first
In both, shop sends one event in v1 and v2, and a report reads the field. Then come
`COMPARE shop v1 v2` and `CHECK shop v1 v2`.

**1. Every price can switch from dollars to cents, and the report is `ok`.** A shop has two plans,
and the release that switches to cents also makes the dearer plan the best seller. v1 has 90 records
`{"price":9.99}` and 10 of `{"price":19.99}`.

| v2's prices | The program says |
|-|-|
| 20 of 999 and 80 of 1999 | **"0 findings.", `ok`** |
| 10 of 999, 40 of 1999, 10 of 9.99 and 40 of 19.99 (the same sales, and only half switched) | `undecided`, `unsure` |
| 90 of 999 and 10 of 1999 | `unit_changed`, `broken` |

The first row is just as silent with 10,000 shuffled records in each release, or from cents to
dollars. Of 200 fields drawn at random in those shares, with 1,000 records in each release, 155 got
no line.

The right answer is `unit_changed` with factor 100, or at the least `undecided`. This is SPEC.md's own
example: each new amount is exactly 100 times an old one, and about 50 times the dearest old one or
more. The owner's ticket in 3f2d1cf asks for `undecided` whenever a quarter or more of the amounts
switch unit and land well outside the old ones. README.md excuses "a change of all prices, where the
other amounts moved too", but here no price changed, and there are no other amounts.

**2. Minor: `unit_changed` can state a factor that's far from the true one.** Each release has 100
records, and i goes from 1 to 100.

| v1 | v2 | The program says |
|-|-|-|
| `duration` is i (minutes) | 60 × i (seconds) | factor 100, "about 100 times larger" |
| `price` is i × i | 35 or 300 times that (another currency) | factor 100, "as if it switched from dollars to cents" |
| `price` is i × i | 3,600 times that | factor 1000, "about 1,000 times larger" |

The report is rightly `broken`, but the number is wrong, with no word of doubt. An analyst who mends
the report by dividing by `factor` is still out by 1.7 to 3.6 times. README.md gives `unit_changed`
for amounts that moved by about 100 or 1,000 times. The right answer is the true factor, or the
`undecided` that the program gives when prices of i become 35 × i or 300 × i.

### Gaps for the owner to decide
Each follows from README.md or NOTES.md, and I saw each.
- **Should analysts hear of refused records?** v2 sent 1,000 purchases, and 900 had `"price":NaN`, as
  Python writes it. Those got `ERR record`, which only the site sees. CHECK judged the other 100, and
  said `ok`. README.md's list of what `ok` can't see doesn't name this.
- **Is a value that becomes an object or a list on some pages a new type?** 1,900 of 10,000 prices
  became `{"amount":19.99}`. The only line was `added`, and the report on `price` was `ok`. Yet 100
  of 10,000 that become texts make it `broken`.
- **Should "0,250" and "1.299 €" be read as a German would?** They're read as 250 and 1.299. So
  "0,250" to "0.250", and "1.299 €" to "1.299,00 €", are each a false `unit_changed` by 1,000. And
  the real switches "0,250" to "250", "1.299 €" to "129900" and "19,9" to "1990" are `ok`.
- **Should renaming a source's only event break its reports?** With 10,000 of `purchase` in v1 and
  10,000 of `Purchase` in v2, CHECK only says `unsure`, by `too_few`. More records won't change that.
- **Should one source be able to take every connection?** With 256 MB, there's room for 128. Once shop
  held the rest open and idle, another source and an analyst each got `ERR busy`.
- **Are the limits that README.md names acceptable?** These are `ok`: an event that fell from 100,000
  records to 100, a flag that's now always false, a user that's always "guest", and "19.99" to
  "$19.99". And a burst of 100 records without an optional coupon makes its report `broken`.
