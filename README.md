# Event field collector

A TCP server that collects tracking events and learns the fields of each kind of event in each
release. An analyst asks it to compare two releases, and gets likely renames, missing fields,
changed types and switched units, each with examples and the reports that depend on it. It also says
which reports can still be trusted.

## Running it

    stet build
    export TOKENS=source.shop:demo-token-for-the-shop,analyst.ann:demo-token-for-ann
    tmp/main --listen 127.0.0.1:7400 --data data

Each name in TOKENS is `source.LABEL` or `analyst.NAME`. Make real tokens from 16 random bytes.
There's no TLS, so put a TLS proxy in front of it on an open network. `--quota-mb` is how much each
source may be charged in all ("The quota", below), and is 50,000 by default.

In another bash shell, send two releases and compare them. `ask` ends with an empty line, which
isn't a command, so the server hangs up.

    ask() { exec 3<> /dev/tcp/127.0.0.1/7400; { cat; echo; } >&3; sed '$d' <&3; }
    {
      echo 'AUTH demo-token-for-the-shop'
      for i in $(seq 100); do
        echo "EVENT shop v1 purchase {\"price\":$i.99,\"cur\":\"USD\"}"
        echo "EVENT shop v2 purchase {\"price\":${i}99,\"currency\":\"USD\"}"
      done
    } | ask > /dev/null
    ask <<'END'
    AUTH demo-token-for-ann
    REPORT shop revenue {"purchase":["price"]}
    COMPARE shop v1 v2
    CHECK shop v1 v2
    END

One of the two findings is this, which comes as a single line:

    {"event":"purchase","finding":"unit_changed","field":"price","factor":100,
     "summary":"price is now about 100 times larger, as if it switched from dollars to cents.",
     "reports":["revenue"],
     "old":{"present":100,"kinds":{"number":100},"examples":[{"record":11,"kind":"number","value":"11.99"},…]},
     "new":{"present":100,"kinds":{"number":100},"examples":[{"record":11,"kind":"number","value":"1199"},…]}}

CHECK gives a line for each report:

    {"report":"revenue","status":"broken","reasons":[{"event":"purchase","why":"unit_changed","field":"price",
     "summary":"price is now about 100 times larger, as if it switched from dollars to cents."}]}

## The protocol

A request is one line of at most 65,536 bytes. Its reply is any number of lines of JSON, and then
`OK` or `ERR word message`. Requests may be sent without waiting, and are answered in order. A label
(a source, release, event or report name) is 1 to 100 bytes without spaces.

| Request | Who | What it does |
|-|-|-|
| `AUTH token` | everyone, first | Signs in |
| `EVENT source release event {…}` | that source | Saves a JSON object. Replies `OK n` once it's on disk, where n counts that release's records of that event. A resend (below) gets its first n |
| `RECORD source release event n` | analyst | Returns a record exactly as it was sent |
| `PROFILES [source [release]]` | analyst | Lists the events that each release has sent |
| `PROFILE source release event` | analyst | Shows each field's presence, kinds and usual values |
| `COMPARE source old new [event]` | analyst | Gives a heading for each event, and then its findings |
| `CHECK source old new [report]` | analyst | Says whether each report, or just this one, is `broken`, `unsure` or `ok` |
| `REPORT source name {"event":["path",…]}` | analyst | Declares the fields that a report reads, or replaces them |
| `REPORTS source`, `RETIRE source name` | analyst | Lists the reports, or removes one |

A field is named by its path, such as `cart.total` or `items[].price`. A `.`, `[` or `\` inside a
name gets a `\` before it. A report that reads `items` depends on every field inside it. In a
report's path, `[0]`, any other digits and `[*]` mean `[]`, and REPORTS shows what was declared.

Any path is accepted, since a report may come before its events. But an event's heading in COMPARE
has `unmatched`, which lists each path declared for it that covers no field of either release, as
`{"report":"typo","path":"items[].prise"}`. They're in the order of the reports' names and then as
declared, without repeats. They aren't findings, and the list is left out if it's empty or if either
profile has uncounted fields.

src/rejection.stet lists the errors, apart from `down`, which means that the store failed. The
server closes the connection after `auth`, `busy`, `unknown` and `down`.

## Resending safely

A record that got `down` or no reply may have been saved. To be able to send it again:

1. Give each record its own top-level `event_id`, a text of 1 to 100 bytes such as a UUID. It's
   still a field like any other.
2. Keep the line, and send exactly that line until it's answered, on any connection. Don't give a
   later try a new id, time or release label.

| A record whose id is | Reply | What changes |
|-|-|-|
| New to its source, release and event | `OK n`, or `ERR quota` | It's saved with its id. If it's refused it leaves no id, and can be sent later |
| Saved there with the same text | `OK n`, with the saved record's number | Nothing: no count, sample, time or charge |
| Saved there with another text | `ERR conflict` | Nothing. If it really is another record, send it with a new id |

Ids are kept for good, through restarts and crashes, and a resend is answered even when the quota is
used up. A record with any other `event_id`, or none, has no id, and is saved, numbered and charged
each time that it's sent. The texts "undefined", "null", "NaN" and "[object Object]", spelled
exactly, are no id either, even where an earlier build saved one as an id.

Records that were saved before the server remembered ids have none, so the first resend of one is
counted again. Those earlier builds can't open the data once this one has used it.

## The quota

A record is charged for itself, and for each entry that it adds to profiles and samples. Here
"labels" is the bytes of its source, release and event.

| What it adds | Bytes charged |
|-|-|
| The record | labels + its text, and at least 16 |
| Its id, if it has one | 16 + labels + the id |
| A new profile | 16 + labels |
| A new field in the profile | 32 × (16 + the path), since every later record rewrites it |
| A value in a sample, which holds 100 of each form of a field | 16 + labels + the path + the value, or just the value once it replaces another |

A record whose charge doesn't fit gets `ERR quota`, and changes nothing. An event with 20 short fields
costs about 0.1 MB in each release beyond its records.

The data folder also has the store's log and its reserve of up to 350 MB. Ordinary records that fill
a quota of 20 MB leave about 110 MB. slow/shapes.py tries other shapes with quotas of 20 and 100 MB,
and checks that none leaves twice as much as ordinary ones.

## How it decides

| Finding | When |
|-|-|
| `missing` | The field is at most a twentieth as common as it was. Both releases have 100 records, the sample isn't small, and the fall is beyond chance (below). A field that was in 100 of 10,000 records needs 1,475 new ones |
| `rarer` | The same, but it only fell by half or more. Or both releases have 100 records, and it went from at least 98% of them to at most 80% |
| `renamed` | A missing field and a new one are about as common, and are alike in name, values or both. The best pairs are taken first, and each has a `confidence` |
| `blanked` | It isn't missing, rarer or renamed, but would be `missing` or `rarer` if its blanks (below) were absent |
| `type_changed` | The share of one of its kinds (number, text or boolean) has at least doubled or halved, beyond chance |
| `unit_changed` | Nearly all of its amounts moved by about 100, 1,000 or 1,000,000 times, up or down. Each release has 30 amounts other than 0 |
| `added` | The old release's records seldom or never had the field, and it replaces nothing. If they're few, it may just be rare |
| `undecided` | It looks missing, rarer or blanked, or seems to have a new type or unit, but there's too little to go on. Or some of its amounts fit a new unit, but not all, or many moved over tenfold (below) |

A change's chance is the odds of a split at least this uneven in its direction, if both releases'
records were shuffled together. Where both have 100 records, a fall by half or more is:
- `missing`, `rarer`, `renamed` or `blanked` if its chance is under one in a million, unless the
  sample is small. It's small if the field was seen under 17 times, or at its old rate would be in
  under 12 of the new records.
- otherwise at least `undecided` if its chance is under one in 10,000.

So 97 of 100 records to 30 is `rarer`, 30 to 7 is `undecided`, and 30 to 15 is nothing. A fall by
half is also beyond chance if it remains with each count moved by four times its square root, and 12
more in the new one.

A kind whose share of a field's values has at least doubled or halved goes by the same odds, however
many records there are. It's `type_changed` under one in a million, and at least `undecided` under
one in 10,000. So of 100 numbers, 20 that turn into texts are `type_changed`, and 15 `undecided`.

Counts are exact. Usual values, units and renames go by a random sample of up to 100 values of each
form (src/values.stet), so renames and units are informed guesses: read their examples.

Records count as independent, so a burst from one visit can mislead. If one visitor sends most of a
release's first records, a field that they don't use can look missing.

An amount is a number, or a text that spells one. The text may have commas, and one $, € or £ before
or after the number, perhaps with a space between. The number's one sign may come first, as in
"-$5.00". A comma before the last two digits is the decimal point, and any dots then group
thousands, as in "1.019,99 €". Otherwise commas have to group thousands in threes. Its kind is still
text, and examples show it as it was sent.

A blank is an amount of 0, or one of the texts "", "undefined", "null", "NaN" and "[object Object]".
Every other value is real, including false. A line about blanks has a real value among its old
examples and a blank among its new ones. `present` and `kinds` count blanks too.

Blank numbers are counted exactly. Where a field has over 100 plain texts, the blank ones are
estimated from its sample. Then it's only `blanked` if it still would be with the samples three
standard errors off, and is `undecided` if they only suggest it. For a field that's in every record
of two large releases:
- Texts that were all real are `blanked` once 32 of the 100 sampled are blank, and `undecided` from
  20. An old sample with no blank is taken at its word, though 1 in 20 have none when 3% are blank.
  If it has even one, real values may have to fall by half for more than `undecided`.
- Texts that are now all blank are `blanked` if 17 of the old sample were real, `undecided` if fewer
  were, and silent if none was. So a text that's real in 3% of the records is `undecided` by chance
  in about 1 of 20 comparisons, and more records don't settle it.

An optional field can take more, since its real values have to fall by half as a share of all the
records. If a coupon is in half of each release's records and was always real, it's `undecided` once
50 of the 100 sampled are blank, and `blanked` from 65. If it was in a tenth of them, and is now a
blank text in all, it's only `undecided`, since the new sample could have missed too many real ones.

A `unit_changed` line's `factor` is whichever of 100, 1,000, 1,000,000 and their inverses fits best.
If the ratio of the two samples' geometric means, signs ignored, is over 1.5 times off that, the
summary gives the ratio to two significant digits and names no unit. So minutes to seconds has the
factor 100, and is "about 60 times larger, but the unit is uncertain". Read the summary before you
divide by `factor`.

Where each release has 30 amounts, and a quarter or more of the new sample is over 10 times larger
than every amount in the old one, the field is `unit_changed` or `undecided`. That holds whatever
the factor and however the other amounts moved, and the same goes for smaller. Signs are ignored,
and the new examples include a moved amount.

A switch of unit on only some pages is also `undecided`, with a switched amount among its new
examples, if all of this holds:
- At least 12% of the new sample is over 3 times larger or smaller than each amount in the old one.
  Where a quarter of the amounts are, 999 in 1,000 full samples have that many.
- There are too many for chance, which would give such a run under once in 400 times. That takes 8
  of 30 new amounts beside 30 old ones, or 21 of 100.
- Most of them would be near an old amount in another unit. So a new product that's 100 times dearer
  raises the same doubt.
- It doesn't look like a change of all prices, where the other amounts moved too and these far
  outnumber the old ones that they'd fit.

A switch by fewer, or one that lands among the old amounts, is silent unless about 60% of the
amounts made it.

## Which reports broke

CHECK takes each event that a report reads, in the order of their names, and gives these reasons in
this order:

| `why` | When |
|-|-|
| `event_missing` | The new release hasn't sent the event, and it would be `missing` if it were a field. A release's records are here those of all the events that the old one has sent |
| `too_few` | Otherwise, either release has under 100 records of it |
| `uncounted` | Either profile has uncounted fields |
| A finding's word | COMPARE has that finding, other than `added`, and it names the report. It comes with its `field`, any `new_field` and its summary |
| `unmatched` | The event's heading lists one of the report's paths, which is given as `field` |

A report is `broken` if it has `event_missing` or a finding other than `undecided`, `unsure` if it
has any other reason, and `ok` if it has none. They come in that order, and then by name. An unknown
release or report gets `ERR missing`.

`ok` means that nothing above was found, and not that nothing changed. It can't see:
- **refused records.** Only the site hears of them. If 900 of a release's 1,000 purchases get an
  `ERR`, as `"price":NaN` does, CHECK judges the other 100 and can say `ok`
- a smaller loss, such as a field that went from all of the records to 85%, or from 90% to 50%, a
  fall by half that may be chance, or blanks that the samples don't show
- a loss among a list's items, such as three of each cart's four losing their price, since a record
  counts once
- a value that becomes an object or a list in under a fifth of the records, or in under half for an
  optional field, which is at most `added`
- a change of type that may be chance, or where no kind's share doubles or halves
- a switch of unit by a small share of the amounts, such as a tenth, or one that lands near an old
  amount. One old outlier can so hide a switch by half of the pages
- a switch in amounts that it doesn't read, such as "19.99 USD", "R$19.99", "1 019,99 €" or "19,9"
- a new way to write the same kind of value, such as a price text that gains a "$"
- wrong values that aren't blank, such as a flag that's now always false, a user that's always
  "guest", or prices that doubled
- an event that's sent much less often, once it has 100 records
- a field that the report reads but didn't declare.

## Other limits

- "0,250" is read as 250, and "1.299 €" as 1.299. So a new way to write those can be a false
  `unit_changed`, and a real switch can be missed.
- A number is no id, so each copy of `{"event_id":7}` is counted. Any other text that a broken
  release sends as every id, such as "0", loses all but its first record to resends and conflicts.
- Names that are data, such as product ids, can fill a profile's 500 fields. A field that came too
  late to be counted is then only `undecided`.
- If a source's only event is renamed, its reports stay `unsure`, by `too_few`.
- One source can hold every connection, and the others then get `ERR busy`. With 256 MB there's room
  for 128.
- Very many long reports, such as 1,000 that each list 2,000 paths, run COMPARE, CHECK and REPORTS
  out of memory with 256 MB. The connection is reset with no reply, and the server stays up.
- COMPARE reads the reports again for each event. It took 23 s for 20,000 events and 1,000 reports.
- A source's 1,001st report gets `ERR quota`, whose message speaks of the source's quota.

## What's proved

**Collecting** (src/batches.stet, src/state.stet, src/resends.stet, src/profiles.stet)
- A record is saved with the labels and the text of its line.
- A record's id is never "undefined", "null", "NaN" or "[object Object]".
- A new record is saved if its charge fits the quota. Its source pays that charge, which is more than
  the record's size, and it gets its profile's next number. If the charge doesn't fit, it's refused
  and changes nothing.
- A record whose id is already saved under its labels changes nothing, whatever the quota. It gets
  the saved record's number if their texts are the same, and is refused if they aren't. So a record
  is only confirmed with a number that holds its text.
- An id is remembered when its record is saved, and only then. Once a record with an id is
  confirmed, it gets the same number whenever it's sent again.
- No change to the store rewrites or removes a saved record or its id.
- A saved record adds one to its own profile's count of records, and to the count of each of its
  fields. It changes no other count, and no profile or sample of another source, release or event.
  A field only goes uncounted in a profile that has 500, and its count is never begun later.
- A value only enters a sample from a record of that profile, which has it in that field, and it's
  kept with that record's number.

These are only tested: that a charge is the one in the table above, finding the id and the fields in
a record's JSON, gathering the lines that are saved together, and sending each reply in its turn.

**Comparing** (src/queries.stet, src/explanations.stet, src/comparison.stet). These hold of the
findings that COMPARE builds for an event.
- The old side's count and examples come from the old release's own profile and samples, and the new
  side's from the new one's.
- A field is never `missing`, `rarer` or `renamed` unless both profiles counted it and have 100
  records, it was seen at least 17 times, and at its old rate it would have been in at least 12 of
  the new records. It has also become at most a twentieth as common, or for `rarer`, half as
  common or gone from at least 98% of the records to at most 80%.
- A field is never `blanked` on a smaller sample than that. If it holds only numbers, those other
  than 0 have also fallen as far as `rarer` needs. That its texts really turned blank is only tested.
- An old field has at most one `missing`, `rarer`, `renamed` or `blanked`. A new field is `added` or
  a replacement at most once, and only if the new release has sent it and it was at most a twentieth
  as common before. No finding pairs two fields unless a rename does.
- An `undecided` line's summary says that there's too little to tell by, or too many fields to
  count.
- These changes are always found, if both profiles counted the field. The first two need 100 records
  in each release.
  - A field that went from every record to none is `missing` or `renamed`.
  - One that went from at least 98% of them to at most 80% is `missing`, `renamed` or `rarer`.
  - One that has become twenty times as common is `added` or a replacement.

Two more rules are proved of a step on the way, and not of the finished findings. A doubt is always
called `undecided`. And a likely rename is only left out if one of its fields is in another rename
that scores at least as well.

No other change is proved to be found. These are only tested:
- finding other losses, blanks, new types and new units, working out their chance, and not mistaking
  chance for them
- which renames are likely and how they score, which texts are amounts, and which values are blank
- which reports a finding names, and which paths are `unmatched`
- that the examples include a blank, or a switched or moved amount, where they should
- the ratio in a summary, and when it calls a unit uncertain
- the list of events, `kinds`, `absent_from`, the rest of the wording, and writing the JSON.

**Checking** (src/verdicts.stet). These hold of the steps that turn COMPARE's findings into verdicts.
They take those findings as given, so an `ok` report isn't proved to be unharmed.
- Each report gets a verdict, which is `ok` if there's no reason against it, and only then.
- A report has a reason against it if it reads an event that has uncounted fields, or under 100
  records, in either release.
- It also has one if it's named in `unmatched`, or by a finding other than `added`.
- An event is never `event_missing` unless the new release has none of it, and the old one sent it
  at least 17 times. Each release also has 100 records over all of the old one's events, and at its
  old rate the event would have been at least 12 of the new ones.

These are only tested: that a finding counts against no report that it doesn't name, gathering the
reports and the comparisons, adding up each release's records, choosing between `broken` and
`unsure`, and the reasons' order and wording.

**Keeping clients apart** (src/access.stet, src/talk.stet, src/privacy.stet)
- The access check lets a source send its own records and do nothing else, and lets an analyst do
  everything but send records.
- A connection only reads the store or changes a report after an analyst's token was accepted, and
  only saves records of the source whose token was. Checking a token is the library's job.
- Records that are saved together hold at most 65,536 bytes, since the others wait meanwhile.
- A source's charges, its records' numbers and which of them are refused don't depend on what any
  other source has sent. That nothing else in its replies does is only tested. Sources do share the
  disk, the memory and the connections, so one can slow the others or cause `down` or `busy`.

The proofs take the store's word for how its tables behave, and say nothing of a request that
panics or runs out of memory. One more rule is checked on every change to a profile: its count is
its number of saved records.

Everything else is only tested. That includes reports, what PROFILE, PROFILES and RECORD send, and
that confirmed records and their ids survive crashes and power failures.
