# Event field collector

A marketing agency's reports break when a client's site quietly changes the events that it sends.
This TCP server collects those events, and learns which fields each release of the site sends. An
analyst can then ask what changed between two releases, such as a field that was renamed or a price
that switched from dollars to cents, and which reports can still be trusted.

## Try it

Build the server and start it. It keeps its records in the folder `data`.

    stet build
    export TOKENS=source.shop:demo-token-for-the-shop,analyst.ann:demo-token-for-ann
    tmp/main --listen 127.0.0.1:7400 --data data

In another bash shell, send 100 purchases from each of a shop's two releases. The first has its
prices in dollars, and the second in cents. `ask` ends with an empty line, which isn't a command, so
the server hangs up.

    ask() { exec 3<> /dev/tcp/127.0.0.1/7400; { cat; echo; } >&3; sed '$d' <&3; }
    {
      echo 'AUTH demo-token-for-the-shop'
      for i in $(seq 100); do
        echo "EVENT shop v1 purchase {\"price\":$i.99}"
        echo "EVENT shop v2 purchase {\"price\":${i}99}"
      done
    } | ask > /dev/null

Now, as an analyst, declare that the revenue report reads the price, and check the new release.

    ask <<'END'
    AUTH demo-token-for-ann
    REPORT shop revenue {"purchase":["price"]}
    CHECK shop v1 v2
    END

Each of the three requests gets an `OK`, and the verdict comes before the last:

    OK
    OK
    {"report":"revenue","status":"broken","reasons":[{"event":"purchase","why":"unit_changed","field":"price","summary":"price is now about 100 times larger, as if it switched from dollars to cents."}]}
    OK

`COMPARE shop v1 v2` lists the changes that it finds, each with the reports that depend on it and
with examples from both releases, such as a price of 11.99 beside one of 1199.

## How far to trust it

It's proved that a saved record is never rewritten, that one which is resent with its id is counted
once, and that releases keep separate counts. It's also proved that a field is never called gone on
a small sample or paired with two replacements, and that a site can neither read any records nor add
to another's. A field that went from every record to none is proved to be found, given 100 records
in each release and room to count it.

Most of the judging is only tested. That includes finding new types, new units and blanks, choosing
the likely renames, and which reports a finding names. So is keeping confirmed records through a
crash. [What's proved](#whats-proved) has the details.

A verdict of `ok` means that nothing was found, and not that nothing changed. Above all, **`ok`
can't see refused records**, since only the site hears of them.
[What `ok` can't see](#what-ok-cant-see) lists the other gaps.

## The protocol

Each name in TOKENS is `source.LABEL` for a site, or `analyst.NAME`. Make real tokens from 16 random
bytes. There's no TLS, so put a TLS proxy in front of the server on an open network.

A request is one line of at most 65,536 bytes. Its reply is any number of lines of JSON, and then
`OK` or `ERR word message`. Requests may be sent without waiting, and are answered in order. A label
(a source, release, event or report name) is 1 to 100 bytes without spaces.

| Request | Who | What it does |
|-|-|-|
| `AUTH token` | everyone, first | Signs in |
| `EVENT source release event {…}` | that source | Saves a JSON object. Replies `OK n` once it's on disk, where n counts that release's records of that event |
| `RECORD source release event n` | analyst | Returns a record exactly as it was sent |
| `PROFILES [source [release]]` | analyst | Lists the events that each release has sent |
| `PROFILE source release event` | analyst | Shows each field's presence, kinds and usual values |
| `COMPARE source old new [event]` | analyst | Gives a heading for each event, and then its findings |
| `CHECK source old new [report]` | analyst | Says whether each report, or just this one, is `broken`, `unsure` or `ok` |
| `REPORT source name {"event":["path",…]}` | analyst | Declares the fields that a report reads, or replaces them |
| `REPORTS source`, `RETIRE source name` | analyst | Lists the reports, or removes one |

src/rejection.stet lists the errors, apart from `down`, which means that the store failed. The
server closes the connection after `auth`, `busy`, `unknown` and `down`.

### Paths

A field is named by its path, such as `cart.total` or `items[].price`. A `.`, `[` or `\` inside a
name gets a `\` before it. A report that reads `items` depends on every field inside it. In a
report's path, `[0]`, any other digits and `[*]` mean `[]`, and REPORTS shows what was declared.

Any path is accepted, since a report may come before its events. To catch typos, an event's heading
in COMPARE has `unmatched`, which lists the declared paths that cover no field of either release, as
`{"report":"typo","path":"items[].prise"}`. They're in the order of the reports' names and then as
declared, without repeats. The list is left out if it's empty, or if any fields went uncounted.

### Resending safely

A record that got `down` or no reply may have been saved. To be able to send it again, give it a
top-level `event_id`, which is a text of 1 to 100 bytes such as a UUID, and is still a field like
any other. Then send exactly the same line, on any connection, until it's answered.

| A record whose id is | Reply | What changes |
|-|-|-|
| New to its source, release and event | `OK n`, or `ERR quota` | It's saved with its id. If it's refused it leaves no id, and can be sent later |
| Saved there with the same text | `OK n`, with the saved record's number, even if the quota is used up | Nothing: no count, sample, time or charge |
| Saved there with another text | `ERR conflict` | Nothing. If it really is another record, send it with a new id |

Ids are kept for good. A record without one is saved and charged each time that it's sent. A number
is no id, and nor are the exact texts "undefined", "null", "NaN" and "[object Object]", even where
an earlier build saved one as an id.

Records that were saved before the server remembered ids have none, so the first resend of one is
counted again. Those earlier builds can't open the data once this one has used it.

### The quota

`--quota-mb` is how much each source may be charged in all, and is 50,000 by default. A record whose
charge doesn't fit gets `ERR quota`, and changes nothing. It's charged for itself and for what it
adds to its profile. Here "labels" is the bytes of its source, release and event.

| What it adds | Bytes charged |
|-|-|
| The record | labels + its text, and at least 16 |
| Its id, if it has one | 16 + labels + the id |
| A new profile | 16 + labels |
| A new field in the profile | 32 × (16 + the path), since every later record rewrites it |
| A value in a sample | 16 + labels + the path + the value, or just the value once it replaces another |

The data folder also has the store's log and its reserve of up to 350 MB. Ordinary records that fill
a quota of 20 MB leave about 110 MB, and slow/shapes.py checks that other shapes don't leave over
twice as much.

## What COMPARE finds

The server keeps a profile of each event in each release. It counts exactly how many records have
each field, and keeps a random sample of up to 100 values of each form (src/values.stet). Renames
and units go by the samples, so they're informed guesses: read their examples.

| Finding | What it means |
|-|-|
| `missing` | The field is at most a twentieth as common as it was |
| `rarer` | It's at most half as common, or it went from at least 98% of the records to at most 80% |
| `renamed` | A missing field and a new one are about as common, and are alike in name, values or both. The best pairs are taken first, and each has a `confidence` |
| `blanked` | It isn't missing, rarer or renamed, but would be `missing` or `rarer` if its blanks were absent |
| `type_changed` | The share of one of its kinds (number, text or boolean) has at least doubled or halved |
| `unit_changed` | Nearly all of its amounts moved by about 100, 1,000 or 1,000,000 times, up or down |
| `added` | The old release's records seldom or never had the field, and it replaces nothing. If they're few, it may just be rare |
| `undecided` | It looks missing, rarer or blanked, or seems to have a new type or unit, but there's too little to go on |

### Falls and chance

A fall is never declared on a small sample. Both releases need 100 records. The old one has to have
sent the field 17 times, and at that rate it has to be due 12 times in the new one.

A fall by half or more also has to be beyond chance. Its odds are those of a split at least this
uneven in its direction, if both releases' records were shuffled together. It's beyond chance if
those are under one in a million, or if it remains with each count moved by four times its square
root, and 12 more in the new one.

A fall that isn't declared is `undecided` if the field looks missing. With 100 records in each
release, so is a fall by half whose odds are under one in 10,000. So a fall from 97 of 100 records
to 30 is `rarer`, 30 to 7 is `undecided`, and 30 to 15 is nothing.

A kind whose share has doubled or halved goes by the same two odds, however few the records are. Of
100 numbers, 20 that turn into texts are `type_changed`, and 15 are `undecided`.

### Blanks

A blank is an amount of 0, or one of the texts "", "undefined", "null", "NaN" and "[object Object]".
Every other value is real, including false. A line about blanks has a real value among its old
examples and a blank among its new ones, and its `present` and `kinds` count both. A field that's
`blanked` gets no `undecided` line about its presence.

Blank numbers are counted exactly. Where a field has over 100 plain texts, the blank ones are
estimated from its sample. Then it's only `blanked` if it still would be with the samples three
standard errors off, and is `undecided` if they only suggest it. So in large releases, a text that
was real in every record is `undecided` once 20 of the 100 sampled are blank, and `blanked` from 32.

An old sample with no blank is taken at its word, though 1 in 20 have none when 3% are blank. If it
has even one, or the field is optional, the real values may have to fall by half. A text that was
seldom real and is now always blank can stay `undecided`, and gets no line if the old sample had no
real value.

### Units

An amount is a number, or a text that spells one. The text may have commas, and one $, € or £ before
or after the number, perhaps with a space between. The number's one sign may come first, as in
"-$5.00". A comma before the last two digits is the decimal point, and any dots then group
thousands, as in "1.019,99 €". Otherwise commas have to group thousands in threes. Its kind is still
text, and examples show it as it was sent. Units go by the amounts other than 0, with signs ignored.

**If nearly all of them switched,** and each release has 30, the field is `unit_changed`. It's
`undecided` if there are fewer, or if most of them (about 60%) switched but not all. The line's
`factor` is the known one that fits best. If the ratio of the samples' geometric means is over 1.5
times off that, the summary gives the ratio to two significant digits and names no unit. So minutes
to seconds has the factor 100, and is "about 60 times larger, but the unit is uncertain". Read the
summary before you divide by `factor`.

**If only some pages switched,** it's `undecided`, with a switched amount among its new examples. At
least 12% of the new sample has to be over 3 times larger or smaller than each old amount, in a run
that chance would give under once in 400 times. Most of those have to be near an old amount in
another unit, so a new product that's 100 times dearer raises the same doubt. And it mustn't look
like a change of all prices, where the other amounts moved too, and these far outnumber the old ones
that they'd fit.

**If the amounts leapt,** it's at least `undecided`, whatever the factor, with a moved amount among
its new examples. That takes 30 amounts in each release, and a quarter of the new sample over 10
times larger than every old amount, or that much smaller.

## What CHECK says

CHECK takes each event that a report reads, in the order of their names, and gives these reasons in
this order:

| `why` | When |
|-|-|
| `event_missing` | The new release hasn't sent the event, and it would be `missing` if it were a field, by the same odds. A release's records are here those of all the events that the old one has sent |
| `too_few` | Otherwise, either release has under 100 records of it |
| `uncounted` | Either profile has uncounted fields |
| A finding's word | COMPARE has that finding, other than `added`, and it names the report. It comes with its `field`, any `new_field` and its summary |
| `unmatched` | The event's heading lists one of the report's paths, which is given as `field` |

A report is `broken` if it has `event_missing` or a finding other than `undecided`, `unsure` if it
has any other reason, and `ok` if it has none. They come in that order, and then by name. An unknown
release or report gets `ERR missing`.

### What `ok` can't see

- **Refused records.** If 900 of a release's 1,000 purchases get an `ERR`, as `"price":NaN` does,
  CHECK judges the other 100 and can say `ok`.
- A smaller loss, such as a field that went from all of the records to 85%, or from 90% to 50%, a
  fall by half that may be chance, or blanks that the samples don't show.
- A loss among a list's items, such as three of each cart's four losing their price, since a record
  counts once for each field.
- A value that becomes an object or a list in under a fifth of the records, or in under half for an
  optional field, which is at most `added`.
- A change of type that may be chance, or where no kind's share doubles or halves.
- A switch of unit by a small share of the amounts, such as a tenth, or one that lands near an old
  amount. One old outlier can so hide a switch by half of the pages.
- A switch in amounts that it doesn't read, such as "19.99 USD", "R$19.99", "1 019,99 €" or "19,9".
- A new way to write the same kind of value, such as a price text that gains a "$".
- Wrong values that aren't blank, such as a flag that's now always false, a user that's always
  "guest", or prices that doubled.
- An event that's sent much less often, once it has 100 records.
- A field that the report reads but didn't declare.

## Other limits

- Records count as independent. If one visitor sends most of a release's first records, a field that
  they don't use can look missing.
- A text that's real in 3% of the records, and blank in the rest, is `undecided` by chance in about
  1 of 20 comparisons. More records don't settle it.
- "0,250" is read as 250, and "1.299 €" as 1.299. So a new way to write those can be a false
  `unit_changed`, and a real switch can be missed.
- A broken release that sends one text as every id, such as "0", loses all but its first record to
  resends and conflicts.
- A profile counts the first 500 fields that it meets, and names that are data, such as product ids,
  can fill it. Later fields are still saved, but go uncounted, and are at most `undecided`.
  PROFILE and COMPARE say when that has happened.
- If a source's only event is renamed, its reports stay `unsure`, by `too_few`.
- One source can hold every connection, and the others then get `ERR busy`. With 256 MB there's room
  for 128.
- A source has at most 1,000 reports. The next gets `ERR quota`, whose message speaks of the
  source's quota.
- Very many long reports, such as 1,000 that each list 2,000 paths, run COMPARE, CHECK and REPORTS
  out of memory with 256 MB. The connection is reset with no reply, and the server stays up.
- COMPARE reads the reports again for each event. It took 23 s for 20,000 events and 1,000 reports.

## What's proved

**Collecting** (src/records.stet, src/batches.stet, src/state.stet, src/resends.stet,
src/profiles.stet)
- A record is saved with the labels and the text of its line.
- A record's id is never one of the four texts that are no id.
- A new record is saved if its charge fits the quota. Its source pays that charge, which is more
  than the record's size, and it gets its profile's next number. If the charge doesn't fit, it's
  refused and changes nothing.
- A record whose id is already saved under its labels changes nothing, whatever the quota. It gets
  the saved record's number if their texts are the same, and is refused if they aren't. So a record
  is only confirmed with a number that holds its text.
- An id is remembered when its record is saved, and only then. Once a record with an id is
  confirmed, it gets the same number whenever it's sent again.
- No change to the store rewrites or removes a saved record or its id.
- A saved record adds one to its own profile's count of records, and to the count of each of its
  fields. It changes no other count, and no profile or sample of another source, release or event.
  A field only goes uncounted in a profile that has 500, and its count is never begun later.
- A value only enters a sample from a record of that profile, which has it in that field, and it's
  kept with that record's number.

These are only tested: that a charge is the one in the table above, finding the id and the fields in
a record's JSON, gathering the lines that are saved together, and sending each reply in its turn.

**Comparing** (src/queries.stet, src/event_comparisons.stet, src/explanations.stet,
src/comparison.stet). These hold of the findings that COMPARE builds for an event.
- The old side's count and examples come from the old release's own profile and samples, and the new
  side's from the new one's.
- A field is never `missing`, `rarer`, `renamed` or `blanked` on a small sample, as defined under
  [Falls and chance](#falls-and-chance), or unless both profiles counted it.
- One that's `missing` or `rarer` has fallen as far as that finding says, and one that's `renamed`
  as far as `missing` does. If a `blanked` field holds only numbers, those other than 0 have fallen
  as far as `rarer` needs. That its texts really turned blank is only tested.
- An old field has at most one `missing`, `rarer`, `renamed` or `blanked`. A new field is `added` or
  a replacement at most once, and only if the new release has sent it and it was at most a twentieth
  as common before. No finding pairs two fields unless a rename does.
- An `undecided` line's summary says that there's too little to tell by, or too many fields to
  count.
- These changes are always found, if both profiles counted the field. The first two need 100 records
  in each release.
  - A field that went from every record to none is `missing` or `renamed`.
  - One that went from at least 98% of them to at most 80% is `missing`, `renamed` or `rarer`.
  - One that has become twenty times as common is `added` or a replacement.

Two more rules are proved of a step on the way, and not of the finished findings. A doubt is always
called `undecided`. And a likely rename is only left out if one of its fields is in another rename
that scores at least as well.

No other change is proved to be found. These are only tested:
- finding other losses, blanks, new types and new units, working out their chance, and not mistaking
  chance for them
- which renames are likely and how they score, which texts are amounts, and which values are blank
- which reports a finding names, and which paths are `unmatched`
- that the examples include a blank, or a switched or moved amount, where they should
- the ratio in a summary, and when it calls a unit uncertain
- the list of events, `kinds`, `absent_from`, the rest of the wording, and writing the JSON.

**Checking** (src/verdicts.stet). These hold of the steps that turn COMPARE's findings into
verdicts. They take those findings as given, so an `ok` report isn't proved to be unharmed.
- Each report gets a verdict, which is `ok` if there's no reason against it, and only then.
- A report has a reason against it if it reads an event that has uncounted fields, or under 100
  records, in either release.
- It also has one if it's named in `unmatched`, or by a finding other than `added`.
- An event is never `event_missing` on a small sample, or if the new release has sent it.

These are only tested: that a finding counts against no report that it doesn't name, gathering the
reports and the comparisons, adding up each release's records, choosing between `broken` and
`unsure`, and the reasons' order and wording.

**Keeping clients apart** (src/access.stet, src/talk.stet, src/privacy.stet)
- The access check lets a source send its own records and do nothing else, and lets an analyst do
  everything but send records.
- A connection only reads the store or changes a report after an analyst's token was accepted, and
  only saves records of the source whose token was. Checking a token is the library's job.
- Records that are saved together hold at most 65,536 bytes, since the others wait meanwhile.
- A source's charges, its records' numbers and which of them are refused don't depend on what any
  other source has sent. That nothing else in its replies does is only tested. Sources do share the
  disk, the memory and the connections, so one can slow the others or cause `down` or `busy`.

The proofs take the store's word for how its tables behave, and say nothing of a request that
panics or runs out of memory. One more rule is checked on every change to a profile: its count is
its number of saved records.

Everything else is only tested. That includes reports, what PROFILE, PROFILES and RECORD send, and
that confirmed records and their ids survive crashes and power failures.
