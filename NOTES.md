# Notes

## Rules that must always hold
1. A rare field or event is never called gone or blanked on a small sample. Chance alone, in the
   records or in a sample of texts, hardly ever makes a report `broken` or `unsure`.
2. Old and new releases that run together keep separate profiles.
3. An old field gets at most one of `missing`, `rarer`, `renamed` and `blanked`. So it has at most
   one replacement, and no field replaces two.
4. An original record is never rewritten or removed, and one that was confirmed is never lost.
5. Every example is a value as it was really sent, in the release that it's shown for.
6. One client can neither read any records nor add to another client's. Its numbers, charges and
   refusals depend only on what it has sent, and a refused record changes nothing.
7. A finding names every report that reads its field, and no other.
8. Records that are saved together hold at most 65,536 bytes.
9. A report is `ok` only if each event that it reads has 100 records and no uncounted fields in
   both releases, and COMPARE shows nothing against it.
10. A record with an id is counted and charged once, however often it's resent. One without an id is
    never taken for a resend, and pays nothing for an id.

## Other rules

**Records**
- A record is refused if it repeats a name, is over 100 levels deep, or has a path over 256 bytes.
  It gets that error whatever id it has.
- An id is measured and compared once its JSON escapes are decoded, so "\u006eull" is no id, and
  half a surrogate pair is U+FFFD.
- A resend's whole text is compared byte for byte, including its spaces.
- No charge is ever refunded or worked out again, so profiles and samples that were saved before the
  quota counted them stay free. A source that has used its quota up waits for a higher `--quota-mb`.

**Fields and values**
- A null, an empty list and an empty object hold no value. So a field that becomes always null is
  missing, and one that's only ever null isn't in the profile.
- Only numbers, texts and booleans are fields. A value that moves into an object or a list, as from
  `price` to `price.amount`, is reported as a rename and not as a new type.
- Whole numbers and fractions are one kind.
- Of a field's values in a list, the one that counts is picked at random.
- The space beside a currency sign may be a no-break one. Which sign it is makes no difference.
- A blank text has to be spelled exactly, so "NULL" and " " are real. "$0.00" is an amount of 0.
- A field's amounts are all of those that it has as numbers or as texts, in proportion.

**Findings**
- A field that's `added` can also be `blanked`, as a rare coupon that's now always 0 is.
- A renamed field is also checked for a new type and a new unit, and its findings name the reports
  that read either path.
- Between replacements whose values overlap about equally, the name with fewer different words and
  numbers wins. One that only adds a unit, as `price_cents` does, counts as having none.
- A field that the old release already sent over a twentieth as often is never a replacement. If a
  site sent both names for a while, compare with a release from before that.
- Any number is checked for a new unit, so a counter such as an order id can be `undecided` once it
  has grown 10 times, and `unit_changed` at 100.
- The quarter of the amounts that has to move over tenfold is 25% to the nearest percent.
- A ratio under 1 is worded by its inverse, as in "about 60 times smaller".
- "Dollars to cents" is only said of a field whose name suggests money. The currency isn't known.
- An example's value is cut after 100 bytes. RECORD has all of it.

**Commands**
- Release labels have no order. The analyst says which is the old one.
- An event that one release hasn't sent gets a heading that says so and names its reports, and no
  findings. Its `unmatched` goes by the other release's fields.
- CHECK judges all events and reports as they were at one moment. Names are in the order of their
  bytes. An unknown release gets `ERR missing` even if the source has no reports.
- Any analyst can read every source and change any report.
- A connection that's silent for five minutes is closed.
