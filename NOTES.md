# Notes

## Open questions
- **How small is a small sample?** The spec gives no number. No field is declared gone until both
  releases have 100 records of its event, and a rare field needs many more (README.md, "How it
  decides"). Records are taken to be independent, which those of one long visit aren't.
- **How does the server know which reports depend on a field?** The spec doesn't say, so analysts
  declare each report's fields.
- **Who may connect?** The spec doesn't say. An agency's clients shouldn't see each other's events,
  so a source's token only sends that source's records, and only an analyst's token reads.

## Rules that must always hold
1. A rare optional field is never declared gone on a small sample.
2. Old and new releases that run together keep separate profiles.
3. A vanished field is paired with at most one replacement, and no field replaces two.
4. An original record is never rewritten or removed, and one that was confirmed is never lost.
5. Every example is from a record that was really sent, in the release that it's shown for.
6. One client can neither read any records nor add to another client's.
