# Event field collector

A TCP server that collects tracking events and learns the fields of each kind of event in each
release. An analyst asks it to compare two releases, and gets likely renames, missing fields,
changed types and switched units, each with examples and the reports that depend on it.

## Running it

    stet build
    export TOKENS=source.shop:demo-token-for-the-shop,analyst.ann:demo-token-for-ann
    tmp/main --listen 127.0.0.1:7400 --data data

Each name in TOKENS is `source.LABEL` or `analyst.NAME`. Make real tokens from 16 random bytes.
There's no TLS, so put a TLS proxy in front of it on an open network. `--quota-mb` is how much each
source may send in all, and is 50,000 by default.

In another bash shell, send two releases and compare them. `ask` ends with an empty line, which
isn't a command, so the server hangs up.

    ask() { exec 3<> /dev/tcp/127.0.0.1/7400; { cat; echo; } >&3; sed '$d' <&3; }
    {
      echo 'AUTH demo-token-for-the-shop'
      for i in $(seq 100); do
        echo "EVENT shop v1 purchase {\"price\":$i.99,\"cur\":\"USD\"}"
        echo "EVENT shop v2 purchase {\"price\":${i}99,\"currency\":\"USD\"}"
      done
    } | ask > /dev/null
    ask <<'END'
    AUTH demo-token-for-ann
    REPORT shop revenue {"purchase":["price"]}
    COMPARE shop v1 v2
    END

One of the two findings is this, which comes as a single line:

    {"event":"purchase","finding":"unit_changed","field":"price","factor":100,
     "summary":"price is now about 100 times larger, as if it switched from dollars to cents.",
     "reports":["revenue"],
     "old":{"present":100,"kinds":{"number":100},"examples":[{"record":11,"kind":"number","value":"11.99"},…]},
     "new":{"present":100,"kinds":{"number":100},"examples":[{"record":11,"kind":"number","value":"1199"},…]}}

## The protocol

A request is one line of at most 65,536 bytes. Its reply is any number of lines of JSON, and then
`OK` or `ERR word message`. Requests may be sent without waiting, and are answered in order. A label
(a source, release, event or report name) is 1 to 100 bytes without spaces.

| Request | Who | What it does |
|-|-|-|
| `AUTH token` | everyone, first | Signs in |
| `EVENT source release event {…}` | that source | Saves a JSON object. Replies `OK n` once it's on disk, where n counts that release's records of that event |
| `RECORD source release event n` | analyst | Returns a record exactly as it was sent |
| `PROFILES [source [release]]` | analyst | Lists the events that each release has sent |
| `PROFILE source release event` | analyst | Shows each field's presence, kinds and usual values |
| `COMPARE source old new [event]` | analyst | Gives a heading for each event, and then its findings |
| `REPORT source name {"event":["path",…]}` | analyst | Declares the fields that a report reads, or replaces them |
| `REPORTS source`, `RETIRE source name` | analyst | Lists the reports, or removes one |

A field is named by its path, such as `cart.total` or `items[].price`. A `.`, `[` or `\` inside a
name gets a `\` before it. A report that reads `items` depends on every field inside it.

src/rejection.stet lists the errors, apart from `down`, which means that the store failed. The
server closes the connection after `auth`, `busy`, `unknown` and `down`. A record that got `down` or
no reply may have been saved, and is counted twice if it was and you send it again.

## How it decides

| Finding | When |
|-|-|
| `missing` | The field is at most a twentieth as common as it was. Both releases have 100 records, and the fall is far beyond chance. A field that was in 100 of 10,000 records needs 2,000 new ones |
| `rarer` | The same, but it only fell by half or more |
| `renamed` | A missing field and a new one are about as common, and are alike in name, values or both. The best pairs are taken first, and each has a `confidence` |
| `type_changed` | One of its kinds (number, text or boolean) has become much commoner or rarer, beyond chance |
| `unit_changed` | All of its amounts moved by about 100, 1,000 or 1,000,000 times, up or down. Each release has 30 amounts other than 0 |
| `added` | The field is new, and replaces nothing |
| `undecided` | It looks missing, or seems to have a new type or unit, but there's too little to go on |

Counts are exact. Usual values, units and renames go by a random sample of up to 100 values of each
form (src/values.stet), so renames and units are informed guesses: read their examples.

## What's proved

- A comparison never says that a field is missing, rarer or renamed unless both profiles count 100
  records, the field was counted at least 17 times, and at its old rate it would have been in at
  least 12 of the new records. Finding and counting a record's fields is only tested.
- A comparison pairs a vanished field with at most one replacement, and no field replaces two. A
  candidate pair only loses to a rival that scores as well. The scoring is only tested.
- Saving a record adds one to its own profile's count, and changes no profile or sample of another
  source, release or event. Reading the labels from the line is only tested.
- No change to the store rewrites or removes a saved record.
- The access check lets a source send its own records, and do nothing else. That every request goes
  through it, after a valid token, is only tested.

The proofs take the store's word for how its tables behave. Two more rules are checked on every
change: a profile's count is its number of saved records, and a sampled value names a record of its
own profile.

The rest is only tested. That includes that real changes are found and chance ones aren't, types,
units, examples, reports, quotas, the wording of replies, and that confirmed records survive crashes
and power failures.
