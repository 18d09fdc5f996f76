# Reviews

## 2027-01-08, at e799156
I found two small bugs. No verdict, choice of set, outage length or budget was wrong without a warning,
apart from exact ties with the limit.

### Bugs, worst first
**1. Many short outages of one signal take minutes, if another signal is frequent.** This is one set of
the two-hour study with a 50 m limit on height, a 50 Hz barometer, and the satellites lost for 5 s in
every 30:

    python3 test/two_hours_study.py | python3 -c 'import json, sys
    s = json.load(sys.stdin)
    s.update(step=0.02, sets=s["sets"][:1], limit={"states": ["pos_d"], "max": 50})
    s["fixes"][2]["period"] = 0.02
    s["outages"] = [{"start": t, "end": t + 5, "signals": ["gnss"]} for t in range(30, 7200, 30)]
    print(json.dumps(s))' | tmp/main -

- Right: a report in seconds. Without `signals` it takes 1.2 s. With only the first outage it takes
  2.3 s and says "rest of flight", which already settles all the later rows.
- Seen: 143 s on four cores (569 s of CPU), to print "rest of flight" in all 478 cells. README.md does
  say that many outages are slow, but its figure for this kind is 12 s.

**2. A set that passes can have rows marked "over the limit".** It needs an error that levels off exactly
at the limit, as round numbers can give:

    {"step": 1, "duration": 600, "limit": {"states": ["p"], "max": 3},
     "states": [{"name": "p", "sigma": 3, "correlation_time": 20}],
     "sensors": [{"name": "r", "cost": 1,
                  "measurements": [{"name": "m", "signal": "g", "sigma": 1, "sees": {"p": 1}}]}],
     "sets": [{"name": "A", "sensors": ["r"]}],
     "fixes": [{"signal": "g", "start": 0, "period": 1}], "outages": [{"start": 100, "end": 500}]}

- Right: no row is marked. The error never exceeds 3, and the largest in `--csv` is 3. NOTES.md lets
  rounding decide such a verdict, but by rule 3 a set that passes has no step over its limit, and
  README.md marks only a row that has one.
- Seen: A passes and is the set to buy, with exit code 0, yet the rows up to 480 s and 510 s say "over the
  limit". 10 of 252 such studies did this, with AVX-512.

### For the owner to decide
These are documented, and look deliberate. I tried each, and each could hurt.
- **A phase or an outage after the flight's end is dropped without a word.** So one extra 0 buys a set
  that's too poor. In aircraft.json, write the second outage as 24000 to 27000, and the choice is mems+gps
  in place of fiber+gps. In approach.json, start the approach at 33000, and it's laser+gps in place of
  laser+sbas. Should these get a warning?
- **`one_of` is optional.** Take it out of aircraft.json and add a set of just gps and baro. That set is
  flown with a perfect inertial unit, and is the one to buy, with no warning.
- **The limit has no allowance for rounding.** 3 sigma of 0.1 m fails a limit of 0.3 m, and the row gives
  its worst as 0.3. Of the 252 studies above, which all truly pass, 86 fail.
- **A set that has already failed keeps its table of phases after a lost fix.** Only standard error says
  that those rows may be wrong, so a saved report doesn't. Should they say `unknown`, as outages do?

### What I tried
- About 15,000 drawn studies against a separate filter that takes every step, in extended precision. They
  had up to 2,500 steps and 38 states, phases, `during`, overlapping outages with and without `signals`,
  and starting errors of up to 1e8. Verdicts, worst steps, the choice, both outage lengths, the rows,
  budgets and CSVs all agreed. 74 more were refused or warned of for a too fine fix, and weren't compared.
- 42,000 studies with numbers from 1e-50 to 1e50: no panic, hang or NaN.
- 2,500 studies that meet a phase's limit exactly: each reported outage length passed once it was listed.
- The 24 given cases, repeated keys and outages, a byte order mark, cut and doubled files, odd names,
  times at and past the flight's end, a link, a folder, a full disk, and the CSV piped back in.
- Flights of up to 36 million steps, and up to 1,000 outages. Apart from bug 1's kind, none took over 9 s.
