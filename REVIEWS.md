# Reviews

## 2027-01-08, at e799156
I found two small bugs. No verdict, choice of set, outage length or budget was wrong without a warning,
apart from exact ties with the limit.

### Bugs, worst first
**1. Many short outages of one signal take minutes, if another signal is frequent.** This is one set of
the two-hour study with a 50 m limit on height, a 50 Hz barometer, and the satellites lost for 5 s in
every 30:

    python3 test/two_hours_study.py | python3 -c 'import json, sys
    s = json.load(sys.stdin)
    s.update(step=0.02, sets=s["sets"][:1], limit={"states": ["pos_d"], "max": 50})
    s["fixes"][2]["period"] = 0.02
    s["outages"] = [{"start": t, "end": t + 5, "signals": ["gnss"]} for t in range(30, 7200, 30)]
    print(json.dumps(s))' | tmp/main -

- Right: a report in seconds. Without `signals` it takes 1.2 s. With only the first outage it takes
  2.3 s and says "rest of flight", which already settles all the later rows.
- Seen: 143 s on four cores (569 s of CPU), to print "rest of flight" in all 478 cells. README.md does
  say that many outages are slow, but its figure for this kind is 12 s.

**2. A set that passes can have rows marked "over the limit".** It needs an error that levels off exactly
at the limit, as round numbers can give:

    {"step": 1, "duration": 600, "limit": {"states": ["p"], "max": 3},
     "states": [{"name": "p", "sigma": 3, "correlation_time": 20}],
     "sensors": [{"name": "r", "cost": 1,
                  "measurements": [{"name": "m", "signal": "g", "sigma": 1, "sees": {"p": 1}}]}],
     "sets": [{"name": "A", "sensors": ["r"]}],
     "fixes": [{"signal": "g", "start": 0, "period": 1}], "outages": [{"start": 100, "end": 500}]}

- Right: no row is marked. The error never exceeds 3, and the largest in `--csv` is 3. NOTES.md lets
  rounding decide such a verdict, but by rule 3 a set that passes has no step over its limit, and
  README.md marks only a row that has one.
- Seen: A passes and is the set to buy, with exit code 0, yet the rows up to 480 s and 510 s say "over the
  limit". 10 of 252 such studies did this, with AVX-512.

### For the owner to decide
These are documented, and look deliberate. I tried each, and each could hurt.
- **A phase or an outage after the flight's end is dropped without a word.** So one extra 0 buys a set
  that's too poor. In aircraft.json, write the second outage as 24000 to 27000, and the choice is mems+gps
  in place of fiber+gps. In approach.json, start the approach at 33000, and it's laser+gps in place of
  laser+sbas. Should these get a warning?
- **`one_of` is optional.** Take it out of aircraft.json and add a set of just gps and baro. That set is
  flown with a perfect inertial unit, and is the one to buy, with no warning.
- **The limit has no allowance for rounding.** 3 sigma of 0.1 m fails a limit of 0.3 m, and the row gives
  its worst as 0.3. Of the 252 studies above, which all truly pass, 86 fail.
- **A set that has already failed keeps its table of phases after a lost fix.** Only standard error says
  that those rows may be wrong, so a saved report doesn't. Should they say `unknown`, as outages do?

### What I tried
- About 15,000 drawn studies against a separate filter that takes every step, in extended precision. They
  had up to 2,500 steps and 38 states, phases, `during`, overlapping outages with and without `signals`,
  and starting errors of up to 1e8. Verdicts, worst steps, the choice, both outage lengths, the rows,
  budgets and CSVs all agreed. 74 more were refused or warned of for a too fine fix, and weren't compared.
- 42,000 studies with numbers from 1e-50 to 1e50: no panic, hang or NaN.
- 2,500 studies that meet a phase's limit exactly: each reported outage length passed once it was listed.
- The 24 given cases, repeated keys and outages, a byte order mark, cut and doubled files, odd names,
  times at and past the flight's end, a link, a folder, a full disk, and the CSV piped back in.
- Flights of up to 36 million steps, and up to 1,000 outages. Apart from bug 1's kind, none took over 9 s.

## 2027-01-08, at 8488ef1
This one looked where the last didn't: long flights, errors that the fixes can't tell apart, and studies
that are large in other ways. I found two more bugs. The code is the same, so the two above still stand.
I saw no set pass that should fail.

### Bugs, worst first
**1. Two unknown errors that the fixes can't tell apart can fail a good set, so a dearer one is chosen.**
Here they're a tilt and an accelerometer's bias, on a ten-hour flight. Each has the sigma that README.md
suggests for an unknown error, a million times the measurement's, and no fix is too fine:

    {"step": 1, "duration": 36000, "limit": {"states": ["p"], "max": 1},
     "phases": [{"name": "align", "start": 0, "max": 1e9}, {"name": "fly", "start": 60}],
     "states": [{"name": "p", "sigma": 1}, {"name": "v", "sigma": 1, "drives": {"p": 1}},
                {"name": "tilt", "sigma": 1e6, "drives": {"v": 9.81}}],
     "sensors": [
       {"name": "cheap", "cost": 100, "errors": [{"name": "bias", "sigma": 1e6, "drives": {"v": 1}}]},
       {"name": "dear", "cost": 9000, "errors": [{"name": "bias", "sigma": 1, "drives": {"v": 1}}]},
       {"name": "gps", "cost": 10,
        "measurements": [{"name": "m", "signal": "g", "sigma": 1, "sees": {"p": 1}}]}],
     "sets": [{"name": "A", "sensors": ["cheap", "gps"]}, {"name": "B", "sensors": ["dear", "gps"]}],
     "fixes": [{"signal": "g", "start": 0, "period": 1}], "outages": [{"start": 18000, "end": 36000}]}

- Right: A passes and is the set to buy, for 110. Its error at 36000 s is 0.22021 m, the same as B's, and
  it tolerates the outage for the rest of the flight. This flight is a least-squares fit of a parabola to
  18,000 fixes, which I solved in exact fractions.
- Seen: A "fails at 32722 s in fly", with a worst of 1.4151 m, which is over six times too large. The set
  to buy is B, for 9,010. The exit code is 0, and there's no warning in the report or on standard error.
  `--set A` gives 14720 s as its longest outage, and A's rows and CSV are wrong too. The only hint is
  there, in a budget that "rounding has blurred too much to split".
- How far it goes: with both sigmas at 1e5 the error is 1.9 times too large, and at 1e4 it's 0.7% too
  large. Two unknown errors of 1e6 that both drive the position itself give 1.5 times over ten days, so
  it doesn't need an acceleration. Noise hides it: with a `random_walk` on `v` of 1e-6, A's last error is
  37% above B's, and with 1e-5, 0.8%. aircraft.json's fiber+gps stayed right with such sigmas of up to 1e8.

**2. A slightly longer period for one signal turns seconds into minutes, if another signal is frequent.**
This is one set of the two-hour study, flown for eight hours with a 100 Hz barometer and a radar fix
every 4 s. Its fixes repeat exactly, and it has just the study's four outages, of every signal:

    python3 test/two_hours_study.py | python3 -c 'import json, sys
    s = json.load(sys.stdin)
    s.update(step=0.01, duration=28800, sets=s["sets"][5:6])
    s["fixes"][1]["period"] = 4
    s["fixes"][2]["period"] = 0.01
    print(json.dumps(s))' | tmp/main -

- Right: a report in seconds. With a period of 3 s, which gives more fixes, it takes 2.3 s. README.md says
  that fixes that repeat are leapt over, and none of the exceptions that it lists applies.
- Seen: 262 s on four cores. Over two hours it's 39 s against 0.7 s, and still 25 s with no outage listed.
  With a 50 Hz barometer, a radar fix every 10 s takes 18 s, and one every 5 s takes 0.4 s.

### For the owner to decide
- **An overflow fails a set even if the limit has nothing to do with that state.** NOTES.md says that any
  overflow fails. Add an unaided vertical channel to small.json, as the states
  `{"name": "height", "sigma": 10, "drives": {"climb": 3.08e-6}}` and
  `{"name": "climb", "sigma": 0.1, "drives": {"height": 1}}`. Over 50 hours, radar passes. Over 60, it
  "fails at 200301 s" and no set meets the limit, though its position is as good as before. The row says
  "overflow", but not of which state. Should it be named, or ignored?

### What I tried
- 500 drawn flights of 8,000 to 100,000 steps against a separate filter in quad precision that takes every
  step. They had oscillating errors, up to 50 series of fixes with periods of up to 1,000 steps, and limits
  as close as 0.01% to the peak. Verdicts, worst errors, rows, CSVs, budgets and the first outage's length
  with the others all agreed.
- About 1,700 flights with pairs of errors that can't be told apart, with sigmas of up to 3e9, which found
  bug 1. Quad precision itself fails on some of these, so use exact fractions or 90 digits to check a fix.
- 100,000 single fixes, 7,200 phases, 1,800 motions, 6,000 sets, over 500 states, 720 uses of `--outage-at`,
  and steps of a microsecond. Those that I timed took 3.1 s at most. 100,000 series of fixes took 12 s.
- Numbers with exponents, in quotes, at the ends of their ranges and as `null`; names that are wide, have
  combining marks or look like options; and repeated, empty and malformed options. Each was read rightly
  or refused, though of two `--at` or `--set` only the last counts.
