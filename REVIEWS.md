# Reviews

## 2027-01-06, at feae3bb

One bug, in speed. No panic, and no answer that differs from an independent model's.

### Bug: an ordinary regular cycle makes the implicit method take minutes

Two heaters take turns, the same way every second, on a plate of 300 x 300 cells. This prints the
design:

    printf '%s\n' 'cell 0.001' 'thickness 0.002' 'start 25' 'method implicit' 'step 0.25' 'until 60' \
      'material a aluminum conductivity 205 density 2700 specific-heat 900' \
      'heater H one of a' 'heater J two of a' 'face front air 25 film 10'
    for s in $(seq 0 59); do
      printf 'power %s\n' "H 10 at $s" "H 0 at $s.1" "J 10 at $s.4" "J 0 at $s.6"
    done
    echo map
    yes "HJ$(printf 'a%.0s' $(seq 298))" | head -300

- **Right answer:** about 13 s, which is what 360 steps take with both heaters left on. README.md says
  "It remembers the last four lengths, so a regular cycle runs at full speed", and warns only of
  irregular timetables.
- **What it did:** its 360 steps took 105 s, with no warning. With `--step 0.1`, 600 steps took 21 s.

Other regular cycles on a plate of that size, also for 60 s:

| Every second | Step | Steps | Took |
|-|-|-|-|
| Nothing changes | 0.2 | 300 | 12 s |
| A fan runs from 0.3 to 1 | 0.25 | 300 | 13 s |
| A fan runs from 0.1 to 0.8, and a heater from 0 to 0.5 | 0.25 | 360 | 128 s |
| A fan goes through films of 10, 20, 30, 40 and 50 | 0.2 | 300 | 132 s |

The last already has its changes on multiples of the step, as README.md advises. The limit of four is
deliberate, but the promise that's drawn from it doesn't hold.

### For the owner to decide

1. **Should a run warn of a step that's too coarse for a pulse?** README.md says to halve the step to
   see whether an answer has settled, and that can confirm a false "never crossed". In
   examples/fan.plate, replace the power with `power H 75 at 0` and `power H 0 at 10`. Steps of 60, 30
   and 15 all say "never crossed", with the same peak of 83.91 C, since the pulse is one step in each.
   A step of 0.1 crosses at 6.333 s and peaks at 92.35 C. The fan that starts too late, at 180, is
   passed in the same way by steps of 600 and 300.
2. **Should a limit count a held face?** You settled on the centers of cells before faces could be
   held. Smaller cells close that gap at an edge, but not at a face. A 2 mm board with
   `face front held 150` and `face back held 20` has a limit of 100 "never crossed" and a peak of 85 C,
   though over a third of its thickness is above 100.
3. **Should a map be able to state its size?** A file that's cut off between rows is still a design.
   Without its last line, examples/fan.plate crosses at 627.69 s and not 664.95 s. The report's first
   line does say "4 rows".

### Tried, with nothing wrong

- 7,773 random designs against a new model in Python, by both methods. They had changing films on
  edges, faces and rims, two heaters, oblong cells, punctuation for letters, shuffled statements and
  each line ending. Refusals, counts of steps, crossing times, peaks, listed cells, probes, heat maps'
  ranges and the ledger's entries all agreed.
- Thirty odd or malformed `then`s, including changes at the end and a nanosecond before it, a film of
  1e12 for a nanosecond, and a misplaced `in`.
- A design given twice, cut off inside a row, empty, in UTF-16, behind a link and in a pipe. The report
  as input, and a full disk for output.
- A million cells as one row, one column, a comb and a checkerboard, 200,000 switches in reverse order,
  and 40,000 probes. Each took under 2 s.
- The ledger after 33 million explicit steps, and after one implicit step of 1e9 s. The gap that
  NOTES.md names, `held 1e-200`, loses 8e-201 J, which can't hurt anyone.
- README.md's figures for the spreader and the fans.
