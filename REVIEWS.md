# Reviews

## 2027-01-06, at feae3bb

One bug, in speed. No panic, and no answer that differs from an independent model's.

### Bug: an ordinary regular cycle makes the implicit method take minutes

Two heaters take turns, the same way every second, on a plate of 300 x 300 cells. This prints the
design:

    printf '%s\n' 'cell 0.001' 'thickness 0.002' 'start 25' 'method implicit' 'step 0.25' 'until 60' \
      'material a aluminum conductivity 205 density 2700 specific-heat 900' \
      'heater H one of a' 'heater J two of a' 'face front air 25 film 10'
    for s in $(seq 0 59); do
      printf 'power %s\n' "H 10 at $s" "H 0 at $s.1" "J 10 at $s.4" "J 0 at $s.6"
    done
    echo map
    yes "HJ$(printf 'a%.0s' $(seq 298))" | head -300

- **Right answer:** about 13 s, which is what 360 steps take with both heaters left on. README.md says
  "It remembers the last four lengths, so a regular cycle runs at full speed", and warns only of
  irregular timetables.
- **What it did:** its 360 steps took 105 s, with no warning. With `--step 0.1`, 600 steps took 21 s.

Other regular cycles on a plate of that size, also for 60 s:

| Every second | Step | Steps | Took |
|-|-|-|-|
| Nothing changes | 0.2 | 300 | 12 s |
| A fan runs from 0.3 to 1 | 0.25 | 300 | 13 s |
| A fan runs from 0.1 to 0.8, and a heater from 0 to 0.5 | 0.25 | 360 | 128 s |
| A fan goes through films of 10, 20, 30, 40 and 50 | 0.2 | 300 | 132 s |

The last already has its changes on multiples of the step, as README.md advises. The limit of four is
deliberate, but the promise that's drawn from it doesn't hold.

### For the owner to decide

1. **Should a run warn of a step that's too coarse for a pulse?** README.md says to halve the step to
   see whether an answer has settled, and that can confirm a false "never crossed". In
   examples/fan.plate, replace the power with `power H 75 at 0` and `power H 0 at 10`. Steps of 60, 30
   and 15 all say "never crossed", with the same peak of 83.91 C, since the pulse is one step in each.
   A step of 0.1 crosses at 6.333 s and peaks at 92.35 C. The fan that starts too late, at 180, is
   passed in the same way by steps of 600 and 300.
2. **Should a limit count a held face?** You settled on the centers of cells before faces could be
   held. Smaller cells close that gap at an edge, but not at a face. A 2 mm board with
   `face front held 150` and `face back held 20` has a limit of 100 "never crossed" and a peak of 85 C,
   though over a third of its thickness is above 100.
3. **Should a map be able to state its size?** A file that's cut off between rows is still a design.
   Without its last line, examples/fan.plate crosses at 627.69 s and not 664.95 s. The report's first
   line does say "4 rows".

### Tried, with nothing wrong

- 7,773 random designs against a new model in Python, by both methods. They had changing films on
  edges, faces and rims, two heaters, oblong cells, punctuation for letters, shuffled statements and
  each line ending. Refusals, counts of steps, crossing times, peaks, listed cells, probes, heat maps'
  ranges and the ledger's entries all agreed.
- Thirty odd or malformed `then`s, including changes at the end and a nanosecond before it, a film of
  1e12 for a nanosecond, and a misplaced `in`.
- A design given twice, cut off inside a row, empty, in UTF-16, behind a link and in a pipe. The report
  as input, and a full disk for output.
- A million cells as one row, one column, a comb and a checkerboard, 200,000 switches in reverse order,
  and 40,000 probes. Each took under 2 s.
- The ledger after 33 million explicit steps, and after one implicit step of 1e9 s. The gap that
  NOTES.md names, `held 1e-200`, loses 8e-201 J, which can't hurt anyone.
- README.md's figures for the spreader and the fans.

## 2027-01-06, at a1dac94

A second review of the same code, so the bug above is still open. Two more bugs, both in speed, and no
panic. Each design is printed by bash, after these lines:

    common() {
      printf '%s\n' 'cell 0.001' 'thickness 0.002' 'start 25' 'method explicit' 'step 0.002' \
        'material . aluminum conductivity 205 density 2700 specific-heat 900'
    }
    square() { echo map; yes "$(printf '.%.0s' $(seq $1))" | head -$1; }

### Bug: many heaters that switch often make a run nine times slower

64 LEDs of one cell each are pulsed at 250 Hz, on a plate of 400 x 400 cells. Every switch is on a
multiple of the step.

    common; echo 'until 20'
    letters=$(printf %s {a..z} {A..Z} {0..9} + =)
    for c in $(fold -w1 <<< $letters); do
      echo "heater $c led$c of ."
      seq 0 9999 | awk -v c=$c '{ print "power", c, 2 - $1 % 2 * 2, "at", 2 * $1 "e-3" }'
    done
    square 400 | sed -E "2s/.{64}/$letters/"

- **Right answer:** about 14 s. That's what it takes with those cells drawn as one heater of 128 W,
  which has the same 10,000 steps and the same temperatures.
- **What it did:** it took 126 s, of which reading the design was under 1 s.

### Bug: a long timetable takes minutes when its heater is low on the map

A designer tries the first 50 steps of a long power log, on a plate of 1,000 x 1,000 cells with the chip
in its last row.

    common; echo 'until 0.1'; echo 'heater H chip of .'
    seq 0 199999 | awk '{ print "power H", 1 + $1 % 2, "at", $1 "e-2" }'
    square 1000 | sed '$s/./H/'

- **Right answer:** about 1 s. Its mirror image, with the chip in the first row, takes 1.2 s.
- **What it did:** it took 121 s, and 71 s with the chip in row 500.

A refusal has to wait too. With the LEDs above spread evenly over their plate, `--step 1` was refused
after 44 s, against 0.5 s with them in the first row.

### For the owner to decide

1. **Should README.md warn that a round hole is cooled too well?** A rim counts each side of its
   staircase of cells, which is 27% more than a circle has, however small the cells are. Take a
   100 x 100 x 2 mm aluminum plate that's heated evenly by 10 W for an hour. It has a 10 mm round hole in
   its center, with README.md's `rim o air 15 film 3000`. Cells of 1, 0.5 and 0.25 mm all peak under
   64.7 C, and say that a limit of 70 is "never crossed". But by hand, a round hole's wall is itself at
   68 C. With the film multiplied by pi/4, the plate settles at 68 to 76 C.
2. **Should a run warn of a piece that's joined only at a corner?** It gets no heat, and README.md
   doesn't say so. Draw a slanting aluminum strut of 10 mm cells as `a..`, `.a.` and `..H`, with `.` a
   cutout and the left edge held at 200. H stays at 25 C, and its limit of 85 is "never crossed". Drawn
   as `aa.`, `.aa` and `..H`, it crosses at 7.9 s.

### Tried, with nothing wrong that matters

- 60,000 small implicit designs against a model in exact fractions, half of them over the whole range
  of sizes. Every printed probe and every "never crossed" agreed. So did the ledger's entries, but for
  rounding of two kinds:
  - In 17 designs, all with a temperature of 1e12, an entry was off, by up to 26%, though the ledger
    balanced. The two that I read had `start 1e12`, and surroundings 0.0001 degrees apart.
  - 400 printed a speck where the answer is 0, such as 5e-19 J added to a plate that only cools.
- 25 odd numbers, each as a power, a time and a limit, such as `nan`, `1,5`, `-0` and huge exponents.
  Names in other scripts, with control characters, or like keywords. Stray lines after the map.
- Wrong command lines, a folder as the file, a file name that isn't UTF-8, and a closed standard output.
- Ties on evenly heated plates, runs that go on long after settling, and the very step that a refusal
  allows. Rounding picks among tied cells in an implicit run, even those that aren't mirror images.
- 17.6 million cells, 3.6 million samples and 400 large heat maps, each in under 8 s and 2 GB. Implicit
  steps from 1e-9 to 1e6 s, all at one speed. A winding region of 500,500 cells, each listed once.
