# Notes

## Rules that must always hold
1. Every whole-gram weight of every species goes to exactly one chute, counting the leftovers, and
   the settings never use a chute that the grader doesn't have.
2. No carton is mislabeled: every fish sent to a chute is, once trimmed, of the species and inside
   the grade on each of that chute's labels.
3. Every limit in the settings and on the cards can be keyed in as it stands: a range begins on a
   multiple of the grader's step, and ends one gram before a multiple unless it's open-ended.
4. No order goes missing: each has a chute, or is named along with what displaced it.
5. Listing less urgent orders never changes how much of the expected catch a more urgent order may
   pack, First and Later together, outside the steps that are split for it.
6. The settings, cards and labels of a mix, or of one of its stages, describe the same setup.
7. No line that begins with # ever adds anything to the trip.
8. Sheets that the foreman is warned about are never changed or removed.
9. No order is ever planned more than its quantity.
10. No fish is counted twice: before rounding, the whole weight behind what's packed, plus the
    leftovers, is exactly the catch.
11. A mix's folder never holds sheets from two different runs, and after a successful save every mix
    and stage has its own sheets.
12. The foreman's own file is never replaced or removed.

In a mix that's planned in stages, rules 1 to 6 hold within each stage, for the orders still open.
Rule 5 needn't hold over a whole trip.

## Other rules
### Reading the file
- Listed weights are whole grams, in g or kg, up to 1000 kg. Percentages have up to two decimals.
- A yield is for the piece that's graded. For fillets that are graded singly, list that of one.
- A species and its yield are listed above the lines that use them.
- The sheets call the species that aren't listed `(any other)`, so listing that name is a mistake.
- Names are compared without regard to case or the spacing between words, and printed as first
  typed. No two orders or mixes may share a name, and a mix's name is one word of letters, digits,
  hyphens and underscores. Letters that look alike but are from two alphabets count as different.
- The file is read as it looks: any kind of space is a space, and invisible characters don't count.
  But only # begins a comment, and not a full-width one, and a blank Braille cell isn't a space.
- A stray line break in a comment, such as a lone CR, is a mistake, since it could hide an order.
- Only the first mistake in a file is reported, and nothing is saved. Of several control characters
  in a line, the first is named.

### Choosing a setup
- The grader is assumed to know the species, and all species share one set of chutes. A chute other
  than the leftovers takes one unbroken range of one species.
- A share of the catch is spread evenly over its weights. The mix is taken at its word: when chutes
  are short, an urgent order gives up weights that aren't expected if that serves another order.
- Expected shares are compared exactly, so two that print alike may not be a tie.
- Chutes are numbered by species, as listed, and then by weight. No chute is used for a cut that
  helps nobody, so one may be unused while an order that needs two more is unserved.
- A chute is blamed for taking a fish in an unserved order's exact band even if the step would have
  kept that fish from the order. The orders that got the last free chute are named even if that one
  chute wouldn't be enough to serve it.
- In a plan, an order's first stage is the first in which it packs anything, even if that prints as
  0 kg.

### Saving
- Mixes are saved in turn, each with its plan last. If that's cut short, one may lack sheets and the
  later ones keep their old sheets until the next run.
- A stage folder is named `stage-` and a number from 1 up, with no leading zero. So `stage-01` and
  `stage-1-old` are the foreman's, as is `Stage-1` unless the disk ignores case.
- If several links would stop a save, the first is named, by the order of the mixes in the file.
- A single sheet that's a link is replaced, and what it leads to is left alone. If it leads out of
  its folder, the save fails there with "access is denied".
- If a new sheet would replace the foreman's file, the save stops before it changes that mix. If his
  file only has the name of an old sheet, it stays and the save goes on.
- The look for old sheets follows no link, since a link isn't a folder or a file. A folder counts as
  written if a mix was saved to it by any name, as on a disk that ignores case.
- A folder inside the output folder that can't be looked into gets a warning that says so, and the
  others are still looked at. Warnings are printed after the overview.
