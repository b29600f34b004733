# Notes

## Open questions
- Should an unserved order be told when all its expected fish are in steps that other orders split?
  With `step 50 g`, a priority 1 order for cod of 1000 to 2009 g splits all of a priority 2 order's
  2000 to 2049 g, so a priority 3 order gets the chute instead. For now the entry only names the
  order that got the last free chute.

## Rules that must always hold
1. Every whole-gram weight of every species goes to exactly one chute, counting the leftovers.
2. No carton is mislabeled: every fish sent to a chute is, once trimmed, of the species and inside
   the grade on each of that chute's labels.
3. The settings never use a chute that the grader doesn't have.
4. No order goes missing: each has a chute, or is named along with what displaced it.
5. Listing less urgent orders never changes how much of the expected catch a more urgent order may
   pack, First and Later together, outside the steps that are split for it.
6. The settings, cards and labels of a mix, or of one of its stages, describe the same setup.
7. No line that begins with # ever adds anything to the trip.
8. Sheets that the foreman is warned about are never changed or removed.
9. No order is ever planned more than its quantity.
10. No fish is counted twice: before rounding, the whole weight behind what's packed, plus the
    leftovers, is exactly the catch.
11. A mix's folder never holds sheets from two different runs' plans.
12. The foreman's own file is never replaced or removed.
13. Every limit in the settings and on the cards can be keyed in as it stands: a range begins on a
    multiple of the grader's step, and ends one gram before a multiple unless it's open-ended.
14. `step 1 g` prints and saves just what no step does.
15. After a successful save, every mix and stage has its own sheets.

In a mix that's planned in stages, rules 1 to 6 hold within each stage, for the orders still open.
Rule 5 needn't hold over a whole trip.

## Other rules
- One chute may serve several orders. It carries the label of every order whose grade contains its
  whole range. A plan gives all its fish to the first label, and never fills an order that has no
  quantity.
- A stage's setup is chosen as if the filled orders weren't listed, and takes no account of the
  quantities. A stage ends the moment an order is filled or the catch is in, however soon that is.
- An order's first stage is the first in which it packs anything, even if that prints as 0 kg.
- A catch line's share is spread evenly over its weights. The mix is taken at its word: when chutes
  are short, an urgent order gives up weights that aren't expected if that serves another order.
- The grader is assumed to know the species, and all species share one set of chutes. A chute other
  than the leftovers takes one unbroken range of one species.
- An order whose band holds no whole step is displaced by the step alone, since no other order and
  no extra chute makes a difference to it. In a plan it stays open, and packs nothing.
- Any other unserved order is displaced by each chute that takes a fish in its exact band, even one
  that the step would have kept from it. The orders that got the last free chute are named too, even
  if that one chute wouldn't be enough to serve it.
- A yield is the weight of the piece that's graded, as a share of the whole fish. For fillets that
  are graded singly, list the yield of one fillet.
- Listed weights are whole grams, in g or kg, up to 1000 kg. Percentages have up to two decimals.
- A mix's shares may add up to less than 100%, and the rest is other species. More is a mistake.
- Species that aren't listed go to the leftovers. The sheets call them `(any other)`, so listing a
  species by that name is a mistake.
- The file is read as it looks: any kind of space is a space, and invisible characters don't count.
  But only # begins a comment, and not a full-width one, and a blank Braille cell isn't a space.
- Names are compared without regard to case or the spacing between words, and printed as first
  typed. No two orders or mixes may share a name, and a mix's name is one word of letters, digits,
  hyphens and underscores. Letters that look alike but are from two alphabets count as different.
- A species and its yield are listed above the lines that use them.
- A stray line break in a comment, such as a lone CR, is a mistake, since it could hide an order.
- Only the first mistake in a file is reported, and nothing is saved. Of several control characters
  in a line, the first is named.
- Chutes are numbered by species, as listed, and then by weight. No chute is used for a cut that
  helps nobody, so one may be unused while an order that needs two more is unserved.
- Orders of one priority on a chute are filled as they're listed.
- Expected shares are compared exactly, so two that print alike may not be a tie.
- Saving first removes a mix's plan, its four sheets and those in its stage folders, staged or not,
  and then each stage folder that's empty. Mixes are saved in turn, each with its plan last. If
  that's cut short, one may lack sheets and the later ones keep their old sheets until the next run.
- A stage folder is named `stage-` and a number from 1 up, with no leading zero. So `stage-01` and
  `stage-1-old` are the foreman's, as is `Stage-1` unless the disk ignores case.
- If several links would stop a save, the first is named, by the order of the mixes in the file.
- A single sheet that's a link is replaced, and what it leads to is left alone. If it leads out of
  its folder, the save fails there with "access is denied".
- If a new sheet would replace the foreman's file, the save stops before it changes that mix. If his
  file only has the name of an old sheet, it stays and the save goes on.
- A dropped mix's folder is warned about once, whether it holds sheets, a plan or a stage's sheets.
- The look for old sheets follows no link, since a link isn't a folder or a file. A folder counts as
  written if a mix was saved to it by any name, as on a disk that ignores case.
- A folder inside the output folder that can't be looked into gets a warning that says so, and the
  others are still looked at. Warnings are printed after the overview.
