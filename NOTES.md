# Notes

## Open questions
SPEC.md is a short brief. These are the choices that its owner is most likely to want changed.

- **Is a fish of exactly 2 kg in the grade 1-2 kg?** No. A band includes its lower limit and stops
  just short of its upper one, so 1-2 kg and 2-4 kg don't overlap. A buyer who reads it the other
  way still gets no fish outside the grade.
- **May one chute serve several orders?** Yes. It carries the label of every order whose grade
  contains its whole range, and the crew fills them in the card's order. The brief has no order
  quantities, so the crew decides when an order is filled.
- **Are priorities strict?** Yes. A thin range for priority 1 wins a chute over a rich one for
  priority 2. To let the expected catch decide between orders, give them the same priority.
- **Are ranges merged when there are chutes to spare?** No, since merging takes fish from the
  narrower grade.
- **What is a catch mix?** Shares of the catch by species and whole weight, each spread evenly over
  its weights. It decides which ranges are worth a chute.
- **Does the grader know the species?** It's assumed to, and all species share one set of chutes. A
  chute other than the leftovers takes one unbroken range of one species.

## Rules that must always hold
1. Every whole-gram weight of every species goes to exactly one chute, counting the leftovers.
2. No carton is mislabeled: every fish sent to a chute is, once trimmed, of the species and inside
   the grade on each of that chute's labels.
3. The settings never use a chute that the grader doesn't have.
4. No order goes missing: each has a chute, or is named along with what displaced it.
5. An order whose fish are expected never loses out for the sake of a less urgent one.
6. The settings, cards and labels of a mix describe the same setup.
