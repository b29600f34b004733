# Fish grader setup sheets

`chutes` turns buyers' size grades, which are by trimmed weight, into settings for a grader that
weighs fish whole and has only a few chutes. For each expected catch mix, it writes the settings, a
card for each chute and the carton labels, and says which orders got no chute and why. Given the
weight of the catch, it plans the trip in stages, with a new setup each time an order is filled.

    stet release -o out/chutes                     # builds it
    out/chutes examples/barents.txt                # prints the overview of each mix
    out/chutes examples/barents.txt --out sheets   # also saves the files below

| In sheets/MIX/ | For | What it has |
|-|-|-|
| overview.txt | the foreman | the settings, what each order gets, and what displaced the unserved |
| settings.csv | the grader | each species' ranges, by first and last gram, and their chutes |
| cards.txt | the freezer crew | a card for each chute in use, with its orders in the order to fill them |
| labels.txt | the cartons | a label text for each order on each chute |

A mix that's planned in stages has these four in `stage-1`, `stage-2` and so on, and its plan in
`plan.txt`. Saving a mix first removes its old plan and sheets, staged or not, and then each stage
folder that's empty. Other files stay.

The output folder may be a link. But if the folder of any of this run's mixes is one, or anything in
it with a stage folder's name is, nothing is saved or removed for any mix, and the run exits with 3:

    chutes: nothing was saved, since sheets/summer is a link: remove or rename it

Every card, label and setting has a setup code, such as 4C02C2. If two codes differ, the sheets
don't belong together.

The sheets of a mix that's been renamed or dropped are left untouched. After a save, each other
folder directly inside the output folder that holds any of the four, a plan or a stage's sheets gets
a line on standard error:

    chutes: sheets/winter has sheets that this run didn't write

If the output folder can't be looked through, the warning says that instead.

It exits with 0 even with warnings or unserved orders, with 1 for a mistake in the file, with 2 for
a wrong option or a file that can't be read, and with 3 if the sheets couldn't be saved.

## The foreman's file

It's UTF-8 text. [examples/barents.txt](examples/barents.txt) is a longer one.

    # The count includes the chute for leftovers, which is the last one.
    chutes 3

    [species]
    # species | trim | yield, with a line for each trim, or a species alone if nobody orders it
    Cod | H&G | 66,7%
    Redfish

    [orders]
    # order | buyer | species | trim | trimmed band | priority, where 1 is the most urgent
    A-1 | Aveiro Bacalhau | Cod | H&G | 1-2,5 kg    | 1
    B-2 | Humber Frozen   | Cod | H&G | 2+ kg       | 2
    C-3 | Baltic Foods    | Cod | H&G | 1200-1500 g | 3

    [mix winter]
    # species | whole weights | share of the catch, with as many lines for a species as you like
    Cod     | 1-4 kg   | 60%
    Cod     | 4-9 kg   | 30%
    Redfish | 0,5-2 kg | 10%

A band includes its lower limit and not its upper one. For "under 1 kg", write `0-1 kg`. A decimal
comma is as good as a point. A yield is the trimmed weight as a share of the whole fish. A mix's
shares may add up to less than 100%, and the rest is other species, which go to the leftovers. More
is a mistake.

A comment is a whole line: # alone, or # and a space before its text. Any other line that begins
with # is a mistake, so no order's or species' name can begin with one. A # later in a line is
ordinary text.

The direction marks U+200E, U+202A and U+202C, which pasted text can have, are left out as the file
is read, so they're never printed or saved. A control character that's refused is named by its code,
as in `U+202E`.

Under [species], a line is a mistake if it begins with `[` and isn't a heading. So is one that
begins with `step`, `chutes` or `catch`, in any case, with no letter straight after, even if it has
three columns. Any other one-column line there is a species, so a misspelled `setp 10 g` is one.

## The grader's step

If the grader only takes limits in steps, add one line such as `step 10 g` above the first section,
before or after the chutes line. It's a whole number of grams from 1 to 1000. Without it, it's 1 g.

Every range in the settings and on the cards then begins on a multiple of the step, and ends one
gram before a multiple unless it's open-ended. A band that converts to 676 to 1621 g is set as 680
to 1619 g. A limit only moves into its band, even if the multiple outside is nearer, so that no
carton is mislabeled. Where two grades meet between multiples, that step goes to neither.

Shares, plans and setup codes follow from the ranges as set. Labels keep the buyer's grade. In the
ORDERS table, Whole weight is still the exact band, so Missed includes what the step cuts off.

A band that holds no whole step can't have a chute. Its order is listed as unserved, and in a plan
it stays open and packs nothing:

    A (priority 1): Cod round 1010-1090 g for Aveiro
      Displaced by the grader's step of 50 g: no range that it can be set to fits in 1010 to 1089 g.

If an unserved order's band holds a whole step, but the step cuts off all its expected fish, its
entry ends with a line like this:

      This mix expects no fish in 3000 g and up, which is all that the step leaves of its band.

## How chutes are given out

Each band is converted to whole weights and narrowed to the step, and the overlaps are cut into
pieces. With enough chutes, each piece that's ordered gets its own. Otherwise neighboring pieces are
merged under a grade that contains them both, or are sent to the leftovers. Of all the setups that
the grader can be set to, the program picks by settling each priority in full before it looks at the
next. Each aim counts before the one below it:

1. The priority has first call on as much of the expected catch as it can.
2. As many of its orders as possible get some of the expected catch.
3. Its orders may pack as much as possible: First plus Later, added up over them.
4. Its order listed first may pack as much as possible, then the one listed second, and so on.

A species' step is *split* for a priority if it's only partly inside the exact band of an order of
that priority, or of a more urgent one. Only a stage's open orders count, and an order whose band
holds no whole step splits nothing. In all four aims for a priority, the steps that are split for it
count as if no fish were expected there. So the one step between two grades can't win a chute for a
broader order, unless that's more urgent than both. Split steps may still go with a wider range, or
get a spare chute, and the printed shares and plans count every fish.

A coarse step makes this cost more. With `step 1000 g`, each split step is a whole kilogram's range
of fish. They count for nothing, so a less urgent order can get the chute while they go to the
leftovers, even if they're all that an urgent order could have packed. That order's entry among the
unserved names what displaced it as usual, and doesn't mention the split.

After the last priority, spare chutes take ordered fish that are unexpected or in split steps, and
remaining ties go to the more urgent order, and then to the one listed first. So a less urgent order
never changes how much an urgent one may pack, outside the steps that are split for the urgent one.
But it can lose its chute to a cut that urgent orders share.

Priorities are strict, and there's no least size for a chute. Even one gram for an urgent order can
win a chute over a rich range for a less urgent one, and the overview's Catch column shows it. To
let the expected catch decide between orders, give them the same priority.

An unserved order is displaced by the broader or overlapping grades that take its fish, and by the
orders that got the last chute, which are those that would lose fish with one chute fewer.

60 orders over 6 species take under 0.1 s for each mix. Overlapping orders for one species cost the
most: with 12 chutes, 100 take about 3 s, and 200 about 30 s. More chutes or priorities take longer,
and so do many split steps.

## Planning in stages

An order may have a seventh column, its quantity in trimmed weight. Without one it's never filled.
A mix may have one `catch` line, anywhere in its section, with the whole weight that's expected. If
any order has a quantity, every mix needs a catch.

    [orders]
    A-1 | Aveiro | Cod    | H&G | 1-2 kg  | 1 | 10 t
    A-2 | Aveiro | Cod    | H&G | 2+ kg   | 1 | 24,5 t
    S-3 | Klipp  | Saithe | H&G | 1,5+ kg | 2 | 12000 kg

    [mix winter]
    catch 100 t
    Cod    | 1-6 kg | 70%
    Saithe | 1-5 kg | 25%

Both run from 1 kg to 100000 t, with no decimals in kg and three at most in t.

A mix with a catch is planned in stages, and every quantity starts afresh in each mix. A stage's
setup is chosen as above, as if the filled orders weren't listed, and takes no account of the
quantities. The catch comes in evenly, and each order packs its First share of it, times its yield.
The stage ends the moment an order is filled or the catch is in, and none follows once the catch is
in or every order is filled. Each stage gets an overview, and then comes the plan:

    PLAN winter, catch 100000 kg

    Stage  Setup   From kg   To kg  Filled
        1  077330        0   71440  A-1
        2  C6D9C7    71440   87427  A-2
        3  02AED7    87427  100000  none

    Order  Priority  Wanted kg  Packed kg  Short kg  First stage
    A-1           1      10000      10000         0            1
    A-2           1      24500      24500         0            1
    S-3           2      12000       4016      7984            2

    Leftovers: 42920 kg of whole fish

From and To are the whole catch so far. The leftovers are all the fish that no order packs,
including other species and the catch after the last stage. Kilograms are only rounded, downward, to
print them, so Short is 0 only for a filled order.

That a less urgent order never changes how much an urgent one may pack outside its split steps (rule
5 in NOTES.md) holds within each stage, and needn't hold over a whole trip. A less urgent order can
break a tie over which urgent order has first call, and so change what each packs in the end.

Each stage is a search of its own. If all are filled, 60 orders over 6 species take 0.3 s, 60 for
one species about 10 s, and 300 over 10 species with 24 chutes two minutes or more.

## What's proved and what's tested

Proved, for each setup that sheets are written from, counting just the open orders in a stage:
- A whole fish is in a converted range exactly when its trimmed weight, unrounded, is in the band.
- Every whole-gram weight of every listed species, and of `(any other)`, has exactly one setting.
  That names a chute which the grader has, counting the leftovers.
- The settings send a fish to a chute exactly when it's of that chute's species and in its range.
  Every other fish goes to the leftovers.
- Every range in the settings and on the cards begins and ends on the grader's step, in every mix
  and stage.
- Narrowing a band to the step gives the widest range inside it that the grader can be set to. That
  the order gets all of that range, when there are enough chutes, is only tested.
- The steps that a band splits are exactly those that are only partly inside it, and there are none
  if it holds no whole step. Leaving them out of the right priorities' aims is only tested.
- Every fish that's sent to a chute is of the species, and trims into the grade, on each of that
  chute's labels.
- A chute has the label of every order that accepts all its fish, and no other. The labels go by
  priority, and then as they're listed.
- An order is listed as unserved exactly when no chute carries its label. So an order that isn't
  listed may still get few fish, or none of the expected catch.
- An unserved order is blamed on the step, and on nothing else, exactly when its band holds no whole
  step.
- For any other unserved order, the chutes that are blamed are exactly those that take a fish which
  its buyer would accept. Each of them also takes a fish that the buyer would refuse.
- The orders that are blamed for getting the last chute are exactly those that lose some fish when
  the setup is chosen again with fewer chutes. Each of them has a chute, and none is blamed while a
  chute is unused.
- The part of a share line that falls in a range is worked out exactly, with no rounding.

These hold for whichever ranges the search picks, and don't say that it picks well.

Proved, for the count that a plan is written from:
- No order packs more than its quantity. Rounded down, it has its quantity only if it's filled.
- Before rounding, the whole weight behind what's packed, plus the leftovers, is exactly the catch,
  and none of these is negative.
- In a stage, each order gets exactly its share of the fish that come in. That this is its First
  share in the stage's setup is only tested.
- A stage lasts until an order is filled or the catch is in. The stages don't stop until the catch
  is in or every order is filled.

Proved, for reading a line of the file:
- A line that begins with # adds nothing to the trip, and is refused unless it's a comment. Leaving
  out the spaces and invisible characters to see how it begins is only tested.

Proved, for saving:
- A file is only removed if it has the name of a sheet or the plan, in the folder of one of this
  run's mixes or its stage folders. A stage folder is only removed if it's empty. Looking for old
  sheets only reads.
- Nothing is written but this run's sheets and plans. That each has the right name and stage folder
  is only tested.
- No sheet is written until all the mix's old sheets have been removed. Finding its stage folders
  is only tested.
- No sheet is removed or written until it has been found not to be the foreman's own file.
- No sheet is removed or written until every mix has passed the look for links. That the look finds
  them is only tested.

These go by the folders' names, so they don't cover a link that someone makes during a save.

The proofs about setups and plans start from the trip as it was read, and end before the figures are
printed or saved. No proof says that a run finishes.

Checked on every run, which stops before it saves anything if a check fails:
- No species is in the trip twice or is called `(any other)`, and each order's species is listed.
- Each chute in use has a label, and no two chutes overlap.
- Each unserved order has something that displaced it.
- Each share line's share divides evenly over its grams.
- In each stage, the orders' First shares and what's sent to the leftovers add up to the catch.

Only tested:
- The setup is the best by aims 1 to 4, which is compared with trying every setup on small trips, in
  steps of 1, 2 and 3 g. Spare chutes, and that each whole step of a band gets a chute when there
  are enough, have tests of their own.
- In one setup, each order may pack just as much of the expected catch as if the less urgent weren't
  listed, outside the steps that are split for it.
- `step 1 g` prints and saves the same as no step.
- The second setup, which finds who got the last chute, is the one for exactly one chute fewer.
- The sheets say what the setup does, including which order is named for a displacing chute. All
  four are read back and compared with each other and with the orders, on generated trips.
- Each stage has the setup for just the open orders, and none follows once the plan is done. Whole
  plans are compared with a slow, exact model, and the printed form with worked examples.
- The rest of reading the file, adding up the expected shares, and that the setup code changes with
  the setup. Two setups have the same code by chance about once in 17 million.
- A failing disk, a crash or a second run never leaves sheets of two runs in one mix's folder, or
  a plan without all its stages.
- After a successful save, every mix and stage has its own sheets.
- Just the right folders are warned about, so none whose sheets this run changed.
