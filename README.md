# Fish grader setup sheets

`chutes` is a command for the factory foreman of a trawler. Buyers order fish by trimmed weight, but
the grader on board weighs them whole and has only a few chutes. The foreman lists his species, his
orders and the catch that he expects, and the program works out which weights go to which chute. It
writes the grader's settings, a card for each chute and the carton labels, and it says which orders
got no chute and why.

## A first run

This is a complete foreman's file, [examples/first.txt](examples/first.txt). H&G means headed and
gutted, which here leaves 66.7% of a cod's weight.

    # The count includes the chute for leftovers, which is the last one.
    chutes 3

    [species]
    # species | trim | yield, with a line for each trim, or a species alone if nobody orders it
    Cod | H&G | 66,7%
    Redfish

    [orders]
    # order | buyer | species | trim | trimmed band | priority, where 1 is the most urgent
    A-1 | Aveiro Bacalhau | Cod | H&G | 1-2,5 kg    | 1
    B-2 | Humber Frozen   | Cod | H&G | 2+ kg       | 2
    C-3 | Baltic Foods    | Cod | H&G | 1200-1500 g | 3

    [mix winter]
    # species | whole weights | share of the catch, with as many lines for a species as you like
    Cod     | 1-4 kg   | 60%
    Cod     | 4-9 kg   | 30%
    Redfish | 0,5-2 kg | 10%

Build the program from the top of the project, and run it on that file:

    stet release -o out/chutes
    out/chutes examples/first.txt

It prints this overview:

    MIX winter, setup 7C827F

    GRADER SETTINGS
    Species      Whole weight    Chute  Catch  Packed for
    Cod          0 to 1499 g         3  10.0%  (leftovers)
    Cod          1500 to 3748 g      1  45.0%  A-1
    Cod          3749 g and up       2  35.0%  B-2
    Redfish      0 g and up          3  10.0%  (leftovers)
    (any other)  0 g and up          3     0%  (leftovers)

    ORDERS
    Order  Priority  Product              Whole weight    Chutes  First  Later  Missed
    A-1           1  Cod H&G 1-2.5 kg     1500 to 3748 g  1       45.0%     0%      0%
    B-2           2  Cod H&G 2+ kg        2999 g and up   2       35.0%     0%   15.0%
    C-3           3  Cod H&G 1200-1500 g  1800 to 2248 g  none       0%     0%    9.0%
    Shares are of the expected catch. First: the order has first call on these fish. Later: it gets
    them once the orders ahead of it on the chute are filled. Missed: in its band, but sent elsewhere.

    UNSERVED ORDERS
    C-3 (priority 3): Cod H&G 1200-1500 g for Baltic Foods
      Displaced by A-1 (priority 1), whose grade 1-2.5 kg takes 1500 to 3748 g on chute 1.
      Displaced by B-2 (priority 2), which got the last free chute.

The foreman keys the first table into the grader. The second shows each buyer's band in whole
weights, and how much of the catch the order gets. Here the two more urgent orders need both of the
chutes that aren't for leftovers, so C-3 goes unserved.

## Saving the sheets

Name an output folder to save the sheets as well:

    out/chutes examples/first.txt --out sheets

Each mix gets a folder of its own, here sheets/winter, with four files.

| File | For | What it has |
|-|-|-|
| overview.txt | the foreman | the overview, as it's printed |
| settings.csv | the grader | each species' ranges, by first and last gram, and their chutes |
| cards.txt | the freezer crew | a card for each chute in use, with its orders in the order to fill them |
| labels.txt | the cartons | a label text for each order on each chute |

Every card, label and setting has the setup code that's in the overview's first line. If two codes
differ, the sheets don't belong together.

Saving a mix first removes its old plan and sheets, staged or not, and then each stage folder that's
empty. Other files stay.

## The foreman's file

The file is UTF-8 text. It gives the number of chutes first, and then has these sections.

- `[species]` lists each species with its trims. A trim's yield is the trimmed weight as a share of
  the whole fish.
- `[orders]` lists each order with its band, which is the buyer's grade in trimmed weight, and its
  priority.
- `[mix NAME]` describes a catch that the foreman might get. Each of its share lines says how much
  of the catch is one species between two whole weights. The shares may add up to less than 100%,
  and the rest is other species, which go to the leftovers. More than 100% is a mistake.

A file may have several mixes, as [examples/barents.txt](examples/barents.txt) does, and each gets
its own setup.

A band includes its lower limit and not its upper one. For "under 1 kg", write `0-1 kg`. A decimal
comma is as good as a point.

A comment is a whole line: # alone, or # and a space before its text. Any other line that begins
with # is a mistake, so no order's or species' name can begin with one. A # later in a line is
ordinary text.

## How chutes are given out

Each band is converted to whole weights, and the overlaps are cut into pieces. With enough chutes,
each piece that's ordered gets its own. Otherwise neighboring pieces are merged under a grade that
contains them both, or are sent to the leftovers.

A chute carries the label of every order whose grade contains its whole range, so it may serve
several. They're filled by priority, and then as they're listed. The first has *first call* on the
chute's fish, which is its First share in the overview, and the others have them as a Later share.

Of all the setups that the grader can be set to, the program picks by settling each priority in full
before it looks at the next. Each aim counts before the one below it:

1. The priority has first call on as much of the expected catch as it can.
2. As many of its orders as possible get some of the expected catch.
3. Its orders may pack as much as possible: First plus Later, added up over them.
4. Its order listed first may pack as much as possible, then the one listed second, and so on.

After the last priority, spare chutes take ordered fish that aren't expected, and remaining ties go
to the more urgent order, and then to the one listed first. So a less urgent order never changes how
much an urgent one may pack, except in [split steps](#split-steps). But it can lose its chute to a
cut that urgent orders share.

Priorities are strict, and there's no least size for a chute. Even one gram for an urgent order can
win a chute over a rich range for a less urgent one, and the overview's Catch column shows it. To
let the expected catch decide between orders, give them the same priority.

An unserved order is displaced by the broader or overlapping grades that take its fish, and by the
orders that got the last chute, which are those that would lose fish with one chute fewer.

## Planning in stages

Given the weight of the catch, the program plans the trip in stages, with a new setup each time an
order is filled. [examples/stages.txt](examples/stages.txt) asks for that:

    chutes 3

    [species]
    Cod    | H&G | 66,7%
    Saithe | H&G | 75%

    [orders]
    A-1 | Aveiro | Cod    | H&G | 1-2 kg  | 1 | 10 t
    A-2 | Aveiro | Cod    | H&G | 2+ kg   | 1 | 24,5 t
    S-3 | Klipp  | Saithe | H&G | 1,5+ kg | 2 | 12000 kg

    [mix winter]
    catch 100 t
    Cod    | 1-6 kg | 70%
    Saithe | 1-5 kg | 25%

An order's seventh column is its quantity, in trimmed weight. An order without one is never filled.
A mix's catch line gives the whole weight that's expected. A mix may have one, anywhere in its
section, and every mix needs one if any order has a quantity. Both weights run from 1 kg to
100000 t, with no decimals in kg and three at most in t.

    out/chutes examples/stages.txt

This prints an overview for each of three stages, and then the plan:

    PLAN winter, catch 100000 kg

    Stage  Setup   From kg   To kg  Filled
        1  077330        0   71440  A-1
        2  C6D9C7    71440   87427  A-2
        3  02AED7    87427  100000  none

    Order  Priority  Wanted kg  Packed kg  Short kg  First stage
    A-1           1      10000      10000         0            1
    A-2           1      24500      24500         0            1
    S-3           2      12000       4016      7984            2

    Leftovers: 42920 kg of whole fish

From and To are the whole catch so far. The leftovers are all the fish that no order packs,
including other species and the catch after the last stage. Kilograms are only rounded, downward, to
print them, so Short is 0 only for a filled order.

Any mix with a catch line is planned in stages, and every quantity starts afresh in each mix. A
stage's setup is chosen as above, as if the filled orders weren't listed, and takes no account of
the quantities. The catch comes in evenly, and each order packs its First share of it, times its
yield. The stage ends the moment an order is filled or the catch is in, however soon that is, and
none follows once the catch is in or every order is filled.

When such a mix is saved, its folder has the plan in `plan.txt`, and each stage's four sheets in
`stage-1`, `stage-2` and so on.

## The grader's step

If the grader only takes limits in steps, add one step line above the first section, before or after
the chutes line. The step is a whole number of grams from 1 to 1000, and it's 1 g if there's no such
line. [examples/step.txt](examples/step.txt) has one:

    chutes 2
    step 50 g

    [species]
    Cod    | round | 100%
    Saithe | H&G   | 74%

    [orders]
    A | Aveiro | Cod    | round | 1010-1090 g | 1
    B | Humber | Cod    | round | 2960+ g     | 1
    S | Klipp  | Saithe | H&G   | 0,5-1,2 kg  | 2

    [mix bank]
    Cod    | 1-3 kg     | 60%
    Saithe | 0,5-4,5 kg | 40%

Run it in the same way:

    out/chutes examples/step.txt

Its overview has these settings, in which S's band of 676 to 1621 g is narrowed to the step:

    GRADER SETTINGS
    Species      Whole weight   Chute  Catch  Packed for
    Cod          0 g and up         2  60.0%  (leftovers)
    Saithe       0 to 699 g         2   2.0%  (leftovers)
    Saithe       700 to 1599 g      1   9.0%  S
    Saithe       1600 g and up      2  29.0%  (leftovers)
    (any other)  0 g and up         2     0%  (leftovers)

Every range in the settings and on the cards begins on a multiple of the step, and ends one gram
before a multiple unless it's open-ended. A limit only moves into its band, even if the multiple
outside is nearer, so that no carton is mislabeled. Where two grades meet between multiples, that
step goes to neither.

Shares, plans and setup codes follow from the ranges as set. Labels keep the buyer's grade. In the
ORDERS table, Whole weight is still the exact band, so Missed includes what the step cuts off.

## Exit codes

| Code | Meaning |
|-|-|
| 0 | The run succeeded, even if it has warnings or unserved orders. |
| 1 | The file has a mistake. |
| 2 | An option is wrong, or the file can't be read. |
| 3 | The sheets couldn't be saved. |
| 101 | Standard output couldn't be written, as on a full disk, or one of the program's own checks failed. |
| 141 | Standard output is a pipe that was closed early. |

## How long it takes

An ordinary trip takes well under a second. Overlapping orders for one species cost the most. More
chutes or priorities take longer too, and each stage is a search of its own. These times are for one
mix, with scattered bands and seven priorities, and every order is filled in the staged trips.

| Orders | Species | Chutes | One setup | In stages |
|-|-|-|-|-|
| 60 | 6 | 12 | 0.01 s | 0.2 s |
| 60 | 1 | 12 | 0.6 s | 8 s |
| 100 | 1 | 12 | 2.5 s, or 4 s with `step 10 g` | 60 s |
| 200 | 1 | 12 | 30 s | not timed |
| 300 | 10 | 24 | 1.4 s | 95 s |

## What's proved and what's tested

Stet's compiler proves the claims in the code for every input, while a test only tries some inputs.
In short, it's proved that every fish goes to exactly one chute, that no chute has a label which
doesn't fit its fish, and that no order goes missing or is overfilled. That the setup is the best
one, and that the sheets print it correctly, is only tested.

These are proved for each setup that sheets are written from, counting just a stage's open orders:
- A whole fish is in a converted range exactly when its trimmed weight, unrounded, is in the band.
- Every whole-gram weight of every listed species, and of `(any other)`, has exactly one setting.
  That names a chute which the grader has, counting the leftovers.
- The settings send a fish to a chute exactly when it's of that chute's species and in its range.
  Every other fish goes to the leftovers.
- Every range in the settings and on the cards begins and ends on the grader's step, in every mix
  and stage.
- Narrowing a band to the step gives the widest range inside it that the grader can be set to. That
  the order gets all of that range, when there are enough chutes, is only tested.
- The steps that a band splits are exactly those that are only partly inside it, and there are none
  if it holds no whole step. Leaving them out of the right priorities' aims is only tested.
- Every fish that's sent to a chute is of the species, and trims into the grade, on each of that
  chute's labels.
- A chute has the label of every order that accepts all its fish, and no other. The labels go by
  priority, and then as they're listed.
- An order is listed as unserved exactly when no chute carries its label. So an order that isn't
  listed may still get few fish, or none of the expected catch.
- An unserved order is blamed on the step, and on nothing else, exactly when its band holds no whole
  step.
- For any other unserved order, the chutes that are blamed are exactly those that take a fish which
  its buyer would accept. Each of them also takes a fish that the buyer would refuse.
- The orders that are blamed for getting the last chute are exactly those that lose some fish when
  the setup is chosen again with fewer chutes. Each of them has a chute, and none is blamed while a
  chute is unused.
- The part of a share line that falls in a range is worked out exactly, with no rounding.

These hold for whichever ranges the search picks, and don't say that it picks well.

These are proved for the count that a plan is written from:
- No order packs more than its quantity. Rounded down, it has its quantity only if it's filled.
- Before rounding, the whole weight behind what's packed, plus the leftovers, is exactly the catch,
  and none of these is negative.
- In a stage, each order gets exactly its share of the fish that come in. That this is its First
  share in the stage's setup is only tested.
- A stage lasts until an order is filled or the catch is in. The stages don't stop until the catch
  is in or every order is filled.

This is proved for reading a line of the file:
- A line that begins with # adds nothing to the trip, and is refused unless it's a comment. Leaving
  out the spaces and invisible characters to see how it begins is only tested.

These are proved for saving:
- A file is only removed if it has the name of a sheet or the plan, in the folder of one of this
  run's mixes or its stage folders. A stage folder is only removed if it's empty. Looking for old
  sheets only reads.
- Nothing is written but this run's sheets and plans. That each has the right name and stage folder
  is only tested.
- No sheet is written until all the mix's old sheets have been removed. Finding its stage folders
  is only tested.
- No sheet is removed or written until it has been found not to be the foreman's own file.
- No sheet is removed or written until every mix has passed the look for links. That the look finds
  them is only tested.

These go by the folders' names, so they don't cover a link that someone makes during a save.

The proofs about setups and plans start from the trip as it was read, and end before the figures are
printed or saved. No proof says that a run finishes.

These are checked on every run, which stops before it saves anything if a check fails:
- No species is in the trip twice or is called `(any other)`, and each order's species is listed.
- Each chute in use has a label, and no two chutes overlap.
- Each unserved order has something that displaced it.
- Each share line's share divides evenly over its grams.
- In each stage, the orders' First shares and what's sent to the leftovers add up to the catch.

These are only tested:
- The setup is the best by aims 1 to 4, which is compared with trying every setup on small trips, in
  steps of 1, 2 and 3 g. Spare chutes, and that each whole step of a band gets a chute when there
  are enough, have tests of their own.
- In one setup, each order may pack just as much of the expected catch as if the less urgent weren't
  listed, outside the steps that are split for it.
- `step 1 g` prints and saves the same as no step.
- The second setup, which finds who got the last chute, is the one for exactly one chute fewer.
- An unserved order is told when the mix expects no fish in its band, or in what the step leaves.
- The sheets say what the setup does, including which order is named for a displacing chute. All
  four are read back and compared with each other and with the orders, on generated trips.
- Each stage has the setup for just the open orders, and none follows once the plan is done. Whole
  plans are compared with a slow, exact model, and the printed form with worked examples.
- The rest of the file is read correctly, the expected shares are added up correctly, and the setup
  code changes with the setup. Two setups have the same code by chance about once in 17 million.
- A failing disk, a crash or a second run never leaves sheets of two runs in one mix's folder, or
  a plan without all its stages.
- After a successful save, every mix and stage has its own sheets.
- Just the right folders are warned about, so none whose sheets this run changed.

## Rare cases

### Orders that the step leaves with nothing

The overview of examples/step.txt ends with two such orders:

    UNSERVED ORDERS
    A (priority 1): Cod round 1010-1090 g for Aveiro
      Displaced by the grader's step of 50 g: no range that it can be set to fits in 1010 to 1089 g.
    B (priority 1): Cod round 2960+ g for Humber
      Displaced by S (priority 2), which got the last free chute.
      This mix expects no fish in 3000 g and up, which is all that the step leaves of its band.

A's band holds no whole step, so it can't have a chute. In a plan, such an order stays open and
packs nothing. B's band holds whole steps, but the step cuts off all the fish that are expected in
it.

### Split steps

A species' step is *split* for a priority if it's only partly inside the exact band of an order of
that priority, or of a more urgent one. Only a stage's open orders count, and an order whose band
holds no whole step splits nothing. In all four aims for a priority, the steps that are split for it
count as if no fish were expected there. So the one step between two grades can't win a chute for a
broader order, unless that's more urgent than both. Split steps may still go with a wider range, or
get a spare chute, and the printed shares and plans count every fish.

A coarse step makes this cost more. With `step 1000 g`, each split step is a whole kilogram's range
of fish. They count for nothing, so a less urgent order can get the chute while they go to the
leftovers, even if they're all that an urgent order could have packed. The urgent order's entry
among the unserved then names what displaced it as usual, and doesn't mention the split.

### Priorities over a whole trip

Within each stage, a less urgent order never changes how much an urgent one may pack outside its
split steps, which is rule 5 in NOTES.md. That needn't hold over a whole trip. A less urgent order
can break a tie over which urgent order has first call, and so change what each packs in the end.

### Old sheets

The sheets of a mix that's been renamed or dropped are left untouched. After a save, the program
warns once about each other folder directly inside the output folder that holds any of the four
sheets, a plan or a stage's sheets. Save the first example and then another:

    out/chutes examples/first.txt --out sheets
    out/chutes examples/step.txt --out sheets

The second run has no mix called winter, so it prints this on standard error:

    chutes: sheets/winter has sheets that this run didn't write

If the output folder can't be looked through, the warning says that instead.

### Links in the output folder

The output folder may be a link. But if the folder of any of this run's mixes is one, or anything in
it with a stage folder's name is, nothing is saved or removed for any mix. Go on from the two saves
above:

    ln -s winter sheets/summer
    out/chutes examples/barents.txt --out sheets

That run exits with 3, and says why:

    chutes: nothing was saved, since sheets/summer is a link: remove or rename it

### Misplaced lines

Under [species], a line is a mistake if it begins with `[` and isn't a heading. So is one that
begins with `step`, `chutes` or `catch`, in any case, with no letter straight after, even if it has
three columns. Any other one-column line there is a species, so a misspelled `setp 10 g` is one.

### Pasted text

The direction marks U+200E, U+202A and U+202C, which pasted text can have, are left out as the file
is read, so they're never printed or saved. A control character that's refused is named by its code,
as in `U+202E`.
