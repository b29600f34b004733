# Fish grader setup sheets

`chutes` turns buyers' size grades, which are by trimmed weight, into settings for a grader that
weighs fish whole and has only a few chutes. For each expected catch mix, it writes the settings, a
card for each chute and the carton labels, and says which orders got no chute and why.

    stet release -o out/chutes                     # builds it
    out/chutes examples/barents.txt                # prints the overview of each mix
    out/chutes examples/barents.txt --out sheets   # also saves the files below

| In sheets/MIX/ | For | What it has |
|-|-|-|
| overview.txt | the foreman | the settings, what each order gets, and what displaced the unserved |
| settings.csv | the grader | each species' ranges, by first and last gram, and their chutes |
| cards.txt | the freezer crew | a card for each chute in use, with its orders in the order to fill them |
| labels.txt | the cartons | a label text for each order on each chute |

Every card, label and setting has a setup code, such as 4C02C2. If two codes differ, the sheets
don't belong together.

The sheets of a mix that's been renamed or dropped are left untouched. After a save, each other
folder directly inside the output folder that holds any of the four gets a line on standard error:

    chutes: sheets/winter has sheets that this run didn't write

If the output folder can't be looked through, the warning says that instead.

It exits with 0 even with warnings or unserved orders, with 1 for a mistake in the file, with 2 for
a wrong option or a file that can't be read, and with 3 if the sheets couldn't be saved.

## The foreman's file

It's UTF-8 text. [examples/barents.txt](examples/barents.txt) is a longer one.

    # The count includes the chute for leftovers, which is the last one.
    chutes 3

    [species]
    # species | trim | yield, with a line for each trim, or a species alone if nobody orders it
    Cod | H&G | 66,7%
    Redfish

    [orders]
    # order | buyer | species | trim | trimmed band | priority, where 1 is the most urgent
    A-1 | Aveiro Bacalhau | Cod | H&G | 1-2,5 kg    | 1
    B-2 | Humber Frozen   | Cod | H&G | 2+ kg       | 2
    C-3 | Baltic Foods    | Cod | H&G | 1200-1500 g | 3

    [mix winter]
    # species | whole weights | share of the catch, with as many lines for a species as you like
    Cod     | 1-4 kg   | 60%
    Cod     | 4-9 kg   | 30%
    Redfish | 0,5-2 kg | 10%

A band includes its lower limit and not its upper one. For "under 1 kg", write `0-1 kg`. A decimal
comma is as good as a point.

A comment is a whole line: # alone, or # and a space before its text. Any other line that begins
with # is a mistake, so no order's or species' name can begin with one. A # later in a line is
ordinary text.

## How chutes are given out

Each band is converted to whole weights, and the overlaps are cut into pieces. With enough chutes,
each piece that's ordered gets its own. Otherwise neighboring pieces are merged under a grade that
contains them both, or are sent to the leftovers. Of all the possible setups, the program picks by
settling each priority in full before it looks at the next. Each aim counts before the one below it:

1. The priority has first call on as much of the expected catch as it can.
2. As many of its orders as possible get some of the expected catch.
3. Its orders may pack as much as possible: First plus Later, added up over them.
4. Its order listed first may pack as much as possible, then the one listed second, and so on.

After the last priority, spare chutes take ordered fish that the mix doesn't expect, and remaining
ties go to the more urgent order, and then to the one listed first. So a less urgent order never
changes how much an urgent one may pack, but can lose its chute to a cut that urgent orders share.

Priorities are strict, and there's no least size for a chute. Even one gram for an urgent order can
win a chute over a rich range for a less urgent one, and the overview's Catch column shows it. To
let the expected catch decide between orders, give them the same priority.

An unserved order is displaced by the broader or overlapping grades that take its fish, and by the
orders that got the last chute, which are those that would lose fish with one chute fewer.

60 orders over 6 species take under 0.1 s for each mix. Overlapping orders for one species cost the
most: with 12 chutes, 100 take about 3 s, and 200 about 30 s. More chutes or priorities take longer.

## What's proved and what's tested

Proved, for the setup that the sheets are written from:
- A whole fish is in a converted range exactly when its trimmed weight, unrounded, is in the band.
- Every whole-gram weight of every listed species, and of `(any other)`, has exactly one setting.
  That names a chute which the grader has, counting the leftovers.
- The settings send a fish to a chute exactly when it's of that chute's species and in its range,
  which are what the card shows. Every other fish goes to the leftovers.
- Every fish that's sent to a chute is of the species, and trims into the grade, on each of that
  chute's labels.
- A chute has the label of every order that accepts all its fish, and no other. The labels go by
  priority, and then as they're listed.
- An order is listed as unserved exactly when no chute carries its label. So an order that isn't
  listed may still get few fish, or none of the expected catch.
- The chutes that are named as displacing it are exactly those that take a fish which its buyer
  would accept. Each of them also takes a fish that the buyer would refuse.
- The orders that are named as getting the last chute are exactly those that lose some weight when
  the mix is planned again with fewer chutes. Each of them has a chute, and none is named while a
  chute is unused.
- The part of a catch line that falls in a range is worked out exactly, with no rounding.

Proved, for reading a line of the file:
- A line that begins with # adds nothing to the trip, and is refused unless it's a comment. Leaving
  out the spaces and invisible characters to see how it begins is only tested.

Proved, for saving:
- Files are only removed or written by their sheet's name, in the folder of one of this run's mixes.
  Looking for old sheets only reads.
- No sheet is written until all the mix's old sheets have been removed.
- No sheet is removed or written until it has been found not to be the foreman's own file.

The setup's proofs start from the trip as it was read, and end before it's put into words. They hold
for whichever ranges the search picks, and don't say that it picks well, or that a run finishes.

Checked on every run, which stops before it saves anything if a check fails:
- No species is in the trip twice or is called `(any other)`, and each order's species is listed.
- Each chute in use has a label, and no two chutes overlap.
- Each unserved order has something that displaced it.
- Each catch line's share divides evenly over its grams.

Only tested:
- The setup is the best by aims 1 to 4, which is compared with trying every setup on small trips.
  Spare chutes, and that ordered fish get chutes when there are enough, have tests of their own.
- Each order may pack just as much of the expected catch as if the less urgent weren't listed.
- The second plan, which finds who got the last chute, is the one for exactly one chute fewer.
- The sheets say what the setup does, including which order is named for a displacing chute. All
  four are read back and compared with each other and with the orders, on generated trips.
- The rest of reading the file, adding up the expected shares, and that the setup code changes with
  the setup. Two setups have the same code by chance about once in 17 million.
- A failing disk, a crash or a second run never leaves sheets of two setups in one mix's folder.
- Just the right folders are warned about, so none whose sheets this run changed.
