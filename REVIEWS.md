# Reviews

## 2027-01-09, of bf67b5b

One bug, in saving through links. No wrong setting, label, share or plan was found.

### Tried
- The 23 given cases, and 4000 random trips against a separate model in exact fractions, with steps
  of 1 to 1000 g, yields down to 0.01%, ties and stages. The settings, cards, labels, ORDERS shares
  and plans all agreed. Of the 5377 setups, 5282 were small enough to search by brute force, and
  each was the best by aims 1 to 4.
- Odd step lines, units and numbers, invisible characters, other line endings, the largest chute
  count, and a file that's cut short, doubled, piped in or the program's own output.
- Saving through links, over the foreman's file, inside another output folder, and among files and
  folders with a sheet's name. Four runs at once, 100 times, and 103 killed runs never mixed two
  runs' sheets.

### Bug: a link makes one mix's or stage's sheets replace another's, with no warning
With this as trip.txt:

    chutes 2
    [species]
    Cod    | round | 100%
    Saithe | round | 100%
    [orders]
    A | Aveiro | Cod    | round | 1-2 kg | 1
    B | Klipp  | Saithe | round | 1-2 kg | 1
    [mix winter]
    Cod | 1-2 kg | 100%
    [mix summer]
    Saithe | 1-2 kg | 100%

run:

    mkdir -p sheets/winter
    ln -s winter sheets/summer
    chutes trip.txt --out sheets

- **Right:** sheets/winter has winter's sheets, setup E49E05, or else the run says that it couldn't
  save them and exits with 3, as README.md has it. NOTES.md allows a mix's folder to be a link.
- **Seen:** it exits with 0 and warns of nothing, and winter's sheets are nowhere.
  sheets/winter/settings.csv has summer's setup, 3DC6E6, which sends all cod to the leftovers. That
  file doesn't name its mix, and the cards and labels beside it have the same code.

Stages do the same. Save the three-stage plan in README.md (`chutes 3`, cod at 66,7% and saithe at
74%), replace sheets/winter/stage-2 with a link to stage-1, and save again. It exits with 0, and
plan.txt gives stage 1 as 077330, but stage-1 holds stage 2's sheets and no sheet has that code.

Both need a link that someone made by hand, so they should be rare.

### For the owner to decide
These follow README.md or NOTES.md, but could hurt. The likeliest come first.

1. **Should a line under [species] that looks like a step or a heading be a mistake?** Any line
   there with one column is a species, and the run exits with 0. The only sign is an odd row in the
   settings.
   - `step 50 g` just below `[species]` sets nothing, so limits such as 2999 g can't be keyed in.
   - `[mix winter] # January` straight after the species loses that mix, if the file has another.
     Its line `Cod | 1-2 kg | 100%` is read as a trim and its yield.
2. **Should a plan spend chutes on an order that can never pack?** Take `chutes 4`, yields of 100%,
   and 100 t that's 60% cod and 40% saithe, both of 1-4 kg. A wants cod of 1-4 kg with no quantity,
   and B, listed next, 10 t of cod of 2-3 kg, both at priority 1. C wants 10 t of saithe of 1-4 kg
   at priority 2. All three chutes go to cod, so that B has a Later share. But A is never filled, so
   B packs 0 kg without being listed as unserved, and C packs 0 kg, "displaced by B". One chute for
   cod and one for saithe would fill C, and cost A and B nothing.
3. **Should saving follow a stage folder that's a link?** With `stage-9` as a link to `keep`, in the
   same mix's folder, a save silently removes the four sheets that the foreman kept there.
4. **Should a chute be blamed for fish that the step withholds anyway?** With `step 50 g` and one
   chute for orders, B's 1010 to 1199 g is "displaced by A", who takes 500 to 1049 g. B could only
   be set from 1050 g, so the overlap costs it nothing. The next line has the real cause, the last
   free chute.
5. **Are large plans fast enough?** With 12 chutes, 100 overlapping orders for one species took 57 s
   in 100 stages. With 24 chutes, 300 orders over 10 species took 93 s in 91 stages. Nothing is
   printed meanwhile. 60 orders over 6 species took 0.2 s.
6. **Should a direction mark count as invisible?** NOTES.md says that invisible characters don't
   count, but an order with U+200E or U+202C in it, as pasted text can have, is refused: "the line
   has a control character". The line is named, but there's nothing to see on it.

## 2027-01-09, second review, of 0940c67

The code is the same as above, so that bug and those questions still stand. This review found one
more bug with links, which is smaller and rarer, and no wrong setting, label or plan.

### Tried
- What comes after aim 4, and the UNSERVED ORDERS text, on 4000 small random trips. In the 3987 that
  were searched by brute force, no tied setup gave the most urgent order that differs all its fish
  and more, or did the same with fewer chutes. Each "Displaced by" line was as README.md has it.
- 800 trips of 12 to 35 orders, changing one thing at a time. Rule 5 held, and neither one more chute
  nor a finer step did worse. Reordering the species or the catch lines, or sorting the orders by
  priority, scored the same by the aims. The release and `stet build` printed the same.
- 300 plans with 50 to 200 catch lines and catches of 7 kg to 100000 t, recounted in exact fractions.
  All 3708 stages agreed. Every fifth was also run alone with its open orders, and had the same setup.
- Time and memory, with a priority for each order, up to 200 chutes, and thousands of catch lines.
  The worst was 18 s and 516 MB, for 2000 orders over 200 species.
- Names with commas, quotes and wide letters, odd mix names, numbers that overflow, and Latin-1 and
  UTF-16 files. Saving among Latin-1 file names, from inside a stage folder, over hard links, with a
  failing write or a held lock, and with the foreman's file as both standard input and plan.txt.

### Bug: a run warns about the stages that it just wrote, if a mix links to the output folder
With this as trip.txt:

    chutes 2
    [species]
    Cod | round | 100%
    [orders]
    A | Aveiro | Cod | round | 1-2 kg | 1
    [mix winter]
    catch 10 t
    Cod | 1-2 kg | 100%

run:

    mkdir sheets
    ln -s . sheets/winter
    chutes trip.txt --out sheets

- **Right:** no warning, since this run wrote sheets/stage-1, or else a refusal with exit 3. README.md
  says that no folder is warned about whose sheets this run changed.
- **Seen:** it exits with 0 and prints `chutes: sheets/stage-1 has sheets that this run didn't write`.
  Change Aveiro to Humber and run it again, and it replaces those sheets and gives the same warning,
  against rule 8.

The sheets themselves are right, and the link has to be made by hand.

### For the owner to decide
These could hurt, but aren't counted as bugs. The likeliest come first.

1. **Should the one step between two grades win a whole chute?** It follows from the aims, but the
   step makes such slivers out of ordinary orders:

       chutes 4
       step 10 g
       [species]
       Cod    | H&G | 66,7%
       Saithe | H&G | 74%
       [orders]
       A | Aveiro | Cod    | H&G | 1-2,5 kg | 1 | 20 t
       B | Aveiro | Cod    | H&G | 2,5+ kg  | 1 | 20 t
       C | Humber | Cod    | H&G | 1+ kg    | 2 | 20 t
       D | Klipp  | Saithe | H&G | 1+ kg    | 3 | 20 t
       [mix winter]
       catch 100 t
       Cod    | 1-6 kg | 60%
       Saithe | 1-5 kg | 40%

   Chute 2 takes just 3740 to 3749 g, so C packs 80 kg and D nothing. Without the step line, D is
   filled, and the leftovers are 19 t instead of 46 t.
2. **Should an order be blamed for the last chute if that chute wouldn't help?** Take `chutes 3`,
   yields of 100%, and cod and saithe of 1-4 kg. A wants cod of 1-4 kg at priority 1, B cod of 2-3 kg
   at priority 2, and C saithe at priority 9. B is displaced by A, and also "by C (priority 9), which
   got the last free chute". A foreman who drops C for B's sake gets an unused chute, and B is still
   unserved, since it needs two more.
3. **Should the step be named when it withholds all of an order's expected fish?** With `chutes 2`,
   `step 50 g` and a catch with cod of 1-3 kg, a priority 1 order for whole cod of 2960+ g can only
   be set from 3000 g. It's shown as missing 1.2% and as displaced only by a priority 9 order for
   saithe. Nothing says that no chute could get it any of that fish.
4. **Should what only looks like a comment be refused?** An order that's struck out with a full-width
   `＃`, or with `# ` after a blank Braille cell (U+2800), is live and gets a chute and labels. Rule 7
   holds for the character # and Unicode's own spaces and invisibles. Both should be very rare.
