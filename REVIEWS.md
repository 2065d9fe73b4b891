# Reviews

## 2027-01-09, of ec7d054
Two bugs, both in how Import tells apart parts with one name. Both were seen on the built page, in Chromium.

**What I tried,** and found right apart from what's below:
- Totals and both balance points of 40 random gears, against a model of my own. Rivals, readings inside readings, mirroring, dragging, and adopting under a reading.
- Own allowances of 0, 2, 30 and 100, with new rates, issues and an adoption. Numbers typed with commas and exponents, in English and German, and odd dates.
- Some 20 odd sheets: stray quotes, short rows, missing and repeated columns, tabs, semicolons, formulas, the largest numbers, and one sheet twice.
- Saved files that were cut short or empty, damaged storage, replacing a project and getting it back, a double click on Issue, forms left open while another tab edits, and the print view.
- 4,000 runs of 40 edits through the rules, mixing moves, adoptions, rates and updates from CAD. None panicked, every line had words, and every project opened again.
- Gears of 800 and 2,000 parts. The slowest step was a review of 2,000 lines under one reading, at 9 s.

### Bugs
Each starts from **Start a new gear**, and every sheet has this header:

    Level,Kind,Name,Part number,Quantity,Mass kg,Basis,X mm,Y mm,Z mm,Swings,Mirrored

**1. With blank cells, an import writes a row over the wrong namesake.** Import this, which makes 27.5 kg:

    1,Part,Pin,P-1,10,0.5,Estimated,1000,0,0,Yes,No
    1,Part,Pin,,1,20,Estimated,2000,0,0,Yes,No

Then import the same two pins, in the same order, with the optional cells blank:

    1,Part,Pin,,,0.5,Estimated,1000,0,0,,
    1,Part,Pin,,,20,Estimated,2000,0,0,,

- *Right:* nothing changes. README.md says that a blank cell leaves a value as it is, and that namesakes are told apart by being unchanged, then by number, and then by order. Each row is unchanged, and they're in order too.
- *Seen:* the pins swap masses and positions, so P-1 is 10 × 20 kg and **the gear is 220.6 kg.** The page reports success: "Imported, with 0 new parts. The predicted mass moved by +193.05 kg."
- The same happens if neither pin has a number, and the second sheet's rows are the other way round. With its cells filled, that sheet changes nothing, and Update from CAD finds no differences in it even with the blanks.
- After the first sheet, the one row `1,Part,Pin,,,0.6,Estimated,1000,0,0,,` could be either pin, so README.md says that it's refused. It replaces the 20 kg pin, and the gear is 6.2 kg.

**2. Of two parts that a sheet shows alike, an import revises the wrong one.** Import a sheet that has this row twice, and give the first harness an own allowance of 30:

    1,Part,Harness,,1,10,Estimated,1000,0,0,Yes,No

Then change the first row's mass to 20, and import the sheet again.

- *Right:* the first harness is 20 kg at 30%, and the gear is 37.0 kg. The second row fits both parts equally, which leaves only the order. Update from CAD gives 37.0 kg for this sheet.
- *Seen:* the second harness gets the 20 kg, at 10%, and **the gear is 35.0 kg,** with no warning.

### For the owner to decide
These follow README.md's rules, but could hurt a user. Each starts from the sample, at 2,300.6 kg, unless it says otherwise. The first three use an exported sheet in Update from CAD, with the ticks left as they start.

1. **Renaming a weighed assembly in CAD can count its reading twice.** Give Damper a reading of 46 kg. In the sheet, call it "Damper assy" and leave out the Metering pin. The old Damper stays, with the 3.9 kg pin carrying the whole reading, and the gear goes from 2,295.9 to 2,388.4 kg.
2. **Or it can lose the reading.** Give Damper a reading of 60 kg. In the sheet, rename it and blank its mass and basis. The reading gives way to the parts' estimates, and the gear goes from 2,324.1 to 2,300.6 kg. The lines say "moving out from under a reading", but none is under Less certain, or says that the reading goes.
3. **Renaming a top-level assembly in CAD adds it again.** Call Shock strut "Shock strut assy". Its 14 parts are Added, though their numbers are listed, and none is Dropped. The gear is 3,390.9 kg, and nothing points to the whole-gear switch.
4. **Import can list a part twice, where Update from CAD wouldn't.** An exported sheet with "MAIN FITTING" in capitals adds a second one, for +490.88 kg. A row for "Upper torque link, titanium" is added beside the ticked change's own, and both count.
5. **Two edits can turn a reading for both sides into one for each.** In a new gear, weigh an assembly of one mirrored part at 200 kg. Mirroring the assembly is refused. Unmirror the part first, and it's accepted, and the gear goes from 201.0 to 402.0 kg.
6. **A statement can print "weighed whole" beside a figure that isn't the reading.** Give Shock strut a reading of 500 kg a side. Its row says "weighed whole" and 984.74 kg, and not 1,000, since a ticked change's estimates are in it.
7. **An own allowance below the Calculated rate isn't used as typed.** Give the Retraction actuator 2, and it counts at 4%, for 3.12 kg in place of 1.56. The ticket sets no such limit. README.md already asks about this.
8. **A sheet's mass is rounded to the gram before it's multiplied.** 400 washers of 0.0014 kg are imported as 0.40 kg and not 0.56, with no notice.
