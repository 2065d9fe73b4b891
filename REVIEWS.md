# Reviews
The five bugs below have since been fixed, and so have the first review's three cases of a renamed assembly. README.md gives the other cases for the owner as its rules and limits.

## 2027-01-09, of ec7d054
Two bugs, both in how Import tells apart parts with one name. Both were seen on the built page, in Chromium.

**What I tried,** and found right apart from what's below:
- Totals and both balance points of 40 random gears, against a model of my own. Rivals, readings inside readings, mirroring, dragging, and adopting under a reading.
- Own allowances of 0, 2, 30 and 100, with new rates, issues and an adoption. Numbers typed with commas and exponents, in English and German, and odd dates.
- Some 20 odd sheets: stray quotes, short rows, missing and repeated columns, tabs, semicolons, formulas, the largest numbers, and one sheet twice.
- Saved files that were cut short or empty, damaged storage, replacing a project and getting it back, a double click on Issue, forms left open while another tab edits, and the print view.
- 4,000 runs of 40 edits through the rules, mixing moves, adoptions, rates and updates from CAD. None panicked, every line had words, and every project opened again.
- Gears of 800 and 2,000 parts. The slowest step was a review of 2,000 lines under one reading, at 9 s.

### Bugs
Each starts from **Start a new gear**, and every sheet has this header:

    Level,Kind,Name,Part number,Quantity,Mass kg,Basis,X mm,Y mm,Z mm,Swings,Mirrored

**1. With blank cells, an import writes a row over the wrong namesake.** Import this, which makes 27.5 kg:

    1,Part,Pin,P-1,10,0.5,Estimated,1000,0,0,Yes,No
    1,Part,Pin,,1,20,Estimated,2000,0,0,Yes,No

Then import the same two pins, in the same order, with the optional cells blank:

    1,Part,Pin,,,0.5,Estimated,1000,0,0,,
    1,Part,Pin,,,20,Estimated,2000,0,0,,

- *Right:* nothing changes. README.md says that a blank cell leaves a value as it is, and that namesakes are told apart by being unchanged, then by number, and then by order. Each row is unchanged, and they're in order too.
- *Seen:* the pins swap masses and positions, so P-1 is 10 × 20 kg and **the gear is 220.6 kg.** The page reports success: "Imported, with 0 new parts. The predicted mass moved by +193.05 kg."
- The same happens if neither pin has a number, and the second sheet's rows are the other way round. With its cells filled, that sheet changes nothing, and Update from CAD finds no differences in it even with the blanks.
- After the first sheet, the one row `1,Part,Pin,,,0.6,Estimated,1000,0,0,,` could be either pin, so README.md says that it's refused. It replaces the 20 kg pin, and the gear is 6.2 kg.

**2. Of two parts that a sheet shows alike, an import revises the wrong one.** Import a sheet that has this row twice, and give the first harness an own allowance of 30:

    1,Part,Harness,,1,10,Estimated,1000,0,0,Yes,No

Then change the first row's mass to 20, and import the sheet again.

- *Right:* the first harness is 20 kg at 30%, and the gear is 37.0 kg. The second row fits both parts equally, which leaves only the order. Update from CAD gives 37.0 kg for this sheet.
- *Seen:* the second harness gets the 20 kg, at 10%, and **the gear is 35.0 kg,** with no warning.

### For the owner to decide
These follow README.md's rules, but could hurt a user. Each starts from the sample, at 2,300.6 kg, unless it says otherwise. The first three use an exported sheet in Update from CAD, with the ticks left as they start.

1. **Renaming a weighed assembly in CAD can count its reading twice.** Give Damper a reading of 46 kg. In the sheet, call it "Damper assy" and leave out the Metering pin. The old Damper stays, with the 3.9 kg pin carrying the whole reading, and the gear goes from 2,295.9 to 2,388.4 kg.
2. **Or it can lose the reading.** Give Damper a reading of 60 kg. In the sheet, rename it and blank its mass and basis. The reading gives way to the parts' estimates, and the gear goes from 2,324.1 to 2,300.6 kg. The lines say "moving out from under a reading", but none is under Less certain, or says that the reading goes.
3. **Renaming a top-level assembly in CAD adds it again.** Call Shock strut "Shock strut assy". Its 14 parts are Added, though their numbers are listed, and none is Dropped. The gear is 3,390.9 kg, and nothing points to the whole-gear switch.
4. **Import can list a part twice, where Update from CAD wouldn't.** An exported sheet with "MAIN FITTING" in capitals adds a second one, for +490.88 kg. A row for "Upper torque link, titanium" is added beside the ticked change's own, and both count.
5. **Two edits can turn a reading for both sides into one for each.** In a new gear, weigh an assembly of one mirrored part at 200 kg. Mirroring the assembly is refused. Unmirror the part first, and it's accepted, and the gear goes from 201.0 to 402.0 kg.
6. **A statement can print "weighed whole" beside a figure that isn't the reading.** Give Shock strut a reading of 500 kg a side. Its row says "weighed whole" and 984.74 kg, and not 1,000, since a ticked change's estimates are in it.
7. **An own allowance below the Calculated rate isn't used as typed.** Give the Retraction actuator 2, and it counts at 4%, for 3.12 kg in place of 1.56. The ticket sets no such limit. README.md already asks about this.
8. **A sheet's mass is rounded to the gram before it's multiplied.** 400 washers of 0.0014 kg are imported as 0.40 kg and not 0.56, with no notice.

## 2027-01-09, a second review, of 0f13f34
Three more bugs, all seen on the built page, in Chromium. None makes a saved total wrong. The code hasn't changed since the review above, so its two bugs are still open.

**What I tried,** and found right apart from what's below:
- The statement's words and grams after some 20 runs that the random tests leave out: moving parts and assemblies into and out of readings, and moves, rates and a new hinge after an adoption.
- Printing to A4 PDFs, from light and dark mode, with every part and with long names.
- The forms by real keys and clicks: Ctrl+Z and Escape in an open form, double clicks, and adding and removing a change's parts. Sorting Parts.
- Masses typed in 12 locales, and the issues' dates in nine time zones.
- Some 40 odd names and numbers through a save, a reload, an export, an import and a review. A list ten levels deep. A project, UTF-16 and random bytes given as a sheet, and a sheet given as a project.
- Sheets that are older than an adoption or a reading, and a restart of the browser.
- 800 parts with one name and number, and 105 edits of a gear with 800 parts and 60 issues. No step that I timed took 2 s, and the heap stayed near 130 MB or below.

### Bugs
**1. A statement charges a reading with parts that it never covered.** On the sample, give Damper a reading of 46 kg, and issue the statement. Move Damper to Dressings, and the draft rightly says that nothing has moved. Then give Shock strut a reading of 480 kg.

- *Right:* one line, "Shock strut, Weighed whole, at 480 kg", with +5.38 basic and −26.82 predicted. README.md says that a reading's line is for the parts that it covers, or covered at the last issue, and Damper's are neither. The page gives just that line if Damper has no reading.
- *Seen:* Shock strut has −86.62 basic and **−119.28 predicted,** with "5 parts removed". Damper has **+92.46, "Moved out of a weighed assembly",** though it was never in one. The net is right, but the sheet that's signed has a gain and a saving of 92 kg that didn't happen.
- Weighing first and moving second gives the same two lines, and then their words are true. A cure has to word both orders.
- It goes the other way too. On the sample, issue the statement, clear the reading of "Inboard wheel and brake", and then move "Outboard wheel and brake" into it. The withdrawn reading's line goes from +17.96 to +409.11, and the outboard one has −391.15, "Moved into a weighed assembly".

**2. A long name with no spaces cuts figures off the printed statement.** On the sample, retitle "Electric retraction" as `ECR_2027_0142_ELECTRIC_RETRACTION_ACTUATOR_TRADE_STUDY`, and print the statement on A4.

- *Right:* every column is on the paper, since the printed statement is what people sign.
- *Seen:* "Design changes" runs off the page, so **no change has its Included or its Worth.** With `ECR_0142_ELECTRIC_RETRACTION_ACTUATOR`, half of each worth's last digit is cut off.
- A part's name does that to the movement table, though it has to be longer. Make Main fitting 250 kg, and call it `MLG_SHOCK_STRUT_MAIN_FITTING_MACHINED_FORGING_300M_LH_RH_REV_C02_RELEASED`. Much of "Balance folded" is cut off. A name of 49 characters fitted.

**3. Putting back one of two like parts takes away both replacements.** This one is small, since the form shows it. In a new gear, import these rows, under the header above:

    1,Part,Pin,P-1,1,10,Estimated,1000,0,0,Yes,No
    1,Part,Pin,P-2,1,10,Estimated,1000,0,0,Yes,No

Propose a change, and take out both pins, which offers two copies called "Pin, new". Then put one pin back, by its ×.

- *Right:* one copy stays, for the pin that's still taken out, and the change is worth 0.00 kg.
- *Seen:* both copies go, and the change is worth −11.00 kg.

### For the owner to decide
These follow README.md's rules, but could hurt a user. Each starts from the sample, at 2,300.6 kg, unless it says otherwise. In Update from CAD, the ticks are left as they start.

1. **A sheet that's older than an adoption brings back the replaced parts, beside the new ones.** Export a sheet, adopt "Titanium torque links", and update from the sheet. The steel links are Added, and the titanium ones are Dropped but unticked, so both count, for 2,356.2 kg. Before the adoption, that sheet had no such lines. Import gives 2,356.2 kg too.
2. **An older sheet writes over a newer reading.** Export a sheet, weigh "Inboard wheel and brake" again at 200 kg, and update from the sheet. "Reading 200 kg → 194.2 kg" starts ticked. A reading that an adoption cleared comes back in the same way.
3. **Import takes a subtotal for a weighing, if the assembly has a reading.** `1,Assembly,Inboard wheel and brake,,,210,,,,,,` adds 31.76 kg, and the statement says "Weighed again", though no cell said Weighed. Update from CAD ignores such a mass.
4. **A placeholder number pairs parts that have nothing to do with each other.** In a new gear, list a weighed Axle of 54 kg with the number "TBD". Update from a sheet that lacks it, but has an estimated Placard of 0.1 kg in another assembly, also "TBD". The axle is renamed and moved, and the placard is 54 kg, Weighed.
5. **A replaced part, which counts for nothing, can still move the total.** Move the replaced "Upper torque link" into "Inboard wheel and brake". It takes a share of that reading out with it, and the gear falls to 2,275.2 kg. The form only says that the reading is taken to include it.
6. **A reading from a sheet lacks the form's warning about a ticked change.** Import a reading of 28 kg for Torque links, as if the titanium links had been on the scale. Their saving is taken off again, so the assembly's basic mass is 50.89 kg and not 56, and the page reports success.
7. **A German, Spanish or Italian browser refuses 194,235 kg, and 194.235 too.** The field says that it could be two numbers, and asks for 194,2350. Yet the form itself shows masses with three decimals.
