# Landing Gear Weight Statement

A parts list that totals a landing gear's mass and balance point, extended and folded, with growth allowances that shrink as estimates become measurements. It runs in the browser with no server, and keeps its project there. It's written in Stet, whose pages are experimental, and it has only been tried in Chromium.

    stet run --watch    # serves it at http://127.0.0.1:8080, and needs Node 22.15 or later
    stet prove          # proves the claims
    stet test           # runs the tests, which need Chromium, and with --scripts Python 3 too
    stet release        # writes the site to site/dist

## Using it
It opens on an invented sample, which is 20.6 kg over its target.

- **Assemblies** is the parts list. Select a part to edit it or give it [its own allowance](#a-parts-own-allowance), or an assembly to enter its scale reading. Drag a row to move it.
- **Parts** searches, filters and sorts them, and starts with the largest allowances.
- **Changes** has the proposals to tick in or out. *Adopt* makes a ticked one part of the list.
- **Statement** explains the movement since the last issue, cause by cause. Issue it to fix its design, and print it.
- **Gear up** folds the drawing. **Settings** has the target, the allowances and the hinge. **File** saves or opens a project, starts a new one, and exports or imports the list as CSV. An exported sheet lacks the parts' own allowances.
- **Update from CAD,** in the File menu, lists how a sheet differs from the gear, and applies the lines that you tick.

Masses are in kg, to the gram. Positions are in mm with the gear extended: X aft, Y right of the centerline, and Z up. Enter one side, and mark the part or its assembly as mirrored. The *basic* mass is what's entered, and the *predicted* mass adds the allowances. The target and the balance point go by the predicted mass.

## Limits
These follow from the rules, and the owner has let them stand. [REVIEWS.md](REVIEWS.md) has an example of each.

- **The page can't tell a sheet's age.** One that's older than an adoption brings back the replaced parts beside the new ones, so both count. An older one also writes over a newer reading, and brings back one that an adoption cleared. In Update from CAD, those lines start ticked.
- **An assembly that's moved in CAD, or renamed without most of its part numbers, [is a new one](#updating-from-cad).** Its parts can then count twice, and its reading can be lost or counted twice.
- **A placeholder number, such as "TBD", pairs unrelated parts** in Update from CAD. It counts toward matching a renamed assembly too.
- **Import can list a part twice,** if its name differs in case, or a ticked change already puts it in.
- **A sheet in another order can swap changed namesakes.** If nothing else tells them apart, Import goes by their order.
- **Import takes a subtotal for a weighing,** if the assembly already has a reading.
- **A reading from a sheet comes without the form's warning about a ticked change.** If the change's parts were on the scale, its saving is taken twice.
- **A sheet's mass is rounded to the gram before it's multiplied,** so 400 washers of 1.4 g come to 0.40 kg.
- **Two edits can turn a reading for both sides into one for each,** which doubles it: unmirroring its parts, and then mirroring the assembly.
- **A replaced part can still move the total.** Moved into a weighed assembly, it takes a share of the reading out with it.
- **"Weighed whole" can stand beside a figure that isn't the reading,** if a ticked change swaps parts in that assembly.
- **A German, Spanish or Italian browser refuses a mass such as 194,235 or 194.235,** which could be two numbers. Type 194,2350.

## Its rules
The rules are in site/src/rules, the state is in site/src, and the views are in site/src/views. The longer proofs are in site/src/rules/proofs.

**Proved.** These rules are proved of the calculations behind the page, barring a sum that overflows. That the forms call them with what was entered, and that the page shows their answers, is only tested. A *reading* is what the scale showed for a whole assembly.

*Masses*
- **A weighed assembly replaces the sum of its parts.** Leaving ticked changes aside, it counts for exactly its reading, as long as it has a part. That's doubled if it or an assembly around it is mirrored. An outer reading replaces those inside it. (counting.stet)
- **A reading is shared among its parts in proportion to their masses,** to within a gram a side. With one reading inside another, the proportions are those of the rounded inner shares. (counting.stet)
- **Mirrored parts count once per side,** however many mirror marks are around them. That goes for a change's new parts too. Under a reading they count for their share of it, and keeping track of whether that reading is for one side or both is only tested. (counting.stet, design.stet)
- **Folding never changes the mass,** at any point in the gear's travel. Each side has exactly half of all that's mirrored. (balance.stet)
- **An allowance is the part's rate times its mass,** to the nearest gram. An estimate with an own allowance uses that, or the Calculated rate if that's higher. Any other part uses the rate for its basis, and one under a reading uses the Weighed rate. Knowing the same mass better never raises its allowance. (growth.stet)
- **A listed part's own allowance changes no listed part's basic mass, and no other listed part's allowance.** A change's new part keeps its basic mass too, whatever its own allowance. (own_allowances.stet)
- **An assembly's subtotal is the sum of what counts inside it,** and each part that counts has its own figures in its row. That every item has a row, in the right place, is only tested. (listing.stet)

*Changes*
- **What counts is the list with the ticked changes made.** A change takes out the parts that it names, each with its share of any reading, and puts in its own. No entry counts twice, and the total is the list's plus what each ticked change is worth. (design.stet)
- **Two changes that replace the same part are never both included.** Such changes are *rivals*. A change with no ticked rival can always be ticked, and any change can be unticked. *Use this instead* always ticks its change, and unticks just its rivals. (changes.stet)
- **Adopting a change swaps its parts into the list.** It deletes its rivals and no other change, and clears just the readings around those parts. If it's ticked and clears no reading, the basic and predicted totals stay the same to the gram. It's only ever refused for making the list too deep, and measuring that depth is only tested. (proposing.stet)

*Statements*
- **A statement's causes add up to its movement in predicted mass,** to the gram, and so do its headings. (movement.stet, story.stet, waterfall.stet)
- **Each cause gets its own grams,** basic and predicted, *if nothing was adopted since the last issue.* New rates are charged on the earlier parts, and the rest goes by the new rates. A newly ticked change gets what it's worth, and a reading gets its parts' difference. A part that's listed in both statements, under no reading, gets its own difference, unless one change replaces it in both. This supposes that no new part has passed from one change to another, which the page has no way to do. (dues.stet has the whole rule)
- **A reading's line has no grams of a part that counts under it in neither statement,** on the same conditions. (dues.stet)

*Sheets*

Reading a sheet's cells, and choosing which listed item a row is about, are only tested. So these rules don't stop a row from revising the wrong part, or from adding a second entry for a listed one. The rules would also allow an import or an update that did nothing.
- **An import changes a listed item only by the filled cells of one row with its name.** The rest stays as it was, including any own allowance. (merging.stet)
- **In an update from CAD, no row matches two parts and no part two rows.** (pairing.stet)
- **An update changes or moves a listed part only if a line about it is ticked and isn't held.** This is about the part's own values. What it counts for can still change, with a reading or a mirror mark around it. (review.stet, updating.stet)
- **An update only has lines for the listed parts that the sheet covers.** Unless the sheet is the whole gear, that leaves out a top-level assembly that shares neither its name nor most of its part numbers with one of the sheet's, and the top-level parts if it has none. Counting the shared numbers is only tested. (review.stet)
- **A refused update changes nothing,** and no update touches the changes, the settings or the issues. (updating.stet)
- **A Revised line never gives a part a less certain mass, or another own allowance.** This doesn't protect an assembly's reading, which is lost if the sheet makes a new assembly of it and gives none. That Less certain lines start unticked on the page is only tested. (differences.stet)

*The project*
- **A tab only saves if it found nothing in the browser that it hasn't marked as seen,** and no other code of the page stores anything. That it looks just before it saves, and only marks what it has shown or been told to replace, are only tested. (keeping.stet, app.stet)
- **No two things share an id, and all that a change refers to is on the list.** That's true of a new project and of any that's opened. Saving, moving, deleting, importing, updating from CAD, ticking and adopting each keep it true. The rules on changes, subtotals and causes rely on it, so a new kind of edit needs the same claim. (project.stet, proposing.stet)

**Checked as it runs:** text that's opened is refused if it has two rivals ticked, muddled ids, a change that refers to nothing, or a muddled record of an adoption. The limit of ten levels is checked on opening, and as an edit or a sheet would pass it.

**Only tested:**
- The balance point and the fold's geometry, which use floating point. They're compared with a plain model (plain.tests) on random gears and hinges.
- Which cause gets which gram once a change has been adopted, and each cause's share of the balance point's movement. Every line is compared with books that are kept edit by edit (books.tests). Those runs don't move an item between assemblies, or change the rates or the hinge after an adoption, so such cases have only examples and the next two tests.
- That an adopted change keeps its line whatever follows, and that its parts are then told like any others. Both are tried on random runs of edits.
- That an own allowance comes through the forms, a move, a save and Apply, that a sheet's new parts reach the list with none, and how many parts a statement says use their own. The random gears in these tests have own allowances too.
- The statement's wording, and which heading a line goes under. Random edits and moves after a reading have to show in the words, apart from moving a replaced part that it covers in neither statement. On random runs of readings and moves, a part that it covers in neither may not show in its words or its balance figures.
- That a valid edit to the list is accepted and saves what was entered, that an import updates the right items, that the sheet just exported changes nothing, and that a project opens again after any edits. Their claims would allow an edit that did nothing.
- Telling namesakes apart in an import. Random sheets, with any blanks and in any order, have to change nothing if their rows are unchanged, and a changed row is checked against every part that it could have come from.
- That a review has the right lines and worths, that Apply makes each ticked one and leaves the figures that were shown, and which assemblies it makes and deletes. All are compared with a plain model (by_hand.tests) on random gears, sheets and ticks. That the sheet just exported shows no differences is tried after random edits, and with odd names. So is that renaming any of its assemblies changes only their names.
- Reading and rounding a sheet's numbers.
- The warning about an issue's date, and which copies a change's form keeps.
- Undo, saving in the browser, several tabs at once, the files, and how an older project's adoptions are filled in. Three tabs are compared with a plain model through random edits, refusals and reloads, and test/simultaneous_saves.py has two tabs save at the same instant.
- All that the page draws and prints, and that its controls call the rules above. Page tests read back the figures of a small gear that was worked out by hand, and some try a gear of 800 parts with 60 issues, or a review of 800 lines. The print is laid out at the width of A4, with long text in every place that can be typed.

## A part's own allowance
- **An estimated part uses its own allowance in place of the Estimated rate,** on the list or in a change. Blank means that it goes by Settings, as all parts in older projects do.
- **An own allowance below the Calculated rate counts as that rate,** or calculating the part would raise its allowance. The form and the statement say so. What was typed is kept, and applies if the Calculated rate comes down.
- **It's an allowance for the estimate.** With another basis, or under a reading, the part keeps it without using it.
- **It stays with a part that's moved or adopted.** The copy that a change's form offers as a part's replacement is a new estimate, and starts with none.
- **An exported sheet lacks it,** so only a saved project has it. Import and Update from CAD leave a listed part's alone, and give a new part none.
- **Assemblies and Parts show the rate** beside the basis of a part that's using its own, and "Mass by basis" counts those parts. A part is one row of the list, whatever its quantity.
- **A statement gives the old and new rates** when a part starts, stops or changes using its own, and for a ticked change's new parts too. If Settings changed as well, that's charged first, so the part's line goes by the new Settings. As with any figure, there's no line if nothing moved, a reading's line only counts the part as revised, and an adopted change's line only says Adopted.

## Keeping the project
- **Every edit is saved in the browser's database,** as one file with the whole project, so only the device limits its size. That takes a moment, and until it's done the browser asks before the tab is left. If the browser refuses, the page warns, and tries again at the next edit. A notice about unsaved work stays in view as the page scrolls.
- **A tab follows what other tabs save, unless it has work that isn't saved.** Then it keeps that work on the screen, and stores nothing until its user keeps this tab's project or takes the other's. Following or taking another tab's project clears Undo.
- **Tabs take turns to save,** by a lock that browsers only offer over HTTPS or on localhost. Over plain HTTP, two saves at the same instant can lose one.
- **A project that an earlier version of the page kept** in local storage opens as it is, and moves to the database at its first edit. A tab that still has the earlier page then shows the sample until it's reloaded. If it saves, the other tabs offer the same choice.
- **If what's kept can't be read,** the page says so and shows the sample. The first save sets the damaged text aside, as "unread-project" in the database.

## Updating from CAD
- **It reads an import's sheets,** with the same blanks and bad rows. But an assembly's mass without the basis Weighed is a subtotal, and is ignored.
- **Case, outer spaces and the order of rows aren't differences.** So a name or a number that differs only in those stays as it's listed.
- **An assembly matches by name within its parent,** with namesakes in order.
- **A renamed assembly is known by its part numbers.** A row that's left over matches an assembly that's left over in the same parent, if more than half of each one's numbers are also the other's. Each number counts once, at any depth, and blanks and a change's new parts don't count. Given a choice, the earliest row takes the earliest assembly. Names go first, so if the first of two namesakes is renamed, the other's row takes it. It's then the same assembly in every way, and its Revised line gives both names.
- **Any other renamed or moved assembly is a new one, which can put the total wrong.** It has only the reading and mirroring that its row gives, and a change that adds to the old one still does. Covered parts move to it if their numbers match. The rest are Added while the old ones stay, so they count twice, and unless the sheet is the whole gear that goes for all of a top-level assembly. The old reading is lost if all of its parts leave, and still counts in full if one stays.
- **The sheet covers** all that's in the top-level assemblies that its rows match, and the top-level parts if it has any. So one row covers only the first of two namesakes. *This sheet is the whole gear* covers everything.
- **Rows pair off with covered parts** by number in the same assembly, then by number anywhere, and then by name in the same assembly. A blank number matches nothing. Given a choice, namesakes pair first, then the nearest, and then the earliest row and part. So the rows' order does count among namesake assemblies, and among parts that only their other values tell apart. A matched part is still the same part to changes and statements.
- **Added** and **Revised** lines start ticked. **Dropped** parts don't, and nor do a **Less certain** mass and basis, which go by the part's own basis even under a reading.
- **Held** lines can't be ticked. They're dropped parts that a change replaces, and added rows named like a part that a change puts in that assembly, whether or not that change is ticked.
- **A line's worth** is how far it alone would move the predicted mass, so the worths needn't add up to the total.
- **Apply** is one step for Undo, and is refused if it would turn a reading for both sides into one for each side, or back. Added and moved parts go last in their assembly, in the sheet's order, and a new assembly is made when a part goes into it.
- **An assembly that the sheet lacks is deleted with its last part,** along with any empty ones inside it, unless a change adds to one of them. One that was already empty stays.
- **The review starts afresh,** and says so, if the switch is turned or the project changes.

## How a statement tells an adoption
- **An adopted change's line** has only what the change moved between the last issue and its adoption, and there's no line if that's nothing. A later change of rates or hinge goes under its own heading.
- **Its new parts** are then told like any listed part, starting from their figures at adoption. The parts that it replaced are told in the same way, up to that moment.
- **A reading that's taken after the last issue and cleared by an adoption** keeps a line, for what it did to the replaced parts.
- **In an older project, which has no record of that moment,** a change is taken to have been adopted straight after the issue before it. So it goes by that issue's parts, mirroring, rates and hinge, with its new parts as the change gave them. An assembly that's newer than that issue is mirrored as it is in the next one, or else in the draft.

## Its other rules
- **A reading is shared among the assembly's parts** in proportion to their listed masses, so they still say where the mass lies and how much of it swings. Adding, editing or deleting one of them doesn't change the reading. An assembly with no parts counts for nothing.
- **A reading is for one side if its assembly is mirrored,** and for both if only parts inside it are. An edit that would turn one kind into the other is refused until the reading is cleared or changed.
- **A reading's line in a statement** is only for the parts that count under it now, or did at the last issue, whatever order the edits came in. It says in words how many were added, removed or revised, and doesn't split the grams among them. So a part that's deleted from a newly weighed assembly, or added to one whose reading is withdrawn, is told apart from that reading.
- **A reading is of the list without its changes.** A ticked change takes out the replaced part's share, and puts in its new parts with their own allowances. Adopting the change clears the reading, since the assembly is no longer what was weighed.
- **Each leg turns rigidly about one hinge,** sideways or fore and aft. A part either swings with it or stays put, so a skewed hinge or a folding stay is an approximation. A single leg is on the centerline, and carries both of a mirrored pair. A hinge anywhere else means two legs.
- **The side view's labels** go to the nearest place that covers the fewest circles, with the gear extended or folded. A line joins one to its mark if it has had to move.
- **The allowances** start at 10% for estimated, 4% for calculated and 0.5% for weighed. These aren't from any standard.
- **A change's form offers a copy of each part that's taken out.** Putting a part back takes away one untouched copy at most.
- **What a change refers to can't be deleted** until that change is edited or deleted.
- **If another tab changes what a form is editing,** the form warns once before it saves or deletes. An adoption that's waiting for its answer is called off.
- **An issue keeps its design, and is worked out afresh,** so a correction to the page reaches old statements too. Undo can take it back.
- **A printed statement fits A4,** since any text that's typed wraps, in the middle of a word if it has to. A figure is never split.
- **A date before the last issue's** is warned of once, and pressing Issue again with that date goes ahead. The same day needs no warning.
- **Only parts have quantities,** and the list goes ten levels deep.
- **An import** updates the item of the same name in the same assembly, adds the rest and deletes nothing. It goes by names alone, so it adds a renamed assembly again. A row with a known name and a new part number renumbers the listed part. Export a sheet to see the columns. One bad row stops it all.
- **An import tells namesakes apart** by being unchanged, then by part number, and then by their order. A row is unchanged for any item that agrees with all of its filled cells, and an assembly's goes by the rows inside it too. A blank number tells nothing apart. An unchanged row that fits several takes the one in its own place among its namesakes, unless another row needs that one to be unchanged or to match its number.
- **A changed row that could be either of two items is refused,** with its sheet. Changed rows only go by their order if there's one for each item that they could be, and not if the sheet has every namesake and their places in it say otherwise.
- **A sheet's numbers** may have an exponent, as in 1.7E+04, and any number of decimals. They're rounded to the gram or the millimeter, and an exact half goes to the even one.
- **A blank cell leaves a listed item's value as it is,** so a sheet can enter or change a reading, but only the assembly's form clears one. A part's row still needs its mass, basis and position. For a new item, blanks mean one piece with no number or reading, which doesn't swing and isn't mirrored.
- **An assembly's first reading needs both its mass and the basis Weighed,** since a mass alone may be a subtotal. Once it has a reading, either cell may be blank.

## Stet's parts
It uses the starter's look, tree_view, data_table, undo, uploads, icons, and the widgets for dialogs, tabs, menus, toasts, tooltips, shortcuts and MultiSelect. It leaves these:
- data_table, for the statement's tables and the few rows of balance figures. They're a fixed document with running totals, which sorting, paging or turning into cards would spoil.
- data_table, for the review's lines too. They're a checklist whose ticks start by heading, some of which can't be ticked, and a table's selection has neither. Paging or filtering would also hide lines that Apply is about to make.
- diff_view, since it compares text, and a review compares matched parts value by value.
- sortable, since tree_view moves its own rows.
- zoomable, since a drawing always fits the whole gear, and its circles would grow with the zoom and overlap just as much.
- panes, since the page scrolls as a whole and the drawings have a fixed shape.
