# Landing Gear Weight Statement

This page helps the designers of an airliner's landing gear keep to a weight target. They list the parts, and the page totals the gear's mass and finds its balance point, both extended and folded. It adds a growth allowance to each mass, which shrinks as an estimate becomes a measurement. Its printed statement explains how the mass has moved since the last one.

The page runs in the browser with no server, and keeps its project there. It's written in Stet, whose pages are experimental, and it has only been tried in Chromium.

    stet run --watch    # serves it at http://127.0.0.1:8080, and needs Node 22.15 or later
    stet prove          # proves the claims
    stet test           # runs the tests, which need Chromium, and with --scripts Python 3 too
    stet release        # writes the site to site/dist

## From parts to a printed statement
Masses are in kg, to the gram. The *basic* mass is what you enter, and the *predicted* mass adds the allowances. The target and the balance point go by the predicted mass. Positions are in mm with the gear extended, where X runs aft, Y runs right of the centerline, and Z runs up.

The page opens on an invented sample. This example starts afresh, and site/src/readme.tests plays it.

1. Choose **File**, **Start a new gear** and **Switch**.
2. Press **Add assembly**, call it Leg, tick **Mirrored: one on each side**, and save it. You only enter one side of what's mirrored.
3. Use **Add part** to put these two parts in Leg.

   | Name | Mass of one | Quantity per side | Basis | X | Y | Z |
   |-|-|-|-|-|-|-|
   | Strut | 100 | 1 | Estimated | 0 | 3000 | 2000 |
   | Wheel | 25 | 2 | Calculated | 0 | 3000 | 1000 |

   The predicted mass is 324.0 kg, of which 24 kg is allowance. The balance point's Z is 1,679.0 mm extended, and 3,000.0 mm folded.
4. Under **Statement**, press **Issue this statement** and then **Issue**. That fixes the design as issue 1.
5. Under **Changes**, press **Propose a change** and call it Titanium strut. Choose Strut under **Parts taken out**, and give the copy that appears a mass of 80. Save the change and tick it, and the gear is 280.0 kg.
6. Under **Assemblies**, select Wheel, and save it with a mass of 26 and the basis Weighed. The gear is 280.5 kg.
7. Issue another statement, and press **Print**. It says that the predicted mass has fallen by 43.48 kg since issue 1, and gives the causes.

   | Cause | Basic | Allowance | Predicted |
   |-|-|-|-|
   | Issue 1 | 300.00 | 24.00 | 324.00 |
   | Titanium strut: Ticked in | −40.00 | −4.00 | −44.00 |
   | Wheel: Calculated → Weighed; 25 → 26 kg | +4.00 | −3.48 | +0.52 |
   | This statement | 264.00 | 16.52 | 280.52 |

You can also drag a row to move it, or select an assembly to enter its *reading*, which is what the scale showed for all of it. **Adopt** makes a ticked change part of the list. **Parts** searches and sorts the list, starting with the largest allowances, and **Gear up** folds the drawing. **Settings** has the target, the allowance rates and the hinge. **File** saves and opens projects, and exports the list as a CSV *sheet*. A sheet comes back in by **Import**, or by **Update from CAD**, which lists its differences for you to tick.

## What is proved, and what is only tested
The [rules that must always hold](#rules-that-must-always-hold) are proved of the calculations behind the page, barring a sum that overflows. They cover how masses are counted, what a change does to the total, how a statement's grams are divided, what a sheet may touch, and when a tab may save. Where a rule depends on something that's only tested, it says so.

Some things are checked each time that the page runs. It won't open a project that has two rivals ticked, muddled ids, a change that refers to nothing or a muddled record of an adoption. It checks the depth of the list on opening, and before an edit or a sheet goes in.

Everything else is only tested, including these things.
- **The page itself is only tested.** That goes for what it draws and prints, whether its forms pass on what was entered, Undo, the files, and saving from several tabs. Its tests read back a gear that was worked out by hand, and some use 800 parts and 60 issues.
- **The balance point and the fold are only tested,** since they use floating point. They're compared with a plain model (plain.tests).
- **A statement's words and balance figures are only tested,** and so is which cause gets which gram after an adoption. Its figures are compared with books that are kept edit by edit (books.tests). The books can't follow a move between assemblies, or new settings after an adoption, so those have examples and narrower random tests.
- **Reading a sheet, and choosing the item that a row is about, are only tested.** So no proof stops a row from revising the wrong part, or from listing a part twice. A review's lines, their worths and their result are compared with a plain model (by_hand.tests).
- **That a valid edit, import or update takes effect is only tested,** since the claims would allow one that did nothing. So is that the sheet just exported changes nothing, and that a project opens again after any edits.

## Rules that must always hold
Each of these names the files in site/src/rules that have its claims.

### Masses
- **A weighed assembly replaces the sum of its parts.** Leaving ticked changes aside, it counts for exactly its reading, whatever its parts are, or for nothing if it has none. That's doubled if it or an assembly around it is mirrored. An outer reading replaces those inside it. (counting.stet)
- **A reading is shared among its parts in proportion to their masses,** to within a gram a side, so they still say where the mass lies. With one reading inside another, the proportions are those of the rounded inner shares. (counting.stet)
- **Mirrored parts count once per side,** however many mirror marks are around them. That goes for a change's new parts too. Under a reading they count for their share of it, and keeping track of which sides that reading is for is only tested. (counting.stet, design.stet)
- **Folding never changes the mass,** at any point in the gear's travel. Each side has exactly half of all that's mirrored. (balance.stet)
- **An allowance is a part's rate times its mass,** to the nearest gram. A part uses the rate for its basis, or the Weighed rate if it's under a reading. An estimate under no reading can have its *own allowance* instead, which counts as the Calculated rate for as long as it's below that. So knowing the same mass better never raises its allowance. (growth.stet)
- **A listed part's own allowance changes no listed part's basic mass, and no other listed part's allowance.** A change's new part keeps its basic mass too, whatever its own allowance. (own_allowances.stet)
- **An assembly's subtotal is the sum of what counts inside it,** and each part that counts has its own figures in its row. That every item has a row, in the right place, is only tested. (listing.stet)

### Changes
- **What counts is the list with the ticked changes made.** A reading is of the list without them. So a change takes out the parts that it names, each with its share of any reading, and puts in its own with their allowances. Nothing counts twice, and the total is the list's plus what each ticked change is worth. (design.stet)
- **Two changes that replace the same part are never both included.** Such changes are *rivals*. A change with no ticked rival can always be ticked, and any change can be unticked. **Use this instead** always ticks its change, and unticks just its rivals. (changes.stet)
- **Adopting a change swaps its parts into the list.** It deletes its rivals and no other change, and clears just the readings around those parts. If it's ticked and clears no reading, the basic and predicted totals stay the same to the gram. It's only ever refused for making the list too deep, and measuring that depth is only tested. (proposing.stet)

### Statements
- **A statement's causes add up to its movement in predicted mass,** to the gram, and so do its headings. (movement.stet, story.stet, waterfall.stet)
- **Each cause gets its own grams,** basic and predicted. New rates are charged first, on the earlier parts, and the rest goes by the new rates. A newly ticked change gets what it's worth. A part that's listed in both statements, under no reading, gets its own difference, unless one change replaces it in both. This rule and the next are proved if nothing was adopted since the last issue, and no new part has passed from one change to another, which the page has no way to do. (dues.stet)
- **A reading's line is only for the parts that count under it now, or did at the last issue,** whatever order the edits came in. It gets their difference as one figure. So a part that's deleted from a newly weighed assembly, or added to one whose reading is withdrawn, is told apart from that reading. The line's words count the parts that were added, removed or revised, and those words are only tested. (dues.stet)

### Sheets
- **An import changes a listed item only by the filled cells of one row with its name,** and deletes nothing. (merging.stet)
- **In an update, no row matches two parts and no part matches two rows.** (pairing.stet)
- **An update changes or moves a listed part only if a line about it is ticked and isn't held.** What the part counts for can still change, with a reading or a mirror mark around it. (review.stet, updating.stet)
- **An update has no line for a listed part that its sheet couldn't [cover](#updating-from-cad).** Counting the part numbers that two assemblies share, and choosing among several that a row could match, are only tested. (review.stet)
- **A refused update changes nothing,** and no update touches the changes, the settings or the issues. (updating.stet)
- **A Revised line never gives a part a less certain mass.** That doesn't protect an assembly's reading. (differences.stet)
- **Neither an import nor a Revised line changes a listed part's own allowance.** A sheet has no column for one, so only a saved project keeps it. That a sheet's new parts reach the list with none is only tested. (merging.stet, differences.stet)

### The project
- **A tab only saves if it found nothing in the browser that it hasn't marked as seen,** and no other code stores anything. That it looks just before it saves, and only marks what it has shown or been told to replace, are only tested. (keeping.stet and app.stet, in site/src)
- **No two things share an id, and all that a change refers to is on the list.** That's true of a new project and of any that's opened. Saving, moving, deleting, importing, updating, ticking and adopting each keep it true, so what a change refers to can't be deleted. The rules on changes, subtotals and causes rely on this, and a new kind of edit needs the same claim. (project.stet, proposing.stet)

## Other rules
### Parts and changes
- Only parts have quantities, and the list goes ten levels deep.
- The rates start at 10% for estimated, 4% for calculated and 0.5% for weighed. They aren't from any standard.
- A part keeps its own allowance as it was typed, even while it can't use it, and when it's moved or adopted. A blank one goes by Settings. The form and the statement say when it counts for more than was typed.
- Assemblies and Parts show the rate of a part that's using its own allowance, and "Mass by basis" counts those parts, whatever their quantities.
- A reading is for one side if its assembly is mirrored, and for both if only parts inside it are. An edit or a sheet that would turn one kind into the other is refused until the reading is cleared or changed.
- A change's form offers a copy of each part that's taken out, as a new estimate with no own allowance. Putting a part back takes away one untouched copy at most.
- Each leg turns rigidly about one hinge, sideways or fore and aft, so a skewed hinge or a folding stay is an approximation. A hinge on the centerline means a single leg, which carries both of a mirrored pair. A hinge anywhere else means two legs.
- The side view's labels go to the nearest place that covers the fewest circles, extended or folded. A line joins a label to its mark if it has had to move.

### Issuing and printing
- An issue keeps its design, and its figures are worked out afresh, so a correction to the page reaches old statements too. Undo can take an issue back.
- A date before the last issue's is warned of once, and pressing Issue again goes ahead. The same day needs no warning.
- A printed statement fits A4. Typed text wraps, in the middle of a word if it has to, but a figure is never split.
- A cause that moved nothing has no line.
- A statement gives the old and new rates when a part starts, stops or changes using its own allowance, unless its line is a reading's or an adopted change's. That goes for a ticked change's new parts too.
- An adopted change's line says Adopted, and has only what the change moved between the last issue and its adoption. Later rates or a later hinge go under their own headings. Its new parts are told like any others from that moment, and the parts that it replaced are told up to it.
- A reading that's taken after the last issue and cleared by an adoption keeps a line, for what it did to the replaced parts.
- If a project has no record of when a change was adopted, that's taken to be straight after the issue before it. The change goes by that issue's parts, mirroring, rates and hinge, with its new parts as it gave them. An assembly that's newer than that issue is mirrored as it is in the next one, or else in the draft.

### Any sheet
- An exported sheet shows the columns. One bad row stops the whole sheet.
- A number may have an exponent, as in 1.7E+04, and any number of decimals. It's rounded to the gram or the millimeter, and an exact half goes to the even one.
- A blank cell leaves a listed value as it is, so only an assembly's form can clear its reading. A part's row still needs its mass, basis and position. For a new item, blanks mean one piece with no number or reading, which doesn't swing and isn't mirrored.
- An assembly's first reading needs both a mass and the basis Weighed, since a mass alone may be a subtotal. Once it has a reading, either cell may be blank.

### Importing
- A row updates the item of the same name in the same assembly, even if its part number is new. A row with any other name is added.
- *Namesakes*, which are items with one name in one assembly, are told apart by being unchanged, then by part number, and then by their order. A blank number tells nothing apart.
- A row is unchanged for any item that agrees with all of its filled cells, and an assembly's goes by the rows inside it too. If it fits several, it takes the one in its own place among its namesakes, unless another row needs that one to be unchanged or to match its number.
- Changed rows only go by their order if there's one for each item that they could be, and not if the sheet has every namesake and their places in it say otherwise. A changed row that could still be either of two items is refused.

### Updating from CAD
- Case, outer spaces and the order of rows aren't differences, so a name or a number that differs only in those stays as it's listed. An assembly's mass without the basis Weighed is ignored as a subtotal.
- An assembly matches by name within its parent, with namesakes in order. A row that's left over then matches an assembly that's left over in the same parent, if more than half of each one's part numbers are also the other's. That assembly has been renamed, and its Revised line gives both names. Each number counts once, at any depth, and blanks and a change's new parts don't count. The earliest row takes the earliest assembly. Names go first, so if the first of two namesakes is renamed, the other's row takes it.
- A row that matches no assembly makes a new one when a part goes into it, with only the reading and mirroring that the row gives.
- The sheet *covers* all that's in the top-level assemblies that its rows match, and the top-level parts if it has any. **This sheet is the whole gear** makes it cover everything.
- Rows pair off with covered parts by number in the same assembly, then by number anywhere, and then by name in the same assembly. A blank number matches nothing. Given a choice, namesakes pair first, then the nearest, and then the earliest row and part. A matched part or assembly is still the same one to changes and statements.
- Added and Revised lines start ticked, but Dropped and Less certain lines don't. How certain a mass is goes by the part's own basis, even under a reading.
- Held lines can't be ticked. They're dropped parts that a change replaces, and added rows that are named like a part which a change puts in that assembly, whether or not that change is ticked.
- A line's worth is how far it alone would move the predicted mass, so the worths needn't add up to the total.
- Apply is one step for Undo. Added and moved parts go last in their assembly, in the sheet's order.
- An assembly that the sheet lacks is deleted with its last part, along with any empty ones inside it, unless a change adds to one of them. One that was already empty stays.
- The review starts afresh, and says so, if the switch is turned or the project changes.

### Keeping the project
- Every edit is saved in the browser's database, so only the device limits a project's size. Until that's done, the browser asks before the tab is left. If the browser refuses, a warning stays in view, and the page tries again at the next edit.
- A tab follows what other tabs save, unless it has work that isn't saved. Then it stores nothing until its user keeps this tab's project or takes the other's. Following or taking another tab's project clears Undo.
- If another tab changes what a form is editing, the form warns once before it saves or deletes. An adoption that's waiting for its answer is called off.
- A project that an earlier version of the page kept in local storage still opens, and moves to the database at its first edit. A tab that still has that version then shows the sample until it's reloaded. If it saves, the other tabs offer the same choice of projects.
- If what's kept can't be read, the page says so and shows the sample. The first save sets the damaged text aside, as "unread-project" in the database.

## Limits
These follow from the rules, but could surprise you.

- **The page can't tell a sheet's age.** A sheet that was exported before an adoption brings back the replaced parts beside the new ones, so both count. An old sheet also writes over a newer reading, and brings back one that an adoption cleared. In Update from CAD, those lines start ticked.
- **A sheet in another order can swap changed namesakes.** If nothing else tells two of them apart, Import gives the first row to the first part, whichever part it was written for.
- **An assembly that Update from CAD can't match can put the total wrong,** as when it has been moved in CAD. Its covered parts move to the new assembly if their numbers match. The rest are added while the old ones stay, so they count twice, and at the top level that's all of them unless the sheet is the whole gear. The old reading is lost if all of its parts leave, and still counts in full if one stays. A change that adds to the old assembly goes on doing so.
- **A placeholder number, such as "TBD", pairs unrelated parts** in Update from CAD, so a placard's row can take over an axle. It counts toward matching assemblies too.
- **Import can list a part twice,** if its row spells the name in another case, or a ticked change already puts that part in.
- **Import takes a subtotal for a weighing,** if the assembly already has a reading and its row has a mass with a blank basis.
- **A reading from a sheet comes with no warning about a ticked change,** though the assembly's form gives one. If the change's new parts were on the scale, its saving is taken twice.
- **A sheet's mass is rounded before it's multiplied,** so 400 washers of 1.4 g come to 0.40 kg and not 0.56.
- **Two edits can turn a reading for both sides into one for each,** which doubles it. That happens if you unmirror the parts in a weighed assembly, and then mirror the assembly.
- **A replaced part can still move the total.** If it's moved into a weighed assembly, it gets a share of the reading, and its change then takes that share out.
- **A statement can say "weighed whole" beside a figure that isn't the reading,** if a ticked change swaps parts in that assembly.
- **Two tabs that save at the same instant can lose an edit over plain HTTP.** Tabs take turns by a lock, which browsers only offer over HTTPS or on localhost.
- **A German, Spanish or Italian browser refuses a mass such as 194,235 or 194.235,** since its mark could be for decimals or for thousands. Type 194,2350 instead.

## The code
The rules are in site/src/rules, with the longer proofs in its folder proofs. The state is in site/src, and the views are in site/src/views. The tests share the helpers in fixture.tests, rules/examples.tests, rules/example_sheets.tests and rules/drawn.tests.

Of Stet's own parts, the page uses the starter's look, tree_view, data_table, undo, uploads, icons, and the widgets for dialogs, tabs, menus, toasts, tooltips, shortcuts and MultiSelect. It leaves out these.
- The statement's tables and the balance figures don't use data_table, since sorting or paging would spoil a fixed document with running totals.
- A review's lines don't use data_table either. Their ticks start by heading and some can't be changed, and paging would hide lines that Apply is about to make.
- A review doesn't use diff_view, since it compares parts value by value and not as text.
- The list doesn't use sortable, since tree_view moves its own rows.
- The drawings don't use zoomable, since they always fit the whole gear, and their circles would overlap just as much at any zoom.
- The page doesn't use panes, since it scrolls as a whole and the drawings have a fixed shape.
