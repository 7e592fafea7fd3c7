# Completing the Claims Triangle

A page for the board of a doctors' liability mutual. It fills in the future of a claims table by the chain ladder method, a step at a time, and shows which past years drive each projected figure. A young year can be estimated from its premium instead, and a tail allows for payments after the last age. It has no server, and what you paste stays in your browser.

It's written in Stet, whose pages are experimental. It has only been tried in Chromium.

## Using it

    stet run --watch    # Serves the page. It needs Node 22.15 or later.
    stet release        # Writes the site to site/dist.

1. Start with an example, or paste cumulative payments anywhere on the page, with a row for each claim year and a column for each age. A preview shows how they were read.
2. Use **Next**, **Back**, **Play** or the arrow keys. The growth factors come first, and then the missing cells. You can also pick any factor or cell.
3. At a factor, untick a year to leave it out of that factor alone. If there's no usable data, the page waits for you to choose a value.
4. If you pasted premiums, use **Estimate from premium** for a young year, at one of its cells or at the end.
5. **Finish** gives the reserve by year, and what each decision changed. You can download or print that.
6. If payments go on after the last age, use **Add a tail** at the end.
7. To rename or correct the triangle, use **Paste your triangle** again, with "Keep my decisions" ticked.

## Its rules

Here, "unrounded" means to six more decimal places than the records have.

| Rule | Proved | Only tested |
|-|-|-|
| Recorded payments are never altered. | Once a paste is split into cells, each payment keeps its year and its place in the row, and each premium its year, digit for digit, or the paste is refused. No age has "premium" in its heading, and a row of ages with a heading that says "premium" and not "year" always gives a column of premiums. Below the titles and the ages, no cell with a digit is passed over, and no record is made up. No step or decision changes the triangle, and each projection starts from its year's latest record. | Splitting the text into cells, quotes and line breaks, leaving out titles, guessing the layout, lining the headings up with their columns (within the limits under "How a paste is read"), which column is the premiums, the currency, and that a valid paste is accepted. |
| A factor uses only included years observed at both ages. | It's exactly those years' later total over their earlier total. An excluded year's figures can't move it. Switching one exclusion switches no other, moves no other factor, and keeps the values chosen for the others. | Rounding it to four decimals to show it. |
| A factor with no usable data stops for your choice. | The steps can't pass it, nothing is projected, and there's no reserve. Your value is recorded and used as given, for that factor alone, and the exclusions stay. A value is never kept for a factor that has data. | Reading the number that you type. |
| A year's reserve from premium is its expected cost times its share unpaid, whatever it has paid. | It is, with the share worked out from the exact factors and any tail. Each cell follows the rule under "Estimating a year from premium", and none is negative. The page stops for an estimate only if one of the year's remaining factors is 0, or one of its figures would be negative or pass 15 digits. Then there's no reserve. | Reading the ratio that you type, which years are offered, and the percentages shown. |
| Estimating a year from premium moves nothing else, and can be undone. | It changes no record, no other decision and no factor. Whenever there's a reserve both before and after, every other year's unrounded figures are the same. Undoing it leaves the decisions as they'd be without it, and the same decisions give the same figures. | That each Undo button does that. |
| A tail moves no growth factor, and can be undone. | Adding, changing or undoing it changes no record, no step, no other decision and no factor. With no tail, nothing is projected past the last age. A tail lowers no year's unrounded reserve, by either method. A chain ladder year keeps its cells, and its final cost grows by the percentage. If the page blames the tail for taking such a year past 15 digits, the year would fit without it. With a year from premium, the page can name the tail when it isn't the cause. | Reading the percentage that you type, that it counts under "Your choice", the words that give it, and that each Undo button undoes it. |
| The rounded yearly reserves add up exactly to the total. | They do in the reserve table, however the methods are mixed, and each is a multiple of the rounding unit. The total is the unrounded one rounded once, and no year is moved by a whole unit. | Which years get the remainder, and the † on them. |
| A kept decision applies to the same named year and ages, and the preview names any that's dropped. | Each kept exclusion, value or loss ratio is one of yours, at a year of the same name and ages with the same headings. Exclusions keep their order, a value is kept only where there's no usable data, and a loss ratio only for a year that can take it. The tail is kept, and listed as kept, if the last age has the same heading, and otherwise it's dropped. Each decision is either kept or on the list as dropped. If the triangle is unchanged, all are kept. | That an exclusion, value or loss ratio is kept whenever it still fits a changed triangle, and isn't then listed as dropped. Whether the box begins ticked. |
| Keeping decisions is the same as making them afresh. | The corrected triangle opens with just the kept decisions, at the first step and the finest rounding. They're ones that you could have made on it. | Comparing its reserve and breakdown with those of decisions made afresh. |
| The paste's titles and warnings go with the reserve table. | The open work has just the titles and warnings that were read from its paste, also after a correction or a reload. | Finding the titles and warnings, and showing, printing and downloading them. |
| Saved work comes back. | Saving it as JSON and opening it in the same version of the page gives the same records, decisions, step, rounding and reserve. A new paste opens with the records that the preview read. | That every change is saved, which is checked after each event in every page test. The browser's storage, other tabs, Undo, and whatever an older version saved. |

These are proved too:

- No triangle is read with two or more ages that are plain years from 1900 to 2199. That other headings are accepted is only tested.
- The steps are each factor, then each missing cell exactly once, and last the reserve. A cell is filled just when its step has been reached.
- Each unrounded chain ladder figure is the one before it times the factor between them.
- A chain ladder projection is called too large only if one of its figures would pass 15 digits. That can't happen if the latest records have at most 11 digits, counting decimal places, and no run of factors multiplies to more than 10,000, counting a tail as the last factor.
- The past years' parts, together with "Your choice", add up to a cell's projected growth, and exactly to the total reserve, however the methods are mixed. A year has a part in a cell only if it's included in a factor that led there. How large each part is, and which years have one in the total, is only tested.
- The starting reserve has every year included, no tail, no estimate from premium, and no growth where the records give no factor. No decision can move it.
- In the Change column, a year or the total has "no change" only if neither its rounded nor its unrounded reserve has moved from the start. It's "rounding only" if just the rounded one moved, and "too small to show" if just the unrounded one did. The yearly changes add up exactly to the total change.
- "What changed" begins at the starting reserve. It lists the chosen values, then any tail, then the exclusions in your order, and last the estimates in the triangle's order. Each effect is the reserve with that decision and those above it, less the reserve with just those above it. They add up to the whole change.
- Every decision has a line there, except a value that you chose because you'd left out a factor's last usable year. Its effect is part of that exclusion's.

There can be a reserve with no breakdown. If a figure would pass 15 digits before any decision, there's no Change column and no "What changed". If one would partway down "What changed", just that is left out.

Four things are checked as the page runs: that it switches only a year that was observed at both ages, that it chooses a value only for a factor that exists, that it estimates only a year that can take it, and that no sum overflows.

The proofs are about calculations that finish. None covers which calculation a button calls, or what's drawn, printed or downloaded. Those are tested:

- Page tests read the figures back, and compare them with answers worked out separately, and with the published 18,680,856 for Taylor and Ashe's triangle.
- Generated visits, with exclusions, choices, estimates from premium, tails and reloads, are compared with a plain model for their stops, cells, reserves, effects and past years' parts. So are generated corrections, for the decisions that they keep. Older saves with premiums are compared with corrections.
- Generated pastes, written in eight ways, must give exactly their payments, and their premiums wherever that column is. Others check that no title or row of ages reaches the triangle, and that a slip in the commas or a blank cell gives the right payments, a warning or a refusal. Lists must be read the same under any title, and as they would be with tabs.
- Generated headings must stand over their own columns, with or without a cell above the years, and be read the same with "£000" as with "£000s", and on two lines as on one. One or two quotes at any edges of cells must give the same payments or a refusal, unless they make a proper name or heading. Generated short rows must get just the warnings that name them.
- The download's "What changed" is compared with the page's. The titles and warnings on screen, with print styles and in the download are compared with the paste's and the preview's.
- With print styles, each year's name stays beside its row after scrolling, and the triangle and the reserve table fit across a Letter sheet on its side, up to 60 ages of 15 digits. Breaks between sheets aren't tested, and have only been looked at in Chromium's PDFs.

To run it all:

    stet prove --thorough && stet test --thorough --scripts

## How a paste is read

A paste can't always settle its own layout, so check the preview.

- Each line at the top with just one filled cell, which isn't an amount, is a title. Titles are left out of the table, the preview quotes them, and they're shown with the answer.
- The first row after any titles is the ages if its first cell is "Year", "Claim year", "Accident year", "Report year" or "Policy year", whatever its capitals and whatever the ages. Otherwise it's guessed to be the ages if it has no amounts, if a later cell heads premiums, or if its numbers count up evenly, from at most 24 and by at most 12. "First row is ages" overrides either, and means that row.
- The cell above the claim years may be left off. The first heading belongs to the column after them if it's a number, if it differs from the next heading only in its number, as "Age 1" does from "Age 2", or if it contains "premium" and not "year". Headings with several numbers count if none of those falls, as from "0-12" to "12-24".
- Above the claim years, a currency symbol followed by just 000, such as "£000", is their heading, or a title if it has a line to itself. It scales nothing.
- A column whose heading contains "premium", in any capitals, holds premiums and is never an age. They're written like payments, and share their currency and decimal places. A blank or a dash means none. Two such columns are refused, and so is one that isn't before the ages, where spaces separate the cells.
- If the premiums come after any age, one warning names each year with nothing in their column, and says that its amounts are all being read as payments. A dash or "n/a" there gets no warning. The triangle can still be used.
- A line break inside a quoted title, or a quoted cell of the first row after the titles, counts as one space, whether tabs, commas or semicolons separate the cells. Below that, every line is a row, and a stray quote among the amounts is refused. So is a year that's in quotes together with its payments.
- Commas may have a space after them, as in 2024, 100, 200. A list such as 2024, 1,200, 3,400 or AY26, 1,200 is refused, and so is any paste that leaves a comma at the edge of a cell.
- Under "Year" or any of those headings, the first column is the claim years, whatever its numbers.
- Years that are formatted like amounts, as 2,021 or 2021.0, are guessed to be claim years if they run one by one.
- If more than half the rows are named by a four-digit year, the preview warns of each row that isn't, saying that it's being counted as a claim year. Otherwise, if more than half have a number in their names, it warns of each that has none. The triangle can still be used.
- If two or more of the ages' headings are years from 1900 to 2199, even written as 2,021 or 2021.0, the paste is refused. The columns must be ages, with the claim years down the side.
- If more than half of the ages' headings are bare numbers, the preview warns of each other one that has an amount under it, saying that it's being counted as an age. The triangle can still be used. Where that warning isn't given, a heading with no digit is refused if it's among numbered ones and not past the last amount.
- If two or more years have their latest record at the same age, and another year has a record at a later one, a warning names those years and that age. It says that a latest record may be missing, or an amount misplaced. The triangle can still be used.
- 1.500 is read as one and a half, unless other amounts need a decimal comma or you tick "Written as 1.234,56". The preview warns whenever a mark that it takes for the decimal one could separate thousands.
- Where spaces separate the cells, an empty one can't be seen, and the records after it move to earlier ages. The preview says so, and asks for a dash there.
- A box about the layout that you tick or untick stays so while you edit the text, until you paste over all of it.

These rules have limits:

- A line with two filled cells isn't a title, and nor is a bare number such as 2026, or any line below those. Where spaces separate the cells, each word of a title counts as a cell, and where commas do, an unquoted comma splits it. Remove such a line.
- Over a list with no row of ages that starts with "Year" or the like, a title with two numbers side by side, as in "December 31 2026", could be a year that lacks its commas, and may be refused.
- In a list, a name with two numbers, such as "2023 - 2024" or "31 December 2026", is read as one if it ends in a four-digit year, or if every numbered name has as many words. Among other names, one that both starts and ends with a year has to be a span that runs forward, such as "2020 - 2024" or "2020 to 2024", and not "2025 est 2000". Otherwise a comma may be missing, so it's refused, as it is if the numbers are side by side. So is "2023 - 24,100,200" with no row of ages, which could be a dash and one amount. Put such names in quotes.
- With no cell above the years, any other first heading is taken for theirs, and each column gets the next one's heading. That happens with "1st" before "2nd", "1 year" before "2 years", "12 months" before a bare 24, and "Age 1" before "Premium". Put "Year" in front.
- A cell that is above the years is taken for the next column's heading if it fits those rules, as "Paid and premium" does, or "Year 0" before "Year 1". Write "Year" there.
- Above the years, a bare "000" or "000 €" is a number, and so the first age. Among the payments, "£000" is 0, and so it is on a line of its own if no claim years are found under it.
- While "First column is claim years" is ticked, that column isn't premiums, whatever its heading. Premiums to the left of the years need "Claim year" or the like above those, and cells that aren't separated by spaces.
- Premiums after the ages need an empty cell for each age that a year hasn't reached. Without those, its premium is read as its next payment, with that warning. The page can't tell that from a blank premium, so it warns of both. Where spaces separate the cells, a year with no premium needs a dash, or its first payment is read as one.
- Two stray quotes can look just like a cell on two lines, so the lines stay apart wherever joining them could lose a payment. That's so if a line of the cell looks like a year and its payments, if the row is named like the year under it, if a title has a number after a comma and no row of ages under it, or if every column already has its heading and the next line goes on with amounts, as in a two-line "36 months" before a spare 48. Such a paste is refused, or shows half a heading as a claim year. Put that cell on one line. Nor are the lines of a claim year's name joined, below the first row.
- Quotes that do make a proper cell are believed. So where commas or semicolons separate the cells, a year in quotes with just one payment, as in "AY26,120", can be read as a name or a title. With no column of claim years, so can a first year's one payment that looks like a year, if it ends a quoted title.
- A first claim year that has no payments, and a name such as "AY26", is taken for a title.
- Ages such as 6, 12, 24 after any other first cell, such as "Origin" or "Premium", are counted as payments until you tick "First row is ages". Only one row can be the ages.
- A first year such as "2023/24" is taken for the ages if its payments count up like them, as 5, 12, 19 do. Untick "First row is ages".
- With no heading above them, years such as 25 or 202401 are counted as payments, unless they count up from at most 24. Tick "First column is claim years".
- 1,500 is read as fifteen hundred, with no warning, unless other amounts need a decimal comma. Where bare commas or spaces separate the cells, one inside an unquoted amount splits it in two.
- A missing latest record is only warned of if it leaves two years ending at the same age, short of another. So there's no warning if it's the oldest year's, or if every year after it has lost one too. A table that's right can get the warning, as when a year's claims have all closed and its row stops.
- There's no warning of a stray row whose name looks like the years', or where the rows have no names.
- A table on its side, or with calendar years for columns, is only refused if its first row is read as the ages, and has two four-digit years. Headings such as 24, "AY2024" or "2024/25" pass for ages. After a first cell other than "Year" or the like, a row of years can be counted as payments until you tick "First row is ages". Ages in days, such as 2008 and 2190, are refused as years.
- There's no warning of a column such as "Incurred $000" if half or fewer of the headings are bare numbers, as with "12 months", or if there's no row of ages. Nor is there of a stray column that's headed by a bare number, such as one year. A real age such as "120+" is warned of.
- Ages that repeat or are out of order get no warning, so paid and incurred claims side by side are read as one run of ages.
- An amount with a no-break space before its €, as a web report may write it, is refused. Use a plain space.
- Premiums in thousands aren't scaled, even if their heading says so.
- Cents that all end in 0 lose a decimal place, so $100.50 and $33.30 are shown as $100.5 and $33.3, and the reserves are rounded to match.

## Estimating a year from premium

This is the Bornhuetter-Ferguson method. It's offered for a year with a premium above 0 and a cell to project.

- You type the expected loss ratio, as a percentage from 10 to 500 with at most one decimal. There's no default, so every year's premium and chain ladder loss ratio is shown beside it. That's paid plus unrounded reserve, over premium, with the factors and any tail as you've left them.
- The expected cost is the premium times the ratio. The share paid by an age is 1 over the product of the factors from that age on, and any tail.
- Each cell is the year's latest record, plus the expected cost times the rise in that share since then. So the reserve is the expected cost times the share unpaid, whatever the year has paid.
- Past years drive that growth as if the year had paid just its share so far.
- If one of the year's remaining factors is 0, or a cell would be negative or pass 15 digits, the page stops and names the year. There's no reserve until you undo the estimate, or change what caused that. If several years are stopped, they're named in turn. Undoing or changing the estimate there goes on to the reserve.
- The year is marked in the triangle, and its premium, ratio and share unpaid go with the reserve table, on screen, on paper and in the download.

## Allowing for payments after the last age

- You type the tail: how much payments still grow after the last age, as a percentage from 0.1 to 100 with at most one decimal. There's no default, and it can be changed or undone.
- It works as one more factor, but adds no age and no step. A tail of 5% takes a year that had paid 220 by the last age to 231. It moves no growth factor and no chain ladder cell.
- Every reserve includes it, and so do "Still to pay", the Change column, "Reserve if switched" and the chain ladder loss ratios. In the reserve's drivers it counts under "Your choice".
- A year that's estimated from premium keeps its expected cost, and the tail joins the factors that give its shares. So its share unpaid rises, its cells move toward its latest record, and its reserve still doesn't depend on what it has paid. A year at the last age has no cell to project, so it can't be estimated from premium even with a tail.
- With a tail, a year that has paid nothing by the last age is warned of too.
- The answer, its note, the triangle's legend, the paper and the download give the tail. The chart ends at the last age.
- If it takes a figure past 15 digits, the page stops and names the year. There's no reserve until you undo or change the tail, or change what else caused that. Undoing or changing it there goes on to the reserve. If that year is estimated from premium, you can undo or change either.

## Keeping decisions through a correction

When the open triangle has decisions, the dialog has a box, "Keep my decisions". It begins ticked if the dialog starts from that triangle, and otherwise unticked. With it ticked:

- An exclusion is kept if a year of the same name is still recorded at both ages, going by their headings. Exclusions keep their order.
- A chosen value is kept if the factor with the same two headings still has no usable data, given the exclusions kept.
- An estimate from premium is kept if the year of that name still has a premium above 0 and a cell to project.
- A tail is kept if the last age has the same heading.
- The preview names each decision, as kept or dropped.

The steps and the rounding start afresh either way. Pasting over the text leaves this box as it is, and an unused draft keeps its tick until another triangle is opened.

These rules have limits:

- Names and headings must match letter for letter, and the two ages must still be side by side.
- If the same two headings name more than one factor, its decisions are kept only while all the headings stay as they were.
- Rows and columns with no names are numbered by position, so adding a row above them gives "Year 2" to another year's payments.

## Decisions where the brief is silent

- Factors are weighted by volume. A 0 is an observation, and a blank or a dash is a missing record. A factor has no usable data if its earlier total is 0.
- Nothing is projected past the last column unless you add a tail. A heading with nothing under it, even "Tail", is an age like any other: the page asks for its factor, and a tail comes on top of that.
- A year that has paid nothing gets no reserve by the chain ladder, and the page warns of that unless it's estimated from premium. There's no discounting, and no margin for risk.
- Totals may fall, with a warning, so a reserve can be negative. A negative total is refused.
- A year that's marked unusual is never left out for you. The mark needs at least four years to compare.
- "What changed" starts from every year included, with no tail, and no growth where the records give no factor. Values chosen for those factors come first, then the tail, then the exclusions in the order that you made them, and last the estimates from premium, in the triangle's order.
- A chosen factor is forgotten once that factor has data again.
- Rounding is by largest remainder, and † marks a year that it rounded the other way.
- The Change column is the rounded reserve less the rounded starting one, and appears whenever any year's unrounded reserve differs from its starting one. A line says "rounding only" if just the rounded reserve moved, "too small to show" if just the unrounded one did, and "no change" if neither did. So do the total, "What changed" and "Reserve if switched". If both moved, the amount is plain, though it includes any rounding.
- A paste's titles are shown word for word, under the triangle's name and with the reserve table, on screen and on paper. They're under the name in the download. They scale nothing.
- Each of the preview's warnings is repeated with the reserve table, on screen, on paper and in the download.
- If the amounts have a currency symbol, the download gives it in a row under the titles. A cell that a spreadsheet would run as a formula, such as a title that starts with =, gets a ' before it.
- The printed page and the download give the same reserves, changes and warning of an unpaid year. The download has the words in a column of their own, so that the amounts stay numbers.
- The printed page also has the past years that drive the reserve, and the note about margin and later payments. With no decisions, it says so.
- The paper and the download don't give the rounding unit.
- Near 15 digits, "What changed" can give a false reason for being left out. It says that the figures are too large without your decisions, even if they're only so with some of them.
- Hundreds of exclusions are slow. With 1,500 in a triangle of 60 by 60, a decision takes about 8 seconds and a reload about 19.
- A wide triangle shrinks to fit the paper. Past about 20 ages it's too small to read there, and the download serves better.
- It takes up to 60 years, 60 ages and 15 digits. A projection that would pass 15 digits stops with a message.
- Your work is saved in the browser, and all its tabs show the same work. Whatever closes it offers Undo for ten seconds, and that goes for Undo too.
- "Paste your triangle" starts from your open triangle, unless it holds a draft that you haven't used. A paste onto the page replaces that draft, with no Undo.
- A saved paste that today's rules refuse is kept, with a notice, until you discard it. You can correct its text, but have to make its decisions again. A damaged save opens as the first example, with a notice.
- Work that an older version saved with a title is read by today's rules, and each exclusion stays with its year. If the ages under its title don't fit the table, they stay a claim year until you correct the paste.
- Work that an older version saved with a column of premiums is read by today's rules too. It loses only the decisions about a factor to or from that column, and keeps its rounding and its step's number. An older save of the Harbor example gets its premiums.
- Work that an older version saved with its headings over the wrong columns is read by today's rules as well. Each exclusion and chosen value stays with the payments that it was made on, and is dropped if those turn out to be premiums. A value for a factor past the last payment stays with its two headings, unless they now have data. Estimates from premium and the tail are kept. A row such as "£000, 12, 24, 36" that was counted as a claim year becomes the ages, if it fits the table and the first column was read as claim years, and so does a row of ages that took two lines. A save that these rules refuse is kept to be corrected.

## The code

It's all in site/src. The rules have no vars or views, and read best in this order: `triangle`, `factors`, `projection`, `estimate`, `analysis`, `walk`, `rounding`, `difference`, `reserve`, `statement`, `drivers` and `changes`. `layout`, `quotes`, `money` and `reading` take in pasted text, with lemmas in `money_proofs`, `carryover` keeps decisions through a correction, and `session` saves and reopens work. `board` holds the page's state, and `app` puts the views together.

The page uses Stet's look, data tables, dialog, menus, toasts, tooltips, shortcuts and icons. It leaves out the data table's `grid`, since records mustn't be edited and the arrow keys move through the steps. This copy of Stet has no charts, so those are drawn here.
