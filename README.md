# Completing the Claims Triangle

This page helps the board of a doctors' liability mutual decide how much to set aside for claims that take years to settle. It works that out a step at a time, and shows which past years drive each figure. It has no server, so what you paste stays in your browser.

A **claims triangle** has a row for each claim year and a column for each age, which is the time since that year began. Each cell is the total paid by that age. Younger years have fewer cells, and so the table is a triangle.

A **growth factor** says how much payments grew from one age to the next. The chain ladder method fills in each missing cell by multiplying the one before it by that factor.

The **reserve** is what's still to pay: each year's projected final cost, less what it has paid.

## Getting a reserve

The page is written in Stet, whose pages are experimental, and has only been tried in Chromium.

    stet run --watch    # Serves the page. It needs Node 22.15 or later.
    stet release        # Writes the site to site/dist.

Open the address that it prints, and paste this anywhere on the page:

```
Year,12,24,36
2024,100,200,220
2025,100,300
2026,120
```

Check the preview, and press **Use this triangle**. **Next**, **Back**, **Play** and the arrow keys move through the steps, and you can pick any factor or cell. **Finish** goes to the answer, "Set aside 240", which you can download or print.

From age 12 to 24, payments grew from 100 + 100 to 200 + 300, so that factor is 2.5. From 24 to 36 it's 220 over 200, or 1.1.

| Claim year | Paid | Final cost | Reserve |
|-|-|-|-|
| 2024 | 220 | 220 | 0 |
| 2025 | 300 | 300 × 1.1 = 330 | 30 |
| 2026 | 120 | 120 × 2.5 × 1.1 = 330 | 210 |

Suppose that 2025's tripling was unusual. Pick ×2.5000 in the triangle and untick 2025, which is called an *exclusion*. That factor becomes 2, and the reserve falls to 174. "What changed" lists "Left 2025 out of age 12 to 24", with an effect of −66.

There are three other kinds of *decision*. You choose a value for a factor that has no data, **Estimate from premium** suits a young year, and **Add a tail** allows for payments after the last age.

## What is proved, and what is only tested

A proof covers every input to a calculation that finishes. None covers which calculation a button calls, or what's drawn, printed or downloaded. Here, "unrounded" means to six more decimal places than the records have.

### Proved

**Recorded payments are never altered.**

- Once a paste is split into cells, each payment keeps its year and its place in the row, and each premium its year, digit for digit, or the paste is refused. Below the titles and the ages, no cell with a digit is passed over, and no record is made up.
- No age has "premium" in its heading, and a heading with "premium" and not "year" always gives a column of premiums. No two ages are plain years from 1900 to 2199.
- No step or decision changes the triangle, and each projection starts from its year's latest record.

**A factor uses only included years that were observed at both ages.**

- It's exactly their later total over their earlier total, so an excluded year can't move it. Switching an exclusion switches no other, and moves no other factor or its chosen value.
- With no usable data, the steps can't pass it, and there's no projection or reserve. Your value is used as given, for that factor alone, and the exclusions stay. It's forgotten once the factor has data.
- The steps are each factor, then each missing cell once, and last the reserve. A cell is filled just when its step is reached, and an unrounded chain ladder figure is the one before it times the factor.
- A projection is called too large only if a figure would pass 15 digits. That can't happen if the latest records have at most 11, counting decimal places, and no run of factors, with any tail, multiplies to more than 10,000.

**The rounded yearly reserves add up exactly to the total,** however the methods are mixed.

- Each is a multiple of the rounding unit, and is moved by less than one unit. The total is the unrounded one, rounded once.
- The past years' parts and "Your choice" add up to a cell's projected growth, and exactly to the total. A year has a part in a cell only if it's included in a factor that led there.

**The changes add up.**

- The starting reserve has every year included, no tail, no estimate from premium, and no growth where the records give no factor. No decision moves it.
- In the Change column, "no change" means that neither the rounded nor the unrounded reserve of that year, or of the total, has moved from the start. "Rounding only" means that just the rounded one has, and "too small to show" just the unrounded one. The yearly changes add up to the total change.
- "What changed" begins at the starting reserve, and lists the chosen values, any tail, the exclusions in your order, and the estimates in the triangle's order. Each effect is what that decision adds to the reserve, given those above it, and they add up to the whole change.
- Every decision has a line there, except a value for a factor that you emptied, which counts in that exclusion's effect.

**An estimate from premium or a tail moves no factor.**

- Neither changes a record or another decision, and a tail changes no step. Undoing an estimate leaves the decisions as they'd be without it, and the same decisions give the same figures.
- An estimate follows the formula under [Estimates from premium](#estimates-from-premium), with the exact factors. None of its cells is negative, and it stops the page only for the reasons given there. Where there's a reserve before and after, no other year's unrounded figures move.
- With no tail, nothing is projected past the last age. A tail lowers no unrounded reserve. A chain ladder year keeps its cells, and its final cost grows by the percentage. If the tail is blamed for taking such a year past 15 digits, the year would fit without it.

**A correction moves no decision to another name or heading.**

- Each kept decision is one of yours, and meets its condition under [Corrections](#corrections). Every decision is either kept or listed as dropped, and an unchanged triangle keeps them all. A tail is kept, and listed so, whenever its condition is met.
- The corrected triangle opens with just the kept decisions, at the first step and the finest rounding. You could have made them on it afresh.

**Saved work comes back.** Saved as JSON and opened in the same version, it has the same records, decisions, step, rounding and reserve. A new paste opens as previewed, and open work always has just its own paste's titles and warnings.

### Checked as the page runs

The page checks that it excludes only a year that was observed at both ages, chooses a value only for a factor that exists, and estimates only a year that can take it. It also checks that no sum overflows.

### Only tested

The other rules are only tested, and some of their limits have only been tried by hand. These tests matter most:

- Splitting a paste into cells, guessing its layout, lining up its headings and premiums, finding its currency, titles and warnings, and accepting a valid one are tested on generated pastes. Those are written in eight ways, and have slips, stray quotes and short rows.
- The size of each past year's part, and that an exclusion, value or estimate is kept whenever it still fits, are compared with a plain model. It follows generated visits and corrections, and checks their stops, cells, reserves and effects too.
- Reading the numbers that you type, rounding a factor or a percentage to show it, and which years get the rounding's remainder have tests of their own.
- Page tests compare the screen, the print styles and the download with answers that were worked out separately, including the published 18,680,856 for Taylor and Ashe's triangle. They cover storage, other tabs, Undo and older saves, and check after each event that the work is saved.
- Tables of up to 60 ages and 15 digits are tested to fit a Letter sheet on its side, with each name beside its row. Breaks between sheets have only been looked at.

To run it all:

    stet prove --thorough && stet test --thorough --scripts

## How a paste is read

A paste can't always settle its own layout, so check the preview. Three boxes there override the guesses, and stay as you set them until you paste over all of the text. A warning never stops you from using the triangle. The page takes up to 60 years, 60 ages and 15 digits.

### Separators

- Tabs, semicolons, commas or spaces may separate the cells, and a comma may have a space after it.
- A list such as `2024, 1,200, 3,400` or `AY26, 1,200` is refused, as is any paste that leaves a comma at a cell's edge. Where bare commas or spaces separate the cells, one inside an unquoted amount splits it in two.
- With spaces, an empty cell can't be seen, so the records after it move to earlier ages. A warning asks for a dash there.
- In a list, a name with two numbers, such as "2023 - 2024", must end in a four-digit year, or else every numbered name must have as many words. Among other names, one that starts and ends with a year must be a forward span, unlike "2025 est 2000". Any other may lack a comma, and is refused. So is one whose numbers are side by side, and `2023 - 24,100,200` with no row of ages. Put such names in quotes.

### Titles

- Each line at the top with just one filled cell, which isn't an amount or a bare year, is a title. The preview quotes it. A first claim year such as "AY26" with no payments is taken for one too.
- Spaces, or an unquoted comma, split a title where they separate the cells. Then neither it nor any line below is a title, so remove it.
- Over a list whose ages don't start with "Year" or the like, a title with two numbers side by side, as in "December 31 2026", may be refused.

### The row of ages

- The first row after the titles is the ages if it starts with "Year", "Claim year", "Accident year", "Report year" or "Policy year", in any capitals. Otherwise it's guessed to be if it has no amounts, if a later cell heads premiums, or if its numbers count up evenly, from at most 24 and by at most 12. Only one row can be the ages.
- So `Origin,6,12,24` is taken for payments, and `2023/24,5,12,19` for ages. "First row is ages" corrects either.
- The cell above the claim years may be left off. The first heading belongs to the next column if it's a number, even "000" or "000 €", or if it contains "premium" and not "year". It also does if it differs from the next heading only in its number, as "Age 1" does, or in several of which none falls, as from "0-12" to "12-24". Any other first heading is the years'.
- That misplaces the headings after "1st" before "2nd", "1 year" before "2 years", "12 months" before a bare 24, or "Age 1" before "Premium". It does too if "Paid and premium", or "Year 0" before "Year 1", really is above the years. Write "Year" there.
- Above the claim years, a currency symbol and just 000, such as "£000", is their heading, or a title if it has its own line. Among the payments, or on its own line over rows with no claim years, it's an amount of 0.
- Two or more ages from 1900 to 2199, even as 2,021 or 2021.0, are refused as years, and so ages in days can be. A table on its side still passes if it has headings such as 24, "AY2024" or "2024/25", or if that row isn't read as the ages.
- If more than half of the ages are bare numbers, each other heading with an amount under it gets a warning, even a real "120+". Failing that, a heading with no digit is refused if it's among numbered ones and not past the last amount.
- So there's no warning of "Incurred $000" among headings such as "12 months", or of any stray column that's headed by a bare number, or that has no row of ages above it. Nor is there of ages that repeat or are out of order.
- A spare age, with nothing under it, is an age like any other, even if it's headed "Tail". The page asks for its factor.

### Claim years

- Under "Year" or the like, the first column is the claim years, whatever its numbers. Otherwise years such as 2,021 or 2021.0 are recognized if they run one by one, and others such as 25 or 202401 only if they count up from at most 24. "First column is claim years" corrects that.
- If more than half the rows are named by four-digit years, each other row gets a warning. Otherwise, if more than half have a number in their names, each that has none does. A stray row that's named like the years, or is among unnamed rows, gets none.
- If two or more years end at the same age, and another goes further, a warning names them and that age, since a latest record may be missing. That misses a record lost from the oldest year, or from a year and all those after it. A correct table can also get it, as when a closed year's row stops.

### Amounts

- A 0 is an observation, and a blank or a dash is a missing record. A dash before an amount gets a warning. Totals may fall, with a warning, but a negative one is refused.
- 1,500 is fifteen hundred and 1.500 is one and a half, unless other amounts need a decimal comma or you tick "Written as 1.234,56". There's a warning whenever the mark that's taken for the decimal one could separate thousands.
- Cents that all end in 0 lose a decimal place, so $100.50 and $33.30 become $100.5 and $33.3, and the reserves are rounded to match.
- A no-break space before € is refused, so use a plain one.
- No title or heading scales anything. Premiums in thousands aren't scaled either, so give them in the payments' unit.

### Premiums

- A column whose heading contains "premium", in any capitals, holds premiums. They share the payments' currency and decimal places, and a blank or a dash means none. Two such columns are refused.
- Premiums after an age need an empty cell for each age not yet reached, or they're read as payments. The page can't tell that from a blank premium, so one warning names each year with nothing in the column. A dash or "n/a" gets none.
- With spaces, premiums must come before the ages, and a year with none needs a dash, or its first payment is read as one.
- The column that's read as claim years never holds premiums. Premiums to its left need "Claim year" or the like above the years, and a separator other than spaces.

### Quotes

- With tabs, commas or semicolons, a line break counts as one space inside a quoted title, or a quoted cell of the row after the titles. Below that, every line is a row. A stray quote among the amounts is refused, and so is a year in quotes with its payments.
- Two stray quotes can look like such a cell, so its lines stay apart wherever joining them could lose a payment. The paste is then refused, or shows half a heading as a claim year, so put that cell on one line. That happens if:
  - one of its lines looks like a year and its payments;
  - its row is named like the year under it;
  - it's a title with a number after a comma, and there's no row of ages; or
  - every column has its heading and the next line goes on with amounts, as with a two-line "36 months" before a spare 48.
- Quotes that make a proper cell are believed. So with commas or semicolons, "AY26,120" can be read as a name or a title. With no claim years, a first year's one payment that looks like a year can end a quoted title.

## How the reserve is worked out

### Factors

- A factor has no usable data if its earlier total is 0.
- A year can be marked as unusual if there are at least four to compare, but it's never left out for you.
- Falling totals can make a reserve negative. There's no discounting, and no margin for risk.
- The chain ladder gives no reserve to a year that has paid nothing. The page warns of that if the year has a cell to project or there's a tail, unless it's estimated from premium.
- If a figure would pass 15 digits, the page stops with a message. A stopped page has no reserve until you change the cause.
- A stop for an estimate or a tail names the year, and several years are named in turn. Undoing or changing the decision there goes on to the reserve.
- Hundreds of exclusions are slow. With 1,500 in a triangle of 60 by 60, a decision takes about 8 seconds and a reload about 19.

### Estimates from premium

This is the Bornhuetter-Ferguson method. It's offered for a year with a premium above 0 and a cell to project, at its cells and at the end. A tail doesn't count as a cell.

- You type the expected loss ratio, from 10% to 500% with at most one decimal. There's no default, so every year's premium and chain ladder loss ratio is shown beside it. That's paid plus unrounded reserve, over premium, with your factors and tail.
- The expected cost is the premium times your ratio. The share paid by an age is 1 over the product of the factors from there on, and any tail.
- Each cell is the latest record, plus the expected cost times the rise in that share since then. So the reserve is the expected cost times the share unpaid, whatever the year has paid.
- Past years drive that growth as if the year had paid just its share so far.
- The page stops if one of the year's remaining factors is 0, or a figure would be negative or pass 15 digits.
- The year is marked in the triangle.

### The tail

- You type how much payments still grow after the last age, from 0.1% to 100% with at most one decimal. There's no default, and you can change or undo it.
- It works as one more factor, on top of any spare age's, but adds no age, so the chart ends at the last one. A tail of 5% takes 220 to 231.
- Every reserve and change that's shown includes it, and among the drivers it counts under "Your choice". The answer, its note and the triangle's legend give it.
- A year from premium keeps its expected cost, so a tail raises its share unpaid and moves its cells toward its latest record. If such a year passes 15 digits, you can undo or change either decision, and the page may name the tail when it isn't the cause.

### Rounding and changes

- Rounding is by largest remainder, and † marks a year that it rounded the other way.
- The Change column is the rounded reserve less the rounded starting one, so an amount there includes any rounding. It appears whenever a year's unrounded reserve has moved. "What changed" and "Reserve if switched" use the same words as it does.
- If the starting reserve would pass 15 digits, there's no Change column and no "What changed". If a figure would partway down "What changed", just that is left out, and with a false reason: that the figures are too large without your decisions.

### Paper and the download

- The screen, the paper and the download give the same reserves, changes, warnings and tail, and each estimate's premium, ratio and share unpaid. Every warning from the preview is repeated with the reserve table.
- Titles are given word for word under the triangle's name, and on screen and paper with the reserve table too.
- The paper also has the past years that drive the reserve, and the note about margin and later payments. With no decisions, it says so. A wide triangle shrinks to fit, and past about 20 ages the download is easier to read.
- The download gives any currency symbol under the titles. It keeps words in their own column, so that amounts stay numbers, and puts a ' before a cell that a spreadsheet would run as a formula.
- Neither the paper nor the download gives the rounding unit.

## Keeping your work

### Corrections

"Paste your triangle" lets you rename or correct the open triangle, unless the dialog holds a draft that you haven't used. A paste onto the page replaces that draft, with no Undo.

If you've made decisions, the dialog has a box, "Keep my decisions". It begins ticked if the dialog starts from the open triangle, and otherwise unticked. Pasting over the text doesn't change it, and a draft keeps its tick until another triangle is opened. The steps and the rounding start afresh either way. With it ticked, the preview names each decision as kept or dropped:

- An exclusion is kept, in its order, if a year of that name is still recorded at ages with the same two headings.
- A chosen value is kept if the factor with the same two headings still has no usable data, given the exclusions kept.
- An estimate is kept if the year of that name can still take one.
- A tail is kept if the last age has the same heading.

Names and headings must match letter for letter, and the two ages must still be side by side. If the same two headings name several factors, their decisions are kept only while all the headings stay the same. Unnamed rows and columns go by position, so adding a row above them gives "Year 2" to another year's payments.

### Saved work

- Your work is saved in the browser, and all its tabs show the same work. Whatever closes it, even Undo, offers Undo for ten seconds.
- A damaged save opens as the first example, with a notice.
- A saved paste that today's rules refuse is kept, with a notice, until you discard it. You can correct its text, but have to make its decisions again.

### Older saves

Work that an older version saved is read by today's rules, and keeps its rounding, its step's number, its estimates and its tail.

- A row of ages that was counted as a claim year becomes the ages if it fits the table, and each exclusion stays with its year. That covers a row under a title, one that took two lines, and one that starts with "£000" above a column of claim years.
- Each exclusion and chosen value stays with the payments that it was made on, and is dropped if its factor was to or from the premiums. A value past the last payment stays with its two headings, unless they now have data.
- An older save of the Harbor example gets its premiums.

## The code

It's all in site/src. The rules have no vars or views, and read best in this order:

1. `triangle`, `choices`, `factors`, `projection`, `estimate`, `analysis` and `walk` fill in the triangle.
2. `rounding`, `difference`, `reserve`, `statement`, `drivers` and `changes` give the answer.
3. `money`, `cell_kinds`, `layout`, `separators`, `quotes` and `splitting` turn text into cells, with lemmas in `money_proofs`.
4. `columns`, `warnings`, `refusals` and `reading` turn cells into a triangle.
5. `carryover` keeps decisions through a correction, `session` saves and reopens work, and `older_saves` brings that up to date.

`board` holds the page's state, and `app` puts the views together. Tests share their tables and steps through helpers.tests. The spec functions and model.tests repeat some of the code on purpose, so that one slip can't change both.

The page uses Stet's look, data tables, dialog, menus, toasts, tooltips, shortcuts and icons. It leaves out the data table's `grid`, since records mustn't be edited and the arrow keys move through the steps. This copy of Stet has no charts, so those are drawn here.
