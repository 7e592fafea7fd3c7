# Reviews

Since these reviews, the first one's bug 1 and both of the second's have been fixed. Premiums at the end of short rows, and a missing latest record, are now warned of. README.md gives the rules and their limits. The other cases are still open.

## 2027-01-08, at 5d1ae9a

Each | stands for a tab. "The rows" are `2024|100|200|220`, `2025|100|300` and `2026|120`, whose reserve is 240.

### What was tried

All of it was on the built page, in Chromium.

- 455 generated triangles, with zeros, gaps, falls, cents and up to 15 digits, through exclusions, chosen values, estimates from premium, tails, rounding and reloads. Some 5,000 reserves, with their cells and effects, and 108 stops matched an exact model that was written for this review. No figure was wrong.
- About 85 odd pastes, and 33 odd ways to type a tail or a factor.
- Replacing work and getting it back, two tabs at once, full storage, a save cut short, the keys, a phone's width, the download and PDFs. No saved work was lost.
- 60 years by 60 ages. With 59 estimates, no click took over 2 seconds.

### Bugs

**1. With no cell above the years, a first heading that isn't a bare number is dropped, and every column gets the next one's heading.** There's no warning when the last age has nothing under it yet.

- Input: `Age 1|Age 2|Age 3|Age 4` above the rows, as is left when an e-mail trims the first tab.
- Right: 100 is at Age 1, and the page stops for Age 3 to Age 4, which has no data (SPEC.md). It does that with a tab in front, and with `12|24|36|48`. A refusal would do too.
- Seen: 100 is at Age 2 and 220 at Age 4. There's no stop, and it says "Set aside 240", with "nothing for payments after Age 4". A year's growth is left out without anyone choosing that.
- Premiums become payments in the same way, though README.md says that they're never an age. `Premium|12|24|36|48`, `2024|90|100|200|220`, `2025|95|100|300` and `2026|110|120` gives 90, 95 and 110 as paid by age 12, no premiums, no stop and no warning. With spaces for the tabs, it's read rightly.

**2. A tail can take away the whole of "What changed", with a reason that's false.** It needs figures near 15 digits.

- Input: `Year|1|2`, `2024|1|9`, `2025|1|1` and `2026|190000000000000`. Leave 2024 out of age 1 to 2, and add a tail of 10%.
- Right: the page ends with a breakdown (SPEC.md), here from 760,000,000,000,000 to 19,000,000,000,001, with a line for the tail and one for the exclusion. Or else it says truly why it can't.
- Seen: "Without your decisions the figures are too large to work out, so there's nothing to compare." But they were worked out without the decisions, and the same screen says "Your decisions lowered the reserve by 740,999,999,999,999." The download leaves out "What changed", and doesn't say so.

**3. Euros are refused when a no-break space comes before the €.** That's how a browser writes them in German or French, so it's what is copied from a web report.

- Input: `Year|12|24|36`, `2024|1.000,00 €|2.000,00 €|2.200,00 €`, `2025|1.000,00 €|3.000,00 €` and `2026|1.200,00 €`, with U+00A0 for each space.
- Right: €2,400, as with plain spaces. The page takes a no-break space between thousands.
- Seen: "“1.000,00 €” in the row for 2024 isn't an amount." Nothing that the member can see is wrong with it.

### For the owner to decide

README.md names these gaps. Each gives a wrong answer with no warning of its cause, though the preview shows how the paste was read.

- **Premiums at the end of short rows** are payments. `Year|12|24|36|Premium`, `2024|100|200|220|400`, `2025|100|300|450` and `2026|120|550` gives 187, for 240.
- **A table on its side** passes. `Age|AY2024|AY2025|AY2026`, `12|100|100|120`, `24|200|300` and `36|220` gives 192, for 240.
- **A column of incurred claims** is an age, among headings with words. `Year|12 months|24 months|36 months|Incurred $000`, `2024|100|200|220|230`, `2025|100|300||400`, `2026|120|||500` and `2027|0` gives 0, for 240.
- **A kept exclusion moves to another year's payments** if the rows have no names and one is added above. The preview still says "Kept: Left Year 2 out of age 1 to 2".

It doesn't name these:

- **Ages that repeat or are out of order** aren't warned of. Paid and incurred side by side, as `Year|12|24|36|12|24|36`, `2024|100|200|220|300|300|300`, `2025|100|300||400|400` and `2026|120|||500`, gives 0.
- **Cents are lost if they all end in 0.** `Year|1|2`, `2025|$100.50|$200.00` and `2026|$33.30` shows $33.3 as paid and $33.0 as the reserve, which is $32.97.
- **A draft that hasn't been used is lost,** with no Undo, if any text is pasted on the page after the dialog is closed.
- **Hundreds of exclusions are slow.** Keeping just the latest five years in each factor, a decision takes about a second at 40 by 40 (595 exclusions). At 60 by 60 (1,485) it takes 8 seconds, and a reload 19.

## 2027-01-08, at 6c7732d

This looks where the review above didn't. The code is the same, so its three bugs are still open. "The rows" are as above, and "the rows with premiums" are `2024|400|100|200|220`, `2025|450|100|300` and `2026|550|120`. Both have a reserve of 240. Each ↵ is a line break inside a cell.

### What was tried

All of it was on the built page, in Chromium.

- 150 generated triangles with decisions of every kind, for the past years' parts in the total and in 1,306 cells, the loss ratios, the shares unpaid and the download's figures. All agreed with a separate model, to within rounding.
- 79 saves that were made by builds of five older versions, and an older version left open in another tab. Each save opened as README.md says, and the older tab overwrote nothing.
- Leaving the page and coming back after another tab had changed the work, a frozen tab, double clicks, and six Undos on offer at once. Nothing was lost.
- 7,680 random actions in two tabs, 6,000 mangled pastes, and pastes of 20,000 rows. None made the page fail.
- About 70 pastes as spreadsheets and reports write them, and PDFs made in dark mode, partway through the steps, and with 40 years.

### Bugs

**1. "£000" or "$000" above the claim years becomes the first age, and every column gets the heading on its left.** Accounts often put their unit there. No box in the dialog puts it right, though "£000s" is read rightly.

- Input: `£000|12 months|24 months|36 months` above the rows. That's refused at first, so tick "First row is ages".
- Right: 100 is at 12 months and 220 at 36 months, and the reserve is 240. The page doesn't stop, since 2024 was observed at every age (SPEC.md).
- Seen: with no warning, 100 is at age "£000" and 220 at 24 months. The page stops for 24 to 36 months, saying "No claim year was observed at both ages". Choosing 1.05 there gives "Set aside 284".
- Premiums and payments change places too, with no box ticked, though README.md says that premiums are never an age. `$000|Premium|12 months|24 months|36 months` above the rows with premiums gives 100, 100 and 120 as the premiums, and 400, 450 and 550 as paid. After choosing 1 at the same stop, it says "Expect to recover 164". The only warning is that the total paid goes down. With `12|24|36` for the ages, it also warns that "$000" is an age.

**2. A heading that takes two lines in its cell gets the paste refused, with a reason that's false.** A spreadsheet copies such a cell in quotes, and the dialog says to copy from one.

- Input: `Year|"Earned↵premium"|12|24|36` above the rows with premiums. It's the same with commas for the tabs.
- Right: 240, as with `Earned premium` on one line. Or else a refusal that names that heading.
- Seen: "A column of amounts has no heading." Every column has one.
- `"Accident↵Year"|12|24|36` above the rows does give 240. But `"Accident`, with its stray quote, becomes a title, and is on the board's paper and in the download.

### For the owner to decide

README.md names these gaps. Each gives a wrong answer with no warning.

- **A row of sums** is a claim year if the years have names such as "AY2024" and its own has a number. `Year|12|24|36`, `AY2024|100|200|220`, `AY2025|100|300`, `AY2026|120` and `Sum 2024-26|320|500|520` gives 141, for 240.
- **A comma inside an amount** splits it, in a list with bare commas. `Year,12,24,36`, `2024,100,200,220`, `2025,100,300` and `2026,1,200` gives 50, for 2,130.
- **A first year can be taken for the ages.** `2023/24|5|12|19`, `2024/25|6|10|11`, `2025/26|7|15` and `2026/27|8` gives 10, for 20.
- **Premiums in thousands** are taken as they stand, and their heading is shown as just "Premium". Paste `Year|Premium ($000)|12|24|36`, `2024|400|$100,000|$200,000|$220,000`, `2025|450|$100,000|$300,000` and `2026|550|$120,000`, and estimate 2026 at 60%. Its reserve is $210, for $210,000. The only hint is a chain ladder loss ratio of 60000.0%.

It doesn't name these:

- **A year whose latest record is missing** isn't warned of, even if a formula failed there. Under `Year|12|24|36`, write 2025's 300 as `#N/A`. 2025 has then "paid so far" 100, a past payment is reserved for, and the total is 264.
- **The paper and the download don't give the rounding unit.** Round the rows to 1,000, and both show every reserve as 0 beside exact payments. The download doesn't say that anything was rounded, and has no †.
