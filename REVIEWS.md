# Reviews

## 2027-01-09, at 299fff1
One small bug, in finding names. No wrong label, chain or verdict was found.

All of this was tried on the built program, in a terminal:
- 3,000 checks in 75 drawn registers of 26 people, with `?`, blanks and shuffled rows. The verdict, each ground's gravity and the number of doubts all agreed with a separate model of README.md's rules.
- Files with a BOM, CRLF, other encodings, stray quotes, control characters, odd dates and lookalikes of `?`. A file that was doubled, cut short, linked, piped, or replaced while open.
- Names in other scripts, with punctuation, and with each spelling of đ.
- Pinning twice and going back, scrolling the doubts, screens down to 1 by 1, and about 7,000 random keys with resizes. Nothing panicked.
- Four registers of 24,000 people, from sparse to intermarried. The slowest key took a quarter of a second.

The rows below go under the usual headings.

### Bug: a name isn't found when its punctuation is left out

    a,Ana-Marija Ilić,,F,1979,,,,,,
    b,Marija D'Amico,,F,1980,,,,,,
    c,Anamarija Babić,,F,1981,,,,,,

- **Input:** search for `anamarija`, or for `damico`.
- **Right answer:** `anamarija` finds Ana-Marija Ilić and Anamarija Babić, and `damico` finds Marija D'Amico. README.md says of a search that "Capitals, accents and punctuation don't matter".
- **What it did:** `anamarija` lists only Anamarija Babić, with no sign that there's another, though `ana-marija` lists both. `damico` finds nobody, though `d'amico` finds her. Likewise `obrien` doesn't find O'Brien.

### For the owner to decide
These follow the rules as they're written, but could hurt a user. The worst come first.

1. **A blank that isn't a doubt can hide a tie that bars.** Only the couple's and their parents' blanks are doubts. With either set of rows, Vuk and Jelena get "No impediment found" and "There are no doubts". Put `f` as the father of his late wife Ana, and they're Barred, as "wife's sister". Put it as the father of his grandmother Vera, and they're Barred, as "great-aunt". Should a spouse's or a grandparent's blank be a doubt too?

       h,Vuk,,M,,,,?,?,w,
       w,Ana,,F,,1990,,,,,
       f,Marko,,M,,,,?,?,,
       s,Jelena,,F,,,,f,?,,

   And for the grandmother:

       h,Vuk,,M,,,,?,m,,
       m,Nada,,F,,,,?,g,,
       g,Vera,,F,,,,,,,
       f,Marko,,M,,,,?,?,,
       s,Jelena,,F,,,,f,?,,

2. **Two ditto marks, typed by hand, silently join two rows.** CSV takes all that's between them for one cell. These rows open with no warning, but Cana is gone, Bosa has lost her mother, and her village is the swallowed text. Should a village with a line break in it be refused?

       a,Ana,,F,,,Vrelo,,,,
       b,Bosa,,F,,,",,a,,
       c,Cana,,F,,,",,,,

3. **The check's screen doesn't say what it leaves out.** A couple with `?` for all their parents get "No impediment found" and "There are no doubts", even if one died in 1900 and the other was born in 2020. Only README.md warns of unknown parents, sex, ages and deaths.
4. **A mistyped id can pass without a warning.** A mother born in 1990 with a son born in 1950 is accepted, as NOTES.md says. So is a father called "unknown", whose children are then Barred as brother and sister.
5. **At 80 columns, the introduction can lose the one parent who tells namesakes apart:** "Aleksandra Stanojević of Gornji Brod, daughter of an unknown father and Radmi…".
6. **A chain doesn't tell `?` from a blank.** It says "no father is recorded for either" of two whose fathers are `?`, which reads as something still to ask.
7. **Neither `q` nor Ctrl-Q quits while the menu of villages is open.** Esc closes the menu, and Ctrl-C works.

## 2027-01-09, at b858a2f
A second look, where the review above didn't go. No new bug was found. Its bug is still there: `anamarija` misses Ana-Marija Ilić.

All of this was tried on the built program, in a terminal:
- Every way between 120 pairs, in 30 drawn registers of 11 people with `?`, blanks, unrecorded sexes and shuffled rows. The words, order and count of all 2,246 ways agreed with a separate model.
- The mouse and pasting, and 15,000 random clicks, scrolls, pastes and keys. Nothing panicked. SIGTERM and SIGHUP put the terminal back, and closing the terminal ends the program.
- Going back to a scrolled list or chain, narrowing or pinning from far down a list, and opening the pinned person's own label.
- Labels too long for their space, which end in "…", long names, line breaks in cells, and narrow or short screens.
- Names and villages with separate accents, joined letters such as ǉ, and lookalike letters. The line of a mistake after empty rows and a cell of two lines. Files with bare CRs or a `sep=;` line, which are refused.
- Three simulated parishes of about 25,000 people, with large families and many who married in. Pinning someone or opening a label took about a tenth of a second or less.

### For the owner to decide
These are besides the seven above. They follow the rules as they're written, and the worst come first. The rows go under the usual headings.

1. **A death in the future clears a married person.** Vuk and Jelena get "No impediment found" and "There are no doubts", and the check doesn't mention Ana. With her `died` blank, it's "Can't tell". Should a date that hasn't come yet be refused?

       h,Vuk,,M,,,,?,?,w,
       w,Ana,,F,,2090,,?,?,,
       s,Jelena,,F,,,,?,?,,

2. **There's no way to record a death whose year nobody knows.** A `?` under `died` is refused. With a blank, each check of the widower says "Vuk is married to Ana", and he can't be cleared unless a year is made up. Should `?` be allowed there, as it is for a parent?
3. **A person who is entered twice, under two ids, passes without a warning.** Here Nada has the same name, year and husband in both rows, and her daughters Ana and Bosa are called half-sisters. That could easily happen when six villages' books are copied into one file.

       f,Marko,,M,,,,?,?,,
       m1,Nada,,F,1957,,,?,?,f,
       m2,Nada,,F,1957,,,?,?,f,
       a,Ana,,F,,,,f,m1,,
       b,Bosa,,F,,,,f,m2,,

4. **A search can miss a name that looks or reads the same.** `djordje` finds Đorđe Ilić, but not Ðorðe Marić, who is written with the Icelandic Ð and ð (U+00D0 and U+00F0), though `đorđe` finds both. Neither finds Ђорђе Бабић, in Cyrillic. Likewise Ušće and Ушће are two villages, and so are Gornji Brod and Gornji-Brod, so narrowing to one leaves out the other's people.
5. **On a narrow screen, a chain loses its names first.** At 56 columns they have five letters each, and at 50 they're just "…", while the years and villages stay whole.
6. **Rows that stand for unknown parents make labels slow.** README.md warns against such rows, but only since they make false siblings. With one such couple as the parents of 3,335 of 25,000 people, opening a label took 3 to 8 seconds.
