# Kin and Godparents

Browses a village family register in the terminal, from anyone's point of view. It names each relationship by blood, marriage or godparenthood, and shows the chain of people behind it.

    stet build
    tmp/main examples/river.csv

## A short tour
1. Type `anka` and press Enter, to open Ana Ilić's family.
2. Press `p` to pin her. Everyone is now labeled by what they are to her, on every screen.
3. Press `v`, go down to Gornji Brod and press Enter, to see just her relatives there.
4. Press `/`, type `tica` and press Tab. Tijana is Ana's first cousin's wife, and also her second cousin. Go down the ways to see the chain for each.
5. Press `/`, type `bojan`, and press Enter and then `m`. Ana can't marry him, since he's her son's godfather.

| Key | What it does |
|-|-|
| ↑ ↓ PgUp PgDn | Move through a list |
| Enter | Open the selected person's family |
| Tab | Open their label, to see the ways and the chains. There, it moves between the two |
| `m` | Check the two people whom Tab would open, or those of an opened label, before a wedding |
| `p` | Pin the selected person |
| `r` | From a family, list the pinned person's relatives |
| `v` | Narrow the relatives to a village |
| `b` | Show only ties by blood, or all ties again |
| `/` | Find someone by name or nickname. Capitals, accents and punctuation don't matter, and đ may be typed as d or dj |
| Esc | Go back |
| `q` | Quit. While typing a name, use Ctrl-Q |

In a search, `anamarija` finds Ana-Marija. Words with a space between them aren't joined, so it doesn't find Ana Marija, while `ana marija` finds both.

## Checking a couple
Press `m` in a family, in a list of relatives or on an opened label. A check weighs all the ways between the two, however the relatives are narrowed, and each rule goes in both directions.

| Ground | Bars the marriage | Needs a dispensation |
|-|-|-|
| Blood | A direct line of any length, or degree 4 or less | Degree 5 to 7 |
| Marriage: one has married a blood relative of the other, and the degree is that blood tie's | A direct line of any length, or degree 2 | Degree 3 or 4 |
| Godparenthood, which has no degrees | One is the godparent of the other, or of the other's child | One's parent is the other's godparent |

The degree is the number of generations that a tie spans: 1 for a mother, 2 for a sister, 3 for a niece and 4 for a first cousin. Half ties count like full ones, and a direct line is that of an ancestor and a descendant. A marriage still counts after a death, and having a child together isn't a marriage. Nothing else is an impediment.

**A church's own limits may differ. The couple's sex, ages and deaths aren't checked.**

A check also lists the doubts to ask the family about:
- There's a blank for the father or the mother of one of the couple, of one of their parents or grandparents, or of anyone whom either has married, living or dead. A parent who is marked `?` counts as recorded, and isn't a doubt.
- One of the couple is married to a third person with no recorded death. The register doesn't record divorces.

**Nobody else's blank is a doubt,** though it may still hide a tie. A great-grandparent's blank can hide a second cousin once removed, who needs a dispensation, and a late wife's mother's can hide the wife's grandmother, who is barred.

The verdict is "Barred" if any tie bars, or else "Needs a dispensation" if any needs one, or else "Can't tell" if there's a doubt, or else "No impediment found". Each ground shows its gravest tie, and of equally grave ones the closest. Go through the grounds to see each tie's chain. Tab moves on to the chain and then to the doubts, which both scroll.

## The register
It's a CSV file in UTF-8, with a row for each person, in any order. It's only read, never changed.

    id,name,nicknames,sex,born,died,village,father,mother,spouses,godparents
    marko,Marko Ilić,,M,1950,,Vrelo,,,nada,
    nada,Nada Ilić,,F,1957,,Vrelo,,,,
    rada,Radmila Marić,Rada,F,1956,,Gornji Brod,,,,
    ana,Ana Ilić,Anka; Nana,F,1979-04-02,,Vrelo,marko,nada,,rada

All eleven headings have to be there, in the first row that isn't empty. Other columns are ignored, and so is a row that has nothing in these eleven. Only `id` and `name` have to be filled in. The last four columns hold ids. Put `;` between several nicknames, spouses or godparents, and never inside an id. A comma doesn't separate them. A marriage needs to be in only one of its two rows. If the file has mistakes, they're listed with their lines, and nothing is shown. A mistake in the form of the CSV, such as a row with a cell too few or a ditto mark, is reported by itself.

**Don't use ditto marks.** Write the village or the name out again, since CSV takes all that's between two `"` for one cell, and would join their rows. So a cell of several lines is refused, on the line where it begins, if it has ten or more of the file's separators and both begins and ends with a separator or a line break, spaces aside. That goes for any column. A mark that shares its cell with other text, as in `" Ilić`, may not be noticed.

If you can't name a father or a mother, there are two things to put in the cell:
- **Leave it blank** if you haven't found out yet. Checks of that person, their children, their grandchildren and their spouses will remind you to ask the family.
- **Write `?`** if you've asked and there's nothing more to learn, as when a baptism says "father unknown". Checks stop asking, and the person is introduced as, say, "son of an unknown father and Vera Babić".

A `?` ties nobody to anybody, so "No impediment found" says nothing of ties through an unknown parent. Two children of one mother, where either's father is `?`, may still be full or half siblings. The `?` has to be alone in its cell, apart from spaces, and it can't be an id, a spouse or a godparent. Don't add a row called "unknown", since that would make all its children siblings.

Villages whose names differ only by capitals or accents are one village, shown as it's first spelled. So "Usce" is Ušće, and đ counts as d, though not as dj. Two real villages that differ only by an accent need more in their names to tell them apart.

If someone has died and you don't know the year, write `?` alone under `died`. It counts as a recorded death in a check, and the years are shown as "1957–?", or as "?–?" with no date of birth. A `?` under `born` is refused, so leave that blank.

A date is a full one, like `1979-04-02`, or a year alone. Equally close relatives, people in the same part of a family, and namesakes in a search are listed eldest first, by the full date, though the screens show just the year. Someone with only a year comes after those with a full date in that year, and before anyone born in a later year. Someone with no date of birth comes last.

Some slips aren't noticed, so look out for them yourself:
- **Dates that disagree or lie in the future** aren't refused. A spouse's death that's mistyped as 2090 counts as a recorded death.
- **A person who's entered twice,** under two ids, is taken for two people. That can make full sisters half-sisters, or hide a tie.
- **Cyrillic and Latin spellings** are different. `djordje` doesn't find Ђорђе, and Ušće and Ушће are two villages.

With 24,000 people, pinning someone or opening a label usually takes about a tenth of a second, and a check takes less.

## What's proved and what's tested
The proofs begin with the register as it was read, and end at the lists, labels and checks that are handed to the screen. They hold for registers of any size, but know only of the ties that are recorded. They don't show that a search ends, or that nothing panics.

A *way* is a chain that has nobody twice, and doesn't take two steps in a row within one couple and their children. So "father's wife" isn't a way to one's own mother. *Closest* means the fewest steps, then the fewest links outside blood, and then the fewest generations, as NOTES.md counts them. That isn't canon law's count of degrees.

Proved:
- **The register.** Each tie is held once, and for both of its people.
- **Ties.** A person's direct ties are just those that the recorded fathers, mothers, spouses and godparents give, each once and of the right kind. A `?` gives none.
- **Chains.** The chain behind a label is a way, and every link of every way is in the register.
- **The closest first.** Anyone whom a chain reaches from the pinned person has a label. It's for their closest chain, which is also the first of their ways. The "Family" column and a check needn't show the closest: one gives a person's role, and the other the gravest tie.
- **The other ways.** They come closest first, each once, and none is skipped. Selecting the last finds more, if there are any. They're only said to be all found when they are.
- **Blood.** Blood relatives have an ancestor in common, or one is the other's. A way is described as "by blood" just when it has only parents, children and siblings, so never through a godparent or a marriage.
- **"; also".** A blood relative of the pinned person is always labeled with their closest blood tie, either first or after "also". Nothing else follows "also".
- **Generations.** Of two ties by blood, the one that spans fewer generations is the closer.
- **Half.** A label has the word "half" just when its chain goes up to a parent and down again between two children whose other parents are both named and differ.
- **Cousins and other kin.** The generations up to a common ancestor and down again are counted rightly, and the register has that ancestor. Turning the two counts into "second cousin once removed" is only tested.
- **Relatives.** The list has each of the pinned person's relatives once, closest first, and nobody else. Narrowed to blood or to a village, it has just those who fit. A new pin opens it with no narrowing. Which spellings are one village is only tested.
- **Families.** A family has the person, their direct ties and their parents' other children, once for each role, and nobody else.
- **Age.** Among equally close relatives, or in one part of a family, nobody comes after someone who was certainly born later.
- **Impediments.** Each ground shows the gravest way between the two, and of equally grave ones the closest, with the degree and gravity that the table gives it. A ground has no impediment only if none of their ways is one.
- **The verdict.** It's never milder than any way calls for, nor graver than the ties that are shown. One's own parent, brother or sister, full or half, is always barred. With no impediment, it's "Can't tell" just when there's a doubt.
- **Doubts.** A check has each of the doubts described above once, and no others. So if one of the couple, or a parent, grandparent or spouse of one, has a blank for a father or a mother, the verdict is never "No impediment found". A `?` is never a doubt, and nor is anyone else's blank.
- **Either pin.** The verdict is the same whichever of the two is pinned.

The proofs that either pin gives the same verdict, and that a check's chains are ways, suppose that nobody is their own ancestor. Refusing such a register is only tested.

Checked as the program runs:
- As each tie is added to the register, that it isn't to oneself, and that a father isn't a woman or a mother a man. The proofs rely on that check. The reader refuses such a file first, which is only tested.
- The program may only read the file that it's given, by the limits in package.stet.

Only tested:
- Reading a register, and refusing one, which includes anyone being their own ancestor. On generated sheets of six rows, a model gives each mistake and its line, or else each sex, each tie, each person's years and each parent or death that's marked `?`. Other columns, empty rows, ditto marks and cells with separators in them are generated too, and so are the capitals, accents and spaces that leave a village the same one. Dates, names, odd ids and the other forms of CSV have fixed cases.
- The words of a label, apart from "half". They're compared with a model for every chain in generated registers of eight people, and for two lines of descent out to 13th cousins. The remarks in a chain have fixed cases, with one for each mix of a name, a `?` and a blank as two siblings' other parent, and generated ones for half siblings.
- That a check asks about enough people's blanks. In generated registers, no one blank clears a couple who are barred by blood or marriage outside a direct line.
- The keys and the drawing: that a key opens the right person's family, label or check, and asks for the right scope and village, that going back shows no earlier pin's list or check, and that the screen shows what was worked out. Under generated keys, the rows, counts, labels, chains and checks are read back from the screen and compared with the model. That includes which parent a doubt says is missing. The line that introduces a person has a fixed case for each mix of a name, a `?` and a blank.
- The rest of the order: which part of a family someone is in and which part comes first, namesakes in a search, where a year alone or no date comes, and equal dates. It's compared with a model, in generated registers with full dates, years alone and blanks.
- Finding names, with fixed cases, and generated ones for spaces, punctuation that's changed or left out, and the spellings of đ.
- That the searches end, and soon. The built program is run on 24,000 people, and on a line of 20,000 generations. Finding the ways is also tried for someone with thousands of children, spouses or godchildren, and a check for someone with thousands of spouses.
