# Kin and Godparents

This program is for a priest who has to know how the people of his villages are connected. It reads a register of births, marriages and godparents, and shows it from anyone's point of view. It names each relationship by blood, marriage or godparenthood, shows the chain of people behind it, and checks a couple before a wedding. It runs in a terminal, and never changes the register.

## A short tour
Run these two commands in this folder. The first builds the program, which needs Stet. The second opens a sample register of six river villages. To open your own, give its file instead.

    stet build
    tmp/main examples/river.csv

1. Type `anka` and press Enter, to open Ana Ilić's family.
2. Press `p` to pin her. Everyone is now labeled by what they are to her, on every screen.
3. Press `v`, go down to Gornji Brod and press Enter, to see just her relatives there.
4. Press `/`, type `tica` and press Tab. Tijana is Ana's first cousin's wife, and also her second cousin. Each of these is one *way* in which they're related. Go down the ways to see the chain of people for each.
5. Press `/`, type `bojan`, and press Enter and then `m`, to check the two before a wedding. Ana can't marry him, since he's her son's godfather. The check begins like this:

       Ana Ilić (1979) and Bojan Lazić (1981)
       Barred
       Blood          second cousin                   degree 6, needs a dispensation
       Marriage       no impediment
       Godparenthood  son's godfather                                           bars

6. Press `q` to quit.

## The keys
| Key | What it does |
|-|-|
| ↑ ↓ PgUp PgDn | Move through a list |
| Enter | Open the selected person's family |
| Tab | Open their label, to see the ways and the chains. There, it moves between the two |
| `m` | Check the two people whom Tab would open, or those of an opened label, before a wedding |
| `p` | Pin the selected person |
| `r` | From a family, list the pinned person's relatives |
| `v` | Narrow the relatives to a village |
| `b` | Show only ties by blood, or all ties again |
| `/` | Find someone by name or nickname. Capitals, accents and punctuation don't matter, and đ may be typed as d or dj |
| Esc | Go back |
| `q` | Quit. While typing a name, use Ctrl-Q. If the menu of villages is open, close it first with Esc |

In a search, `anamarija` finds Ana-Marija. Words with a space between them aren't joined, so it doesn't find Ana Marija, while `ana marija` finds both.

## Checking a couple
Press `m` in a family, in a list of relatives or on an opened label. A check weighs all the ways between the two, however the relatives are narrowed, and each rule goes in both directions.

| Ground | Bars the marriage | Needs a dispensation |
|-|-|-|
| Blood | A direct line of any length, or degree 4 or less | Degree 5 to 7 |
| Marriage: one has married a blood relative of the other, and the degree is that blood tie's | A direct line of any length, or degree 2 | Degree 3 or 4 |
| Godparenthood, which has no degrees | One is the godparent of the other, or of the other's child | One's parent is the other's godparent |

The degree is the number of generations that a tie spans: 1 for a mother, 2 for a sister, 3 for a niece and 4 for a first cousin. Half ties count like full ones, and a direct line is that of an ancestor and a descendant. A marriage still counts after a death, and having a child together isn't a marriage. Nothing else is an impediment.

**A church's own limits may differ. The couple's sex, ages and deaths aren't checked.**

A check also lists the doubts to ask the family about:
- There's a blank for the father or the mother of one of the couple, of one of their parents or grandparents, or of anyone whom either has married, living or dead. A parent who is marked `?` counts as recorded, and isn't a doubt.
- One of the couple is married to a third person with no recorded death. The register doesn't record divorces.

**Nobody else's blank is a doubt,** though it may still hide a tie. A great-grandparent's blank can hide a second cousin once removed, who needs a dispensation, and a late wife's mother's can hide the wife's grandmother, who is barred.

The verdict is "Barred" if any tie bars, or else "Needs a dispensation" if any needs one, or else "Can't tell" if there's a doubt, or else "No impediment found". Each ground shows its gravest tie, and of equally grave ones the closest. Go through the grounds to see each tie's chain. Tab moves on to the chain and then to the doubts, which both scroll.

## The register
It's a CSV file in UTF-8, with a row for each person, in any order. It's only read, never changed.

    id,name,nicknames,sex,born,died,village,father,mother,spouses,godparents
    marko,Marko Ilić,,M,1950,,Vrelo,,,nada,
    nada,Nada Ilić,,F,1957,,Vrelo,,,,
    rada,Radmila Marić,Rada,F,1956,,Gornji Brod,,,,
    ana,Ana Ilić,Anka; Nana,F,1979-04-02,,Vrelo,marko,nada,,rada

All eleven headings have to be there, in the first row that isn't empty. Other columns are ignored, and so is a row that has nothing in these eleven. Only `id` and `name` have to be filled in. The last four columns hold ids. Put `;` between several nicknames, spouses or godparents, and never inside an id. A comma doesn't separate them. A marriage needs to be in only one of its two rows. If the file has mistakes, they're listed with their lines, and nothing is shown. A mistake in the form of the CSV, such as a row with a cell too few or a ditto mark, is reported by itself.

**Don't use ditto marks.** Write the village or the name out again, since CSV takes all that's between two `"` for one cell, and would join their rows. So a cell of several lines is refused, on the line where it begins, if it has ten or more of the file's separators and both begins and ends with a separator or a line break, spaces aside. That goes for any column. A mark that shares its cell with other text, as in `" Ilić`, may not be noticed.

If you can't name a father or a mother, there are two things to put in the cell:
- **Leave it blank** if you haven't found out yet. Checks of that person, their children, their grandchildren and their spouses will remind you to ask the family.
- **Write `?`** if you've asked and there's nothing more to learn, as when a baptism says "father unknown". Checks stop asking, and the person is introduced as, say, "son of an unknown father and Vera Babić".

A `?` ties nobody to anybody, so "No impediment found" says nothing of ties through an unknown parent. Two children of one mother, where either's father is `?`, may still be full or half siblings. The `?` has to be alone in its cell, apart from spaces, and it can't be an id, a spouse or a godparent. Don't add a row called "unknown", since that would make all its children siblings.

Villages whose names differ only by capitals or accents are one village, shown as it's first spelled. So "Usce" is Ušće, and đ counts as d, though not as dj. Two real villages that differ only by an accent need more in their names to tell them apart.

If someone has died and you don't know the year, write `?` alone under `died`. It counts as a recorded death in a check, and the years are shown as "1957–?", or as "?–?" with no date of birth. A `?` under `born` is refused, so leave that blank.

A date is a full one, like `1979-04-02`, or a year alone. Equally close relatives, people in the same part of a family, and namesakes in a search are listed eldest first, by the full date, though the screens show just the year. Someone with only a year comes after those with a full date in that year, and before anyone born in a later year. Someone with no date of birth comes last.

Some slips aren't noticed, so look out for them yourself:
- **Dates that disagree or lie in the future** aren't refused. A spouse's death that's mistyped as 2090 counts as a recorded death.
- **A marriage between close kin** isn't refused, since one bad entry in an old book mustn't keep the register from opening.
- **A person who's entered twice,** under two ids, is taken for two people. That can make full sisters half-sisters, or hide a tie.
- **Cyrillic and Latin spellings** are different. `djordje` doesn't find Ђорђе, and Ušće and Ушће are two villages.

With 24,000 people, pinning someone or opening a label usually takes about a tenth of a second, and a check takes less.

## What's proved and what's tested
When a rule is *proved*, the computer has shown that it holds for every register, of any size. When it's only *tested*, it held in all the examples that were tried, and could still fail in another.

In short, it's proved that the program finds the right relatives, chains and verdict in the register as it was read. Reading your file, finding a name, choosing most of a label's words and putting it all on the screen are only tested. And no proof knows of a tie that the register doesn't record.

Two words have an exact meaning here. A *way* is a chain that has nobody twice, and doesn't take two steps in a row within one couple and their children. So "father's wife" isn't a way to one's own mother. The *closest* way has the fewest steps, then the fewest links outside blood, and then the fewest generations, as NOTES.md counts them. That isn't canon law's count of degrees.

### What's proved about a wedding
The program says that a ground has no impediment only if none of the ways between the couple is one. Otherwise it gives the gravest way, and of equally grave ones the closest, with the degree and gravity from the table above.

The verdict is never milder than any way calls for, and never graver than the ties that are shown. One's own parent, brother or sister, full or half, is always barred. When there's no impediment, the verdict is "Can't tell" if there's a doubt, and "No impediment found" if there isn't.

A check has each of the doubts described above once, and no others. So a couple is never cleared while either of them, or a parent, grandparent or spouse of either, has a blank for a father or a mother. A `?` is never a doubt, and nor is anyone else's blank.

The verdict is the same whichever of the two is pinned, and each chain in a check is a way. These two proofs suppose that nobody in the register is their own ancestor. The program refuses such a register, but that's only tested.

### What's proved about labels and chains
The program holds each tie once, and for both of its people. A person's immediate ties, those with nobody in between, are just the ones that the recorded fathers, mothers, spouses and godparents give, each once and of the right kind, and a `?` gives none. The chain behind a label is a way, and every link of every way is in the register.

Anyone whom a chain reaches from the pinned person has a label. It's for their closest chain, which is also the first of their ways. The other ways follow, closest first and each once, and none is skipped. Selecting the last finds more if there are any, and they're only said to be all found when they are. The "Family" column and a check needn't show the closest way, since one gives a person's role and the other the gravest tie.

A tie through a godparent or a marriage is never described as "by blood". Those words are used just when a way has only parents, children and siblings. Blood relatives have an ancestor in common, or one is the other's ancestor. Of two ties by blood, the one that spans fewer generations is the closer.

A blood relative of the pinned person is always labeled with their closest tie by blood. If another kind of tie comes first, the tie by blood follows it, as in "husband; also second cousin". Nothing else ever follows "also".

A label has the word "half" just when its chain goes up to a parent and down again, between two children whose other parents are both named and differ. For cousins and other kin, the generations up to a common ancestor and down again are counted rightly, and the register has that ancestor. Turning those two counts into words such as "second cousin once removed" is only tested.

### What's proved about the lists
The list of relatives has each of the pinned person's relatives once, closest first, and nobody else. When it's narrowed to blood or to a village, it has just those who fit, and a new pin opens it with no narrowing. Which spellings are one village is only tested.

A family has the person, their immediate ties and their parents' other children, once for each role, and nobody else. In one part of a family, and among equally close relatives, nobody comes after someone who was certainly born later.

### What's checked as the program runs
As each tie is added to the register, the program checks that it isn't to oneself, that a father isn't a woman and that a mother isn't a man. The proofs rely on that check. A file with such a mistake should be refused before it gets that far, but that's only tested.

The program is also kept from reading any file but the one that it's given, by the limits in package.stet.

### What's only tested
Some tests are examples written by hand. Others make up many small registers at random, and compare the program's answers with those of a *model*, which is a slow and simple version that was written separately.

**Reading the file is only tested.** On random sheets of six rows, a model says which mistakes should be reported, and on which lines. If there are none, it gives each person's sex, ties and years, and each parent or death that's marked `?`. Random tests also try other columns, empty rows, ditto marks, cells with separators in them, and the spellings of a village. Dates, names, odd ids and the other forms of CSV have examples.

**Finding a name is only tested.** There are examples, and random tests of spaces, of punctuation that's changed or left out, and of the spellings of đ.

**The words of a label are only tested,** apart from "half". They're compared with a model for every chain in random registers of eight people, and for two lines of descent out to 13th cousins. The remarks in a chain have examples, and those on half siblings have random tests too. For those remarks, and for the line that introduces a person, there's an example of each mix of a name, a `?` and a blank.

**It's only tested that a check asks about enough people.** In random registers, no one blank clears a couple who are barred by blood or marriage outside a direct line.

**The rest of the order is only tested.** That means which part of a family someone is in, which part comes first, the order of namesakes in a search, and where a year alone, an equal date or no date comes. It's compared with a model in random registers.

**The keys and the screen are only tested.** The proofs don't show that a key opens the right family, label or check, that it narrows the list as you asked, or that the screen shows what was worked out. So tests press random keys, read back the rows, counts, labels, chains and checks, and compare them with a model. That includes which parent a doubt says is missing. Tests also see that going back shows no earlier pin's list or check.

**It's only tested that the program answers soon, and doesn't crash.** The proofs don't even show that a search ends. The built program is run on 24,000 people, and on a line of 20,000 generations. Finding the ways is also tried for someone with thousands of children, spouses or godchildren, and a check for someone with thousands of spouses.
