# Kin and Godparents

Browses a village family register in the terminal, from anyone's point of view. It names each relationship by blood, marriage or godparenthood, and shows the chain of people behind it.

    stet build
    tmp/main examples/river.csv

## A short tour
1. Type `anka` and press Enter, to open Ana Ilić's family.
2. Press `p` to pin her. Everyone is now labeled by what they are to her, on every screen.
3. Press `v`, go down to Gornji Brod and press Enter, to see just her relatives there.
4. Press `/`, type `tica` and press Tab. Tijana is Ana's first cousin's wife, and also her second cousin. Go down the ways to see the chain for each.

| Key | What it does |
|-|-|
| ↑ ↓ PgUp PgDn | Move through a list |
| Enter | Open the selected person's family |
| Tab | Open their label, to see the ways and the chains. There, it moves between the two |
| `p` | Pin the selected person |
| `r` | From a family, list the pinned person's relatives |
| `v` | Narrow the relatives to a village |
| `b` | Show only ties by blood, or all ties again |
| `/` | Find someone by name or nickname. Capitals and accents don't matter |
| Esc | Go back |
| `q` | Quit. While typing a name, use Ctrl-Q |

## The register
It's a CSV file in UTF-8, with a row for each person, in any order. It's only read, never changed.

    id,name,nicknames,sex,born,died,village,father,mother,spouses,godparents
    marko,Marko Ilić,,M,1950,,Vrelo,,,nada,
    nada,Nada Ilić,,F,1957,,Vrelo,,,,
    rada,Radmila Marić,Rada,F,1956,,Gornji Brod,,,,
    ana,Ana Ilić,Anka; Nana,F,1979-04-02,,Vrelo,marko,nada,,rada

All eleven headings have to be there, and other columns are ignored. Only `id` and `name` have to be filled in. The last four columns hold ids. Put `;` between several nicknames, spouses or godparents. A marriage needs to be in only one of its two rows. Leave an unknown parent blank, since a row called "unknown" would make all its children siblings. If the file has mistakes, they're listed with their lines, and nothing is shown.

A date is a full one, like `1979-04-02`, or a year alone. Equally close relatives, people in the same part of a family, and namesakes in a search are listed eldest first, by the full date, though the screens show just the year. Someone with only a year comes after those with a full date in that year, and before anyone born in a later year. Someone with no date of birth comes last.

With 24,000 people, pinning someone or opening a label usually takes about a tenth of a second.

## What's proved and what's tested
Proved, for every register:
- A blood tie is marked half exactly when its two lines begin with people who share one parent, and whose other parents are both recorded and differ.
- The part of a chain that's named by a blood word, such as "cousin", has only parents, children and siblings in it.
- No chain that's found by blood, whether the closest or a later one, passes through a godparent or a marriage.
- Narrowing a list to a village keeps everyone in it who lives there, and nobody else.
- Relatives are sorted by the distances that were found for them, whatever their ages, and a family by its parts. Among those who are level in either, nobody is sorted after someone whose date of birth is certainly later. Finding the distances and reading the dates are only tested.

Only tested:
- That every link of a chain is in the register, that the closest way comes first, that every other way is listed once, and that no relative is left out. These are compared with a model that tries every chain, in generated registers of eight people.
- The rest of the order by age: namesakes in a search, where a year alone or no date comes, and equal dates. The whole order of searches, families and narrowed relatives is compared with a model, in generated registers with full dates, years alone and blanks.
- The words of the labels, such as which cousin and how many times removed, and putting them on the screen.
- Reading and refusing registers, finding names, and the keys.
