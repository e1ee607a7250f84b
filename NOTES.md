# Notes

## Rules that must always hold
1. Nobody is called a half-brother or half-sister (or a half-uncle, or a half cousin) unless the other parents are both named, and differ. A `?` names nobody.
2. A tie that passes through a godparent is never called a blood tie, and never shows among blood relatives.
3. The closest comes first, among the ways between two people and in a list of relatives, whatever anyone's age. Of two ties by blood, that's the one that spans fewer generations, whoever is pinned and whatever the order of the rows.
4. When two people are related in several ways, the ways after the closest are all still there, each once.
5. Of two people who are otherwise level in a list, the one whom the register shows to be older comes first, whatever the order of its rows. They're level if they're equally close on all three counts below, in the same part of a family, or namesakes who fit a search equally well.
6. Every label and every impediment has a chain whose links are all in the register. A label says what its chain shows, and an impediment has its chain's true ground and degree.
7. Narrowing to a village shows all the relatives who live there, with or without the accents in its name, and nobody else.
8. A name is found whether its đ is typed as đ, d or dj, and whether or not its punctuation is typed.
9. A check's verdict is never milder than some tie in the register calls for, however many closer ties there are, and it's the same whichever of the two is pinned.
10. For the couple, their parents, their grandparents and anyone whom either of the couple has married, every blank father or mother is a doubt, and no `?` is.
11. A register that contradicts itself is refused, with the line to mend, and is never guessed at. The file is never changed.
12. Two ditto marks that stand alone in their cells never join rows without a word.

## Other rules

### The register
- Its cells may be separated by commas, semicolons, tabs or bars, whichever the headings are.
- It's refused for a blank or repeated id, an id that has a `;` or is `?`, a `?` among spouses or godparents, a blank name, an unreadable sex or date, a tie to oneself or to an id that's nobody's, a female father or a male mother, or someone who is their own ancestor. People who would be each other's ancestors are named together, on the first of their lines.
- Under `father` or `mother`, anything but a blank or a lone `?` is an id, even `??`.
- A blank sex is filled in for anyone who's named as a father or a mother.
- Villages whose names differ only in the size or kind of their spaces, or by invisible characters, are one village. Joined letters, curly apostrophes and long dashes count as plain ones, so æ is ae.

### Closeness and order
- The closest tie is the one with the fewest steps. A parent, a child, a full sibling or a spouse is one step, any other sibling is two, and a godparent or a godchild is three. So a wife is a wife before she's a cousin, and an aunt is an aunt before she's a godmother. Between equals, the one with fewer links outside blood wins, and then the one that spans fewer generations. A link between parent and child spans one, a link between full siblings two, and any other none.
- "Closer" means just that in a label, after "also", among the ways and in the list of relatives. So a daughter comes before a brother, and a granddaughter before a nephew. A family goes by its parts instead, with brothers before daughters.
- Ways are found ten at a time, with no limit. Equally close ones come in no promised order.
- People who are level and have the same date, the same year alone or no date are in the order of their rows. But in a family, a father comes before a mother, full siblings before a father's other children, and those before a mother's. Godparents come as their cell names them, and spouses and children's other parents as the register first ties them.

### Labels and chains
- Anyone whom a chain reaches, however long, is a relative, living or dead. A marriage still ties two people after a death or a remarriage. Anyone else is labeled "no known tie".
- Labels follow the chain and use the recorded sex: "sister's husband", "father's wife" and "daughter's godmother". A label says "child" or "sibling" if the sex isn't recorded.
- Parents with no recorded marriage are each other's "child's mother" and "child's father". That's as close as a marriage, and is neither blood nor marriage.
- Two people with one parent in common, where either's other parent is blank or `?`, are plain brothers or sisters, and their chain says that it may be full or half. For a `?` it says "the father is unknown for Uroš Savić", or "for both", and for a blank "no father is recorded for Uroš Savić", or "for either". With one of each, the `?` comes first.

### Searching
- A đ counts as either d or dj, one way throughout a word, whether it's typed or is in a name or a nickname. Either is as good a fit. A plain d and a plain dj stay different, so "nada" doesn't find Nadja.
- A word with punctuation inside it counts both as its parts and as one word, and either is as good a fit. It's still sorted by its parts, so Ana-Marija Ilić is a namesake of Ana Marija Ilić, and comes before Anamarija Ilić whoever is older.
- Đorđe Marić and Djordje Marić are namesakes, so a search lists them together, eldest first, where "Dorde Maric" would come.

### The screens
- The line that introduces the selected person gives the father first, and leaves out a blank: "son of an unknown father and Vera Babić", or "son of an unknown mother". With `?` in both cells, it's "whose parents are unknown". An unknown parent has no row in a family.
- A register has no map, so "the next village" is any one that's picked from a menu. They're offered in the order in which the register first names them. A person has at most one village, and someone with none is listed only under "All villages".
- Until someone is pinned, a family's labels open from the point of view of the person whose family it is. While someone is pinned, Tab opens what a person is to the pin.
- A new pin drops the earlier pin's lists, chains and checks from the screens that Esc goes back to.
- A check opens with its gravest tie selected, or the first of them if several grounds are as grave. It gives people's years after their names, to tell namesakes apart.
- Someone with both parents blank is one doubt, and otherwise a doubt names just the blank one. Blanks are listed for the couple, their parents, their grandparents and their spouses, in that order. The marriages come last.
