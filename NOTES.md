# Notes

## Open questions about the spec
- **What does a register look like?** The spec gives no format. It's a CSV file with a row for each person, so that it can be kept in a spreadsheet.
- **Which tie is "closest"?** The one with the fewest steps. A parent, a child, a full sibling or a spouse is one step, and a godparent or a godchild is three. So a wife is a wife before she's a cousin, and an aunt is an aunt before she's a godmother. Between equals, the one with fewer links outside blood wins. This isn't canon law's count of degrees.
- **Which village is "next"?** A register has no map, so he can narrow to any one village. They're offered in the order in which the register first names them.

## Rules that must always hold
1. Nobody is called a half-brother or half-sister (or a half-uncle, or a half cousin) unless the other parents are both recorded, and differ.
2. A tie that passes through a godparent is never called a blood tie, and never shows among blood relatives.
3. When two people are related in several ways, the closest comes first.
4. The other ways are all still there, each once.
5. A label says what its chain shows, and every link of that chain is in the register.
6. Narrowing to a village shows all the relatives who live there, and nobody else.
7. A register that contradicts itself is refused, with the line to mend, and is never guessed at. The file is never changed.
