# Notes

## Open questions
- **What is an "entry"?** A baptism names three people, yet an entry belongs to at most one. So here
  a *record* (a baptism, a marriage, a burial or a census return) has one *entry* for each person
  whom it names.
- **Who sets "a few searches a day", and "the close"?** Here any member may open a *study*, which is
  one invented family with its own allowance and deadline, and any member may join it.

## Rules that must always hold
1. An entry belongs to at most one person in my tree.
2. Nobody in my tree is their own ancestor.
3. My warnings come only from records that I hold, and never give away the rest.
4. My score never demands a relationship for which no record survived.
5. Nobody gets more searches in a day than the study allows.
6. Nobody sees the real family before the close, and no tree changes after it.
7. Nobody else can see or change my searches or my tree.
