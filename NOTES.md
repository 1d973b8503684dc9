# Notes

## Open questions
- Should a visitor be able to quit? SPEC.md doesn't say. For now q quits, so an exhibit should leave
  that key off its panel, or start the program again when it ends.

## Rules that must always hold
1. Every piece of a child's chromosome comes from exactly one parent, at the same position.
2. Nobody carries a founder's genes without being a descendant.
3. A founder is announced as everybody's ancestor only when every living person descends from them.
4. A line is announced as ended only when nobody alive descends from its founder.
5. Neither announcement is missed or late.
6. Nobody crosses a sea that's closed.
7. A person's ancestors are exactly those of their two parents.
