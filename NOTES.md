# Notes

## Open questions
- Should a game be saved? SPEC.md doesn't call for files, so the program touches none. A game is
  resumed by giving it the same seed and the same lines again.
- Should practice fade? SPEC.md says that it's remembered, so it never does, and a singer who goes
  back to an old part still knows it.

## Rules that must always hold
1. No singer produces a note outside their current range.
2. A singer is pulled onto another part only by someone who stands within earshot and is singing
   that part.
3. Practice belongs to one singer, one song and one part. Switching parts never carries it over, and
   a new child never inherits it.
4. Every singer has one place in the rows, and nobody shares it.
5. I get a term's few rehearsal hours and no more, and an order that's refused costs me nothing.
6. A review describes every passage, and says what really happened in it.
7. The game lasts ten years, with one concert every term, however badly it goes.
