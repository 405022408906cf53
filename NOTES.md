# Notes

## Open questions about the spec
- **Which view is dated?** The spec doesn't say. Here it's always the oldest, of 1900.
- **How exact is "when it was torn down"?** Sketches can only place that between two of them. Here
  the years in which sketches were drawn are known, though not which sketch is from which year, and
  an answer gives the first and last of those years in which each building stood.
- **Should a game be saved?** The spec doesn't ask for it, so nothing is. A box's level and number
  deal the same puzzle again.

## Rules that must always hold
1. If my answer reproduces every sketch exactly, it's accepted, whatever history the box was made
   from. If it doesn't, it isn't, and the marks show just where it differs.
2. A nearer building hides a farther one, and nothing else hides it.
3. Each building stands in one place for one unbroken span, and no two are on a lot at the same time.
4. The game never tells me that a building was absent when it could have been hidden.
5. Sorting never loses or repeats a sketch, and the dated one stays put.
6. Every box can be solved, and its order can be worked out without guessing.
