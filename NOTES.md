# Notes

## Open questions about the spec
- **May `multiply_into` give up "allocates nothing", to use all cores?** It's taken not to, since the README promises that and a caller's own `claim never allocates` can rest on it. Stet counts any parallel loop as allocating. So `multiply` uses all cores, and is about three times as fast on a large matrix. To change that, drop the claim and have `multiply_into` make the same two calls as `multiply`.
- **Do calls with only a few load patterns matter?** They're taken not to, since the spec speaks of thousands. `multiply_many` takes a whole batch's time on one core, so with two inputs it's about five times as slow as calling `multiply` twice on four cores. It could take a few inputs one at a time, but where to switch depends on the machine.
- **What is the "reordering limit"?** It's taken to be a distance: no row may end up more than `max_move` places from where it began. Long rows are set aside first, so they don't count as places.
- **What are the "candidates"?** A candidate cuts the rows into windows, and sorts each window longest row first. A window has 8, 16, 32, … rows and starts at a multiple of its size. One of 8 rows is a single slice, so it is left unsorted. Each part of the matrix can have its own size of window. So "least padding" is among these, and not among all permutations.
- **How long is "very long"?** By default, more than 8 times the mean length of the rows that have entries. The caller can give another length.
- **What if an integer product doesn't fit in 64 bits?** The call fails and names the row. If the answer fits, it's given, even when a partial sum on the way to it wouldn't fit.

## Rules that must always hold
1. With integer entries, I get exactly the product that a plain sparse matrix gives, or I'm told that it doesn't fit. I never get a wrapped number.
2. Padding never changes my results, even when the matrix or my loads hold infinities or NaNs.
3. Products come back in my own row order, with no row lost or repeated.
4. No row is moved further than I allowed.
5. No candidate within my limit has less padding than the layout that I got.
6. After I refresh the values, I get the products of a matrix newly built from them, and the layout is as it was.
7. A call that's refused changes nothing: neither the matrix nor my output.
8. Whatever I pass, a call gives an answer or a failure. It never stops my program, unless memory or stack runs out.
