# Notes

## Open questions about the spec
There are none.

## Rules that must always hold
1. With integer entries, I get exactly the product that a plain sparse matrix gives, or I'm told that it doesn't fit. I never get a wrapped number.
2. Padding never changes my results, even when the matrix or my loads hold infinities or NaNs.
3. Products come back in my own row order, with no row lost or repeated.
4. No row is moved further than I allowed.
5. No candidate within my limit has less padding than the layout that I got.
6. After I refresh the values, I get the products of a matrix newly built from them, and the layout is as it was.
7. A call that's refused changes nothing: neither the matrix nor my output.
8. Whatever I pass, a call gives an answer or a failure. It never stops my program, unless memory or stack runs out.
9. An assembled matrix has exactly the layout and the products of one that's packed from its summed entries.
10. After any run of refreshes and changes, I get the products of a matrix newly assembled from the current values, bit for bit, and the layout is as it was.
11. An integer entry is the true sum of its contributions, or I'm told that it doesn't fit and nothing changes.
12. Adding onto outputs that I filled with 0 gives me the ordinary products.
13. I get the same outputs whether I add my products one at a time or all in one call.
14. A claim of mine that proves without the package, or that repeats one of the package's, doesn't stop my release.
15. With huge entries anywhere, I still get the exact integer answer, or I'm told the lowest row that doesn't fit and no output changes.

## Decisions
The owner has settled these.
- **`multiply_into` allocates nothing,** so it keeps to one core, since Stet counts any parallel loop as allocating. `multiply` uses all cores.
- **Calls with only a few load patterns needn't be fast.** `multiply_many` takes a whole batch's time, however few inputs it has.
- **The "reordering limit" is a distance:** no row may end up more than `max_move` places from where it began. Long rows are set aside first, so they don't count as places.
- **A "candidate"** cuts the rows into windows, and sorts each window longest row first. A window has 8, 16, 32, … rows and starts at a multiple of its size. One of 8 rows is a single slice, so it is left unsorted. Each part of the matrix can have its own size of window. So "least padding" is among these, and not among all permutations.
- **"Very long"** is by default more than 8 times the mean length of the rows that have entries. The caller can give another length.
- **An integer product that doesn't fit in 64 bits** fails, and names the row. If the answer fits, it's given, even when a partial sum on the way to it wouldn't fit.
- **Scratch memory for a ring or a huge reordering limit** may be as large as README.md says.
- **Adding may be slower than by hand,** in the cases that README.md gives.
- **Huge inputs, or huge entries in most rows,** may make integer products slow.
- **A caller that says `must not panic` may be refused,** and any claim of a caller's may have the package proved again.
- **Callers can't write code that's generic** over the kinds of entry.

## Other rules
- Contributions at one position make one entry, even if they're zero or cancel. Floats start from 0 and are added one at a time, in order of number, and only an integer entry's final sum has to fit.
- An assembled row's entries are in rising column order, and its length counts entries.
- In a symmetric matrix, a contribution off the diagonal also counts at its mirror position, with the same number and value. So an entry that doesn't fit is named by its position above the diagonal.
- In a change, a repeated number's last value wins, and only the state after the whole change has to fit.
- A change's time follows what it touches, and later products are as fast as after a refresh.
- If a call has several mistakes, the first of these is named: the count of rows, the count of columns, a symmetric matrix that isn't square, a list's size, a contribution outside the matrix or an unknown number, an entry that doesn't fit.
- In a call for many, a wrong count of outputs is named first. Then comes the first position with any mistake: its input's size, its output's size, and then its overflow.
- When a product is added onto an output, rule 1 is about each row's total: the output's number plus the row's true sum. Only that has to fit, and the product by itself needn't.
- Rule 2 covers the output's numbers too, so padding never turns a -0 into a 0.
- If one of many added products is refused, none is added, by rule 7. So rule 13 is about calls that succeed.
- `Malformed` and `Argument` get no new cases, since a caller's `match` on them would stop compiling. Assembling has failures of its own.
