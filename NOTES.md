# Notes

## Open questions about the spec
There are none. The owner has accepted the definitions, limits and costs that README.md gives.

## Rules that must always hold
The comments in proved.stet and its parts cite these by number.

1. With integer entries, however huge, each row is exactly what a plain sparse matrix gives, plus any number that it's added onto. Or else I'm told the lowest row that doesn't fit. I never get a wrapped number.
2. Padding never changes my results, even when the matrix, my loads or the outputs that I add onto hold infinities, NaNs or -0.
3. Products come back in my own row order, with no row lost or repeated.
4. No row is moved further than I allowed.
5. No candidate within my limit has less padding than the layout that I got.
6. After any run of refreshes and changes, I get the products of a matrix newly built from the current values, bit for bit, and the layout is as it was.
7. A call that's refused changes nothing: neither the matrix nor any of my outputs.
8. Whatever I pass, a call gives an answer or a failure. It never stops my program, unless memory or stack runs out.
9. An assembled matrix has exactly the layout and the products of one that's packed from its summed entries.
10. An integer entry is the true sum of its contributions, or I'm told that it doesn't fit.
11. Adding onto outputs that I filled with 0 gives me the ordinary products.
12. If none is refused, I get the same outputs whether I add my products one at a time or all in one call.
13. A claim of mine that proves without the package, or that repeats one of the package's, doesn't stop my release.

## Other rules
- If packing has several mistakes, the first of these is named: the count of columns, a row's start, a column outside the matrix, the size of the list of values.
- If assembling, refreshing or changing has several, the first of these is named: the count of rows, the count of columns, a symmetric matrix that isn't square, a list's size, a contribution outside the matrix or an unknown number, an entry that doesn't fit.
- In a call for many products, a wrong count of outputs is named first. Then comes the first position with any mistake: its input's size, its output's size, and then its overflow.
- In a symmetric matrix, an entry that doesn't fit is named by its position above the diagonal.
- Callers can't write code that's generic over the kinds of entry.
