# Notes

## Open questions
- **How many stars are "enough"?** SPEC.md gives no number. We ask for five beyond the first
  triangle, and for more where the stars are so crowded that five could line up by chance. So a
  picture that shows fewer than eight catalog stars is never solved.
- **Which catalog?** SPEC.md names no format and none was supplied. We read a CSV file at startup.
- **Who may connect?** SPEC.md has no accounts, so anyone who can reach the port may search.

## Rules that must always hold
1. I'm told of a match only when enough stars beyond the first triangle also line up.
2. No catalog star is paired with two of my picture's stars, nor one of mine with two of the
   catalog's.
3. A wrong hint can delay my search, but never removes a region from it. I'm told "unsolved" only
   after every region has been tried.
4. A hint takes effect at once, even on a search that's under way.
5. While I stay connected, each picture that the server accepts gets exactly one answer, under its
   own name, whatever else I or anyone else sends.
6. The center, scale and rotation that I'm given are where my telescope really pointed.
