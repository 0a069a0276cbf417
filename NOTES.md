# Notes

## Open questions about the spec
- **Which file format?** The spec says "grayscale pixel grids". The command reads and writes binary
  PGM (P5) with one byte to a pixel and one sheet to a file.
- **What are "matching margins" when facing pages hold different amounts of print?** Both pages get
  one size, which is the larger print plus the margin. The smaller print keeps its place opposite
  the larger, so the last lines of a chapter stay at the top of their page.
- **How is a doubtful sheet kept?** Whole and byte for byte, since a crop would rest on the very
  judgment that's in doubt. If one half of a double page is doubtful, the whole sheet is.

## Rules that must always hold
1. The ink counts and the crop rectangles are exactly those of the plain version.
2. A crop never cuts through anything that was classified as print.
3. Every pixel that's kept has the value that it had in the scan.
4. A doubtful sheet is always kept.
5. Every sheet or half of a sheet that's dropped is listed.
6. Facing pages come out the same size, with matching margins.
7. The scans are never changed, and no earlier output is overwritten.
