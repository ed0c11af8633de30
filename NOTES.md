# Notes

## Open questions
- **What if one side of a batch has both a skipped sheet and a repeated one?** If the two hold as
  many cards, and the same pockets are filled, the positions are exactly those of a faultless batch.
  Only a known pair on every such sheet can tell, and the spec speaks of "a few". So by default such
  a batch is ready, but the report and the preview name the sheets that were taken on trust.
  `--strict` makes it wait instead. Should that be the default?
- **Is the stock list in the order that the fronts were scanned?** The spec doesn't say how it's
  ordered. It's taken to be so, and "reversed" is about the backs.
- **Are a crop's positions pockets or pixels?** They're taken to be a row and a column.

## Rules that must always hold
1. Every finished listing has exactly one front and one back, even after a crash.
2. No crop is used twice, and no stock number is filed twice.
3. A missed sheet never shifts later cards onto the wrong stock numbers unnoticed.
4. A batch that fits several arrangements waits for another known pair.
5. Nothing is renamed until the preview has shown it.
6. No picture is ever lost or overwritten.
