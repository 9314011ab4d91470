# Notes

## Open questions
None.

## Rules that must always hold
1. The published total is exactly what the ledger owes, and every node's sum is the sum of its two
   children.
2. No sum is ever negative, in a tree that I build or in a proof that I accept.
3. A ledger with a negative balance or a repeated account gets no tree, and I'm told which rows are
   at fault.
4. My proof shows my whole balance, and verifies against the root that it was issued from.
5. A proof with any amount or sibling changed doesn't verify.
6. My proof doesn't give me anyone else's identifier or balance, beyond what README.md says that a
   proof still shows.
7. No proof is saved, and no file is replaced, unless I said yes.
8. With `--verify FILE --root ROOT`, "Verified" and exit code 0 come only if the proof in the file
   verifies against the root that I gave. Nothing in the file or on standard input can choose
   another root, or run a command.
9. Every exported proof verifies that way against the root that it was issued from.

## Other rules
- Rows are numbered by their line in the file, counting the header and blank lines.
- Spaces of any kind around a cell's text are dropped. One between a comma and a quote is refused.
- An identifier can't be blank or hold a control character.
- Identifiers are compared exactly as they're written, in a ledger and in a lookup.
- A row that can't be read is named for that alone. It only counts toward a repeat once it's mended.
- A balance of 0 is allowed, and gets a proof. One such as `12.50` is refused.
- A balance is split into two random shares, with no range proofs. One of 0 or 1 cent can't be split
  into smaller shares.
- The order of the rows doesn't change the root.
- One secret can serve many ledgers. A damaged one is reported, and never replaced.
- The secret and the exports can be read only by the user who made them, even if an export
  replaces a file that others could read.
- An export's name is the percent-encoded identifier, cut short with a hash if it's very long.
- An export never replaces another account's proof, even after a yes. So on a disk that ignores
  case, as a Mac's does, `Ann` and `ann` need a folder each.
- Declining an export isn't a failure. In a pipe, the line after `export` is its answer, even if
  the export can't be made.
- A proof doesn't carry its root. With a ledger loaded, an empty root means that ledger's.
- A pasted proof may be broken into lines anywhere. The breaks are dropped, and so are the spaces
  beside them unless they're in quotes. It ends at the line that closes its braces.
- A blank line ends an unfinished proof. So does a root, which then isn't asked for again.
- A sender's account is shown in quotes, with its control characters escaped or replaced.
- `--verify` opens no prompt, reads nothing but its file, and writes no file.
- It needs `--root`, which is read as at the prompt, and takes no ledger, `--secret` or `--out`. A
  mistake in those, or a file that can't be read, exits with 2, and is never "NOT verified".
- Its file has to hold one proof, of any length, and nothing else but a byte-order mark at its
  start. Its lines are joined as a paste's are, but a blank one doesn't end it.
- In that file, a line may also be broken inside a character. Lines of only spaces are dropped, even
  in quotes, unless the proof verifies with all of them kept, as a wrapped account's would be.
- If `--verify` or `--root` is given twice, the last one counts, as with any option.
