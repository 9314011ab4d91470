# Notes

## Open questions
- **Should an export refuse every file whose holder can't be known for sure?** With a line break in
  its account, the same text can be a proof of `Ann Lee` or of `AnnLee`, and only its root can tell.
  If that isn't the session's root, refusing would also stop Ann Lee's export from replacing her own
  word-wrapped one of last quarter. So for now the file is kept if it could be that of any other
  account in the ledger. Otherwise the break is taken for a space if all the file's breaks can be.

## Rules that must always hold
1. The published total is exactly what the ledger owes, and every node's sum is the sum of its two
   children.
2. No sum is ever negative, in a tree that I build or in a proof that I accept.
3. A ledger with a negative balance or a repeated account gets no tree, and I'm told which rows are
   at fault.
4. My proof shows my whole balance, and verifies against the root that it was issued from.
5. A proof with any amount or sibling changed doesn't verify.
6. My proof doesn't give me anyone else's identifier or balance, beyond what README.md says that a
   proof still shows.
7. No proof is saved, and no file is replaced, unless I said yes.
8. With `--verify FILE --root ROOT`, "Verified" and exit code 0 come only if the proof in the file
   verifies against the root that I gave. Nothing in the file or on standard input can choose
   another root, or run a command.
9. Every exported proof verifies that way against the root that it was issued from.
10. Once `issue` has saved its index, the folder holds exactly one proof per account, and passes
    `--verify-all` against that ledger's root.
11. A batch passes only if verified proofs of different accounts add up to exactly my root's total.
12. With a ledger and `--root`, no proof is shown or saved for another root.
13. Adding a comment to my ledger never gives it another root, so `--root` still accepts it and the
    proofs that I sent still verify. One that could be a row is refused until I reword it, and
    following the refusal's advice gets it accepted.
14. The row number that I'm given, in a refusal or a lookup, is the line's number in my own file,
    counting the header, blank lines and comments.
15. No row of my ledger drops out of the total unannounced, beyond the limit that README.md gives,
    and no comment adds to it.
16. A proof that was only wrapped and indented verifies, and shows my account exactly as the ledger
    has it. One with its account changed never does, beyond the limit that README.md gives.
17. No export costs me my secret, my ledger or another holder's proof, even after a yes.

## Other rules
- However many byte-order marks are among the spaces that start a ledger's line, it's read as it
  would be with none. One that comes later, or in quotes, is part of its cell.
- A ledger's line is a comment if it starts with `#`, after spaces of any kind. It's skipped as a
  blank line is, even before the header, and has to be UTF-8.
- A comment with text after a lone CR is refused by its row. A `#` in quotes starts no comment.
- Any kind of space after a comment's opening `#`s lets it hold a comma, even a tab.
- Spaces of any kind around a cell's text are dropped. One between a comma and a quote is refused.
- An identifier can't be blank or hold a control character.
- Identifiers are compared exactly as they're written, in a ledger and in a lookup.
- A row that can't be read is named for that alone. It only counts toward a repeat once it's mended.
- A balance of 0 is allowed, and gets a proof. One such as `12.50` is refused.
- A balance is split into two random shares, with no range proofs. One of 0 or 1 cent can't be split
  into smaller shares.
- The order of the rows doesn't change the root.
- One secret can serve many ledgers. A damaged one is reported, and never replaced.
- With a ledger and `--root`, the root is read first, then the ledger, and then the secret. The
  first that's at fault decides the exit code. No secret is made.
- If the tree has another root, both totals are given if they differ. Otherwise the rows or the
  secret are blamed.
- The secret, the exports and a batch's index can be read only by the user who made them, even if an
  export replaces a file that others could read.
- An export's name is the percent-encoded identifier, cut short with a hash if it's very long.
- On a disk that ignores case, as a Mac's does, exports of `Ann` and `ann` need a folder each.
- An export looks at what's in its way after the yes. The secret and the ledger are the files that
  their names then lead to. A link out of the export's folder is refused as "access is denied".
- Declining an export or a batch isn't a failure. In a pipe, the line after `export` or `issue` is
  its answer, even if the command fails.
- `issue` needs a folder that's missing or empty, and a hidden file counts. It looks before it asks,
  and again after a yes. If anything else turns up there as it writes, it fails and saves no index.
- Two issues into one folder take turns, if its disk has locks, so the second finds it full.
- In a batch, all the names that would differ only in case get a `+` and their account's hash, as a
  very long one does.
- The index is saved last, and its lines end in LF. An `issue` that fails or is stopped leaves the
  proofs that it had written, so the folder has to be emptied before another try.
- A proof doesn't carry its root. With a ledger loaded, an empty root means that ledger's.
- A proof may be broken into lines anywhere, even inside a character. It verifies if it does with
  every break read as a space, or with every break dropped. Then the spaces beside a break are
  dropped too unless they're in quotes, and lines of only spaces are all kept or all dropped.
- Each of those is tried with the first line's indent taken off the others, and left on. After
  `verify` on the same line, the indent is what follows the first space.
- A pasted proof ends at the line that closes its braces. A blank line ends an unfinished one,
  unless it's inside the account. A root ends it anywhere, and then isn't asked for again.
- A sender's account is shown in quotes, with its control characters escaped or replaced.
- `--verify` opens no prompt, reads nothing but its file, and writes no file.
- It needs `--root`, which is read as at the prompt, and takes no ledger, `--secret` or `--out`. A
  mistake in those, or a file that can't be read, exits with 2, and is never "NOT verified".
- Its file has to hold one proof, of any length, and nothing else but a byte-order mark at its
  start. Its lines are joined as a paste's are, but a blank one doesn't end it.
- `--verify-all` has the same rules for its options and for each file, and can't go with `--verify`.
- It judges the files whose names end in `.json`, in lower case, even hidden ones. A folder or a
  pipe with such a name is ignored. A link that's broken or leads out of the folder can't be read.
- If anything can't be read, it exits with 2, and says nothing of the other files.
- Of the files that verify for one account, the first in byte order of names is counted, and the
  others are at fault. Names are shown in quotes, as a sender's account is.
- If `--verify`, `--verify-all` or `--root` is given twice, the last one counts, as with any option.
