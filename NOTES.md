# Notes

## Rules that must always hold
"The limits" are the ones that README.md gives.

1. The published total is exactly what the ledger owes, and every node's sum is the sum of its two
   children. Beyond the limits, no row drops out of it unannounced, and no comment adds to it.
2. No sum is ever negative, in a tree that I build or in a proof that I accept.
3. A ledger with a negative balance or a repeated account gets no tree, and I'm told which rows are
   at fault. A row's number, there or in a lookup, is its line's number in my own file.
4. Adding a comment to my ledger never gives it another root. One that could be a row is refused
   until I reword it, and following the refusal's advice gets it accepted.
5. My proof shows my whole balance, and my account exactly as the ledger has it. It verifies against
   the root that it was issued from, pasted or as a file. Beyond the limits, it still does after it
   was wrapped and indented.
6. A proof with any amount or sibling changed doesn't verify. Beyond the limits, nor does one with
   its account changed.
7. My proof doesn't give me anyone else's identifier or balance, beyond the limits.
8. No proof is saved, and no file is replaced, unless I said yes. Even then, beyond the limits, no
   export costs me my secret, my ledger or another holder's proof.
9. With a ledger and `--root`, no proof is shown or saved for another root.
10. Once `issue` has saved its index, the folder holds exactly one proof per account, and passes
    `--verify-all` against that ledger's root, unless another session exported into it meanwhile.
11. `--verify` gives "Verified" and exit code 0 only if the file's proof verifies against the root
    that I gave, and `--verify-all` only if such proofs of different accounts add up to exactly its
    total. Nothing in a file or on standard input can choose another root, or run a command.

## Other rules
**The ledger**
- A byte-order mark is part of its cell, unless it's among the spaces that start the line.
- A comment has to be UTF-8. The spaces before and after its `#` may be of any kind, even tabs.
- Spaces of any kind around a cell's text are dropped. One between a comma and a quote is refused.
- An identifier can't be blank or hold a control character.
- A balance of 0 is allowed, and gets a proof. One such as `12.50` is refused.
- A row that can't be read is named for that alone. It only counts toward a repeat once it's mended.

**The secret and the root**
- One secret can serve many ledgers. A damaged one is reported, and never replaced.
- With a ledger and `--root`, the root is read first, then the ledger, and then the secret. The
  first that's at fault decides the exit code.
- If `--root` or any other option is given twice, the last one counts.
- If the tree has another root, both totals are given if they differ. Otherwise the rows or the
  secret are blamed.

**Exports and batches**
- The secret, the exports and a batch's index can be read only by the user who made them, even if an
  export replaces a file that others could read.
- An export's name is the percent-encoded identifier, cut short with a `+` and a hash if it's very
  long. In a batch, so are all the names that would differ only in case.
- On a disk that ignores case, as a Mac's does, exports of `Ann` and `ann` need a folder each.
- An export looks at what's in its way after the yes. The secret and the ledger are the files that
  their names then lead to. A link out of the export's folder is refused as "access is denied".
- An export spares another account's proof even if `--verify` would refuse that file for a second
  byte-order mark.
- Declining an export or a batch isn't a failure. In a pipe, the line after `export` or `issue` is
  its answer, even if the command fails.
- A hidden file makes a folder too full for `issue`. It looks before it asks, and again after a yes.
  If a new file turns up there as it writes, it fails and saves no index.
- Two issues into one folder take turns, if its disk has locks, so the second finds it full.
- The index's lines end in LF.

**Reading a proof that was sent**
- A proof may be broken into lines anywhere, even inside a character. It verifies if it does with
  every break read as a space, or with every break dropped. Then the spaces beside a break are
  dropped too unless they're in quotes, and lines of only spaces are all kept or all dropped.
- Each of those is tried with the first line's indent taken off the others, and left on. After
  `verify` on the same line, the indent is what follows the first space.
- A pasted proof ends at the line that closes its braces. A blank line ends an unfinished one,
  unless it's inside the account. A root ends it anywhere, and then isn't asked for again. None of
  those ends it partway through a paste that the terminal marks.
- A proof doesn't carry its root. With a ledger loaded, an empty answer for the root means that
  ledger's.
- A proof's file may be of any length, and may start with one byte-order mark. A blank line doesn't
  end it.
- A sender's account, and a file's name in a batch, are shown in quotes, with their control
  characters escaped or replaced.

**`--verify` and `--verify-all`**
- Each needs `--root`, which is read as at the prompt. Neither goes with the other, a ledger,
  `--secret` or `--out`.
- `--verify-all` judges the files whose names end in `.json`, in lower case, even hidden ones. A
  folder or a pipe with such a name is ignored.
- If a file can't be read, it says nothing of the others. That includes a link that's broken or
  leads out of the folder.
- Of the files that verify for one account, the first in byte order of names is counted, and the
  others are at fault.
