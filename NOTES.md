# Notes

## Open questions
- **How much may a proof show of other people's money?** In a plain sum tree, the first sibling in a
  proof is a neighbor's whole balance, which SPEC.md rules out. So each balance is split at random
  into two shares, one in each half of the tree, and a proof shows only nameless shares and sums of
  them. Those still say something: a share is a lower bound on somebody's balance, a very large
  account stands out in the sums, among a handful of accounts a holder can guess which shares belong
  together, and with two the total gives the other away. A balance of 0 or 1 cent can't be split
  into smaller shares. And in a third or so of all ledgers, however large, some holder's two nearest
  siblings are both shares of one account, so they add up to its exact balance. The holder isn't
  told so, or whose it is, but a round sum is a hint. Keeping those apart would change every root,
  and hiding all the rest takes range proofs in place of SPEC.md's plain sums.
- **Are `Ann` and `ann` a repeated account?** Taken as no, since some identifiers are
  case-sensitive. Both are then counted in the total, so no liability is lost. The same goes for
  identifiers that only look alike, such as `ann` with a zero-width space, or `ë` written two ways.
  A lookup has to spell one just as the ledger does, and shows only that row's balance.
- **Should a proof file and a root be options?** Today both come as lines of input, and every line
  is taken as the user's. So a sender's file that's piped in raw, or pasted on a terminal that
  doesn't mark pastes, can bring its own root and be verified against it, or run `export` and say
  yes. A plain terminal also cuts off a proof from a ledger of about a million accounts. README.md's
  recipe avoids both. Options would end them, but SPEC.md asks only for pasting.

## Rules that must always hold
1. The published total is exactly what the ledger owes, and every node's sum is the sum of its two
   children.
2. No sum is ever negative, in a tree that I build or in a proof that I accept.
3. A ledger with a negative balance or a repeated account gets no tree, and I'm told which rows are
   at fault.
4. My proof shows my whole balance, and verifies against the root that it was issued from.
5. A proof with any amount or sibling changed doesn't verify.
6. My proof doesn't give me anyone else's identifier or balance, within the first question's limits.
7. No proof is saved, and no file is replaced, unless I said yes.

## Other rules
- Rows are numbered by their line in the file, counting the header and blank lines.
- Spaces of any kind around a cell's text are dropped. One between a comma and a quote is refused.
- An identifier can't be blank or hold a control character.
- A row that can't be read is named for that alone. It only counts toward a repeat once it's mended.
- A balance of 0 is allowed, and gets a proof. One such as `12.50` is refused.
- The order of the rows doesn't change the root.
- One secret can serve many ledgers. A damaged one is reported, and never replaced.
- The secret and the exports can be read only by the user who made them, even if an export
  replaces a file that others could read.
- An export's name is the percent-encoded identifier, cut short with a hash if it's very long.
- An export never replaces another account's proof, even after a yes. So on a disk that ignores
  case, as a Mac's does, `Ann` and `ann` need a folder each.
- Declining an export isn't a failure. In a pipe, the line after `export` is its answer, even if
  the export can't be made.
- A proof doesn't carry its root. With a ledger loaded, an empty root means that ledger's.
- A pasted proof may be broken into lines anywhere. The breaks are dropped, and so are the spaces
  beside them unless they're in quotes. It ends at the line that closes its braces.
- A blank line ends an unfinished proof. So does a root, which then isn't asked for again.
- A sender's account is shown in quotes, with its control characters escaped or replaced.
