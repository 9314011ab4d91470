# Notes

## Open questions
- **How much may a proof show of other people's money?** In a plain sum tree, the first sibling in a
  proof is a neighbor's whole balance, which SPEC.md rules out. So each balance is split at random
  into two shares, one in each half of the tree, and a proof shows only nameless shares and sums of
  them. Those still say something: a share is a lower bound on somebody's balance, a very large
  account stands out in the sums, and with two accounts the total gives the other away. Hiding that
  too takes range proofs in place of the plain sums that SPEC.md asks for.
- **Are `Ann` and `ann` a repeated account?** Taken as no, since some identifiers are
  case-sensitive. Both are then counted in the total, so no liability is lost.

## Rules that must always hold
1. The published total is exactly what the ledger owes, and every node's sum is the sum of its two
   children.
2. No sum is ever negative, in a tree that I build or in a proof that I accept.
3. A ledger with a negative balance or a repeated account gets no tree, and I'm told which rows are
   at fault.
4. My proof shows my whole balance, and verifies against the root that it was issued from.
5. A proof with any amount or sibling changed doesn't verify.
6. My proof doesn't give me anyone else's identifier or balance.
7. No proof is saved, and no file is replaced, unless I said yes.
