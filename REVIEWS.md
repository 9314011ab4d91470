# Reviews

## 2027-01-07, after comments were added to ledgers
I found two bugs, both on rare input. The first three items under "For the owner to decide" are
likelier to be met. Below, ledger.csv is `ann,120000`, `bo,3400` and `cy,9876500`, one to a line,
and ROOT is its root.

**Tried on the built program,** with nothing wrong but what's listed:
- About 80 ledgers with odd comments, line ends, byte-order marks, quotes and amounts at the limits.
  Also a million rows with comments, a million faulty rows, and a comment of 20 MB.
- A batch of 51 odd identifiers, with each proof's root worked out again from README.md's formulas.
  Each proof was also wrapped or indented, and 240 single changes to one were all rejected.
- Huge, doubled and cut-off proof files, files reached through links and pipes, the program piped
  into itself, three issues at once into one folder, and an issue that was interrupted.
- Pasting, Ctrl-C and Ctrl-D in tmux, and what siblings give away in about 800 random ledgers.

### Bugs
1. **After two byte-order marks, a comment is counted as an account.** A file gets two if a tool
   reads the first as text and then adds its own.

       printf '\357\273\277\357\273\277# Exported January 7, 2027\n' | cat - ledger.csv > noted.csv
       sumtree noted.csv < /dev/null

   - Right: 3 accounts and 9,999,900 cents, or a refusal that names row 1. By NOTES.md, a line is a
     comment if it starts with `#` after any byte-order mark, and the total is exactly what's owed.
   - Seen: `Accounts: 4`, `Total:    10,001,927 cents` and a root, with exit code 0 and no warning.
2. **An export replaces another account's proof, if that one has been wrapped.**

       printf 'export ann\ny\n' | sumtree ledger.csv
       fold exports/ann.json > exports/bo.json
       printf 'export bo\ny\n' | sumtree ledger.csv

   - Right: the export fails with `exports/bo.json holds the proof for "ann"`, as it does if the
     file is indented instead. NOTES.md says that an export never replaces another account's proof,
     even after a yes, and `--verify` accepts that file as ann's.
   - Seen: `Saved exports/bo.json.`, and ann's proof in it is gone. It can be exported again.

### For the owner to decide
These are gaps that README.md or NOTES.md names. I saw each, and each could hurt a user.
1. **Ordinary notes get a ledger refused, against the ticket.** With `# Exported January 7, 2027`
   above ledger.csv, `--root ROOT` exits with 1. `# Total: 9,999` and `# bo,3400` are refused too.
   The ticket says that a comma in a comment is no mistake, and that `--root` still accepts a ledger
   with a note. This is the open question in NOTES.md.
2. **A comment hides the rows after a lone CR.** `ann,100\n# Branch 2\rbo,200\rcy,300\r` gives
   1 account and 100 cents, with exit code 0, where the rows add up to 600. Without the comment it's
   refused. That's what comes of appending an export that has old Mac line ends. Should a comment
   with a lone CR in it be refused, as a row is?
3. **A faulty row is dropped silently if its account starts with `#`.** `ann,100` followed by
   `#7,12.50`, `#7,"1,200"`, `#7,-5.00` or `#7,500 # checked` gives a root for 100 cents. That
   follows the ticket, but the refusal of `#7,500` may lead an auditor to think that no such account
   can be lost.
4. **A proof gives away a nameless account's exact balance in more ledgers than you were told.**
   README.md said a third or so, when you chose to keep the two shares. Of 100 random ledgers of
   each size, some holder had two siblings that add up to a balance in 33 with 1,024 accounts and 40
   with 4,096, but in 77 with 100, 77 with 768 and 80 with 3,072.
5. **A paste can bring its own root and its own yes, and not just with `TERM=dumb`.** In tmux I
   pasted a proof from another tree, that tree's root, `export cy` and `y`. With no key pressed, it
   was "Verified" against that root, and cy's proof was saved. That happens if the paste isn't
   marked (`paste-buffer`), or if it is (`paste-buffer -p`) and the sender put ESC `[201~` after the
   proof. `--verify` is safe from this.
6. **`--verify-all` passes a batch that would be mailed wrongly.** It passes with ann's and bo's
   files swapped in index.csv or on the disk, with no index, and without the proof of a zero
   balance. The first would send each holder the other's balance.
7. **A sound proof that's both wrapped and indented is "NOT verified",** with exit code 1, as a
   forgery is: `fold -w 72 exports/ann.json | sed 's/^/    /'`. Either one alone verifies.
