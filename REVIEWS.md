# Reviews

## 2027-01-07, after comments were added to ledgers
I found two bugs, both on rare input. The first three items under "For the owner to decide" are
likelier to be met. Below, ledger.csv is `ann,120000`, `bo,3400` and `cy,9876500`, one to a line,
and ROOT is its root.

**Tried on the built program,** with nothing wrong but what's listed:
- About 80 ledgers with odd comments, line ends, byte-order marks, quotes and amounts at the limits.
  Also a million rows with comments, a million faulty rows, and a comment of 20 MB.
- A batch of 51 odd identifiers, with each proof's root worked out again from README.md's formulas.
  Each proof was also wrapped or indented, and 240 single changes to one were all rejected.
- Huge, doubled and cut-off proof files, files reached through links and pipes, the program piped
  into itself, three issues at once into one folder, and an issue that was interrupted.
- Pasting, Ctrl-C and Ctrl-D in tmux, and what siblings give away in about 800 random ledgers.

### Bugs
1. **After two byte-order marks, a comment is counted as an account.** A file gets two if a tool
   reads the first as text and then adds its own.

       printf '\357\273\277\357\273\277# Exported January 7, 2027\n' | cat - ledger.csv > noted.csv
       sumtree noted.csv < /dev/null

   - Right: 3 accounts and 9,999,900 cents, or a refusal that names row 1. By NOTES.md, a line is a
     comment if it starts with `#` after any byte-order mark, and the total is exactly what's owed.
   - Seen: `Accounts: 4`, `Total:    10,001,927 cents` and a root, with exit code 0 and no warning.
2. **An export replaces another account's proof, if that one has been wrapped.**

       printf 'export ann\ny\n' | sumtree ledger.csv
       fold exports/ann.json > exports/bo.json
       printf 'export bo\ny\n' | sumtree ledger.csv

   - Right: the export fails with `exports/bo.json holds the proof for "ann"`, as it does if the
     file is indented instead. NOTES.md says that an export never replaces another account's proof,
     even after a yes, and `--verify` accepts that file as ann's.
   - Seen: `Saved exports/bo.json.`, and ann's proof in it is gone. It can be exported again.

### For the owner to decide
These are gaps that README.md or NOTES.md names. I saw each, and each could hurt a user.
1. **Ordinary notes get a ledger refused, against the ticket.** With `# Exported January 7, 2027`
   above ledger.csv, `--root ROOT` exits with 1. `# Total: 9,999` and `# bo,3400` are refused too.
   The ticket says that a comma in a comment is no mistake, and that `--root` still accepts a ledger
   with a note. This is the open question in NOTES.md.
2. **A comment hides the rows after a lone CR.** `ann,100\n# Branch 2\rbo,200\rcy,300\r` gives
   1 account and 100 cents, with exit code 0, where the rows add up to 600. Without the comment it's
   refused. That's what comes of appending an export that has old Mac line ends. Should a comment
   with a lone CR in it be refused, as a row is?
3. **A faulty row is dropped silently if its account starts with `#`.** `ann,100` followed by
   `#7,12.50`, `#7,"1,200"`, `#7,-5.00` or `#7,500 # checked` gives a root for 100 cents. That
   follows the ticket, but the refusal of `#7,500` may lead an auditor to think that no such account
   can be lost.
4. **A proof gives away a nameless account's exact balance in more ledgers than you were told.**
   README.md said a third or so, when you chose to keep the two shares. Of 100 random ledgers of
   each size, some holder had two siblings that add up to a balance in 33 with 1,024 accounts and 40
   with 4,096, but in 77 with 100, 77 with 768 and 80 with 3,072.
5. **A paste can bring its own root and its own yes, and not just with `TERM=dumb`.** In tmux I
   pasted a proof from another tree, that tree's root, `export cy` and `y`. With no key pressed, it
   was "Verified" against that root, and cy's proof was saved. That happens if the paste isn't
   marked (`paste-buffer`), or if it is (`paste-buffer -p`) and the sender put ESC `[201~` after the
   proof. `--verify` is safe from this.
6. **`--verify-all` passes a batch that would be mailed wrongly.** It passes with ann's and bo's
   files swapped in index.csv or on the disk, with no index, and without the proof of a zero
   balance. The first would send each holder the other's balance.
7. **A sound proof that's both wrapped and indented is "NOT verified",** with exit code 1, as a
   forgery is: `fold -w 72 exports/ann.json | sed 's/^/    /'`. Either one alone verifies.

## 2027-01-07, a second look at the same program
I found three more bugs. The first can hit any holder whose identifier has a space. None lets a
forged proof verify. I didn't try the items above again. ledger.csv and ROOT are as above.

**Tried on the built program,** with nothing wrong but what's listed:
- Proofs reflowed by `fmt`, vim and Python, amounts respelled in 13 ways, and JSON nested a million
  deep.
- On a terminal: 15 identifiers with joiners, combining marks and odd spaces, each typed and its
  proof pasted. Also answers other than y or n, Ctrl-Z, a tiny window and redirected output.
- Empty options and `-`, 18 odd `--out` folders, identifiers such as `..`, `con` and `index.csv`, and
  links to the ledger, the secret and the folder.
- Damaged secrets, six first runs at once, failed writes, and a batch changed or moved during `issue`.
- A million lookups, 20,000 proofs and 1,000 exports from a million accounts, each within 4 seconds.
  Also batches with 16,384 spellings of one name, a 6 MB identifier, and the largest total.

### Bugs
1. **A sound proof is called changed if it was word-wrapped and its account has a space.** A proof
   has no other spaces, so that's the one place where such a wrapper breaks it, at any usual width.

       printf 'Ann Lee,120000\nbo,3400\ncy,9876500\n' > names.csv
       root=$(printf 'export Ann Lee\ny\n' | sumtree names.csv | sed -n 's/^Root: *//p')
       fmt exports/Ann%20Lee.json > mailed.json
       sumtree --verify mailed.json --root "$root"

   - Right: `Verified: "Ann Lee" is counted with 120,000 cents`. README.md tells holders that the
     file may have been wrapped on its way, and that every export verifies even then. NOTES.md says
     that breaks are dropped, but doesn't cover one that took the place of a space.
   - Seen: `NOT verified: it was changed, or it was issued from another root.` and exit code 1, as
     for a forgery. The same happens after vim's `gq`, and when the file is piped to the prompt.
     bo's proof verifies after `fmt`, and so does Ann Lee's after `fold -s`, which keeps the space.
2. **On a terminal, a pasted proof doesn't end where NOTES.md says.** Put exports/ann.json and then
   ROOT in one file, and run `sumtree` in tmux. Paste that with `paste-buffer -p`, which marks it as
   a paste, as most terminals do. Press Enter, and give ROOT when it's asked for.
   - Right: "Verified", as for the same text in a pipe or an unmarked paste. By NOTES.md, a pasted
     proof ends at the line that closes its braces. It would be safest to still ask for the root.
   - Seen: `NOT verified: that isn't a proof: must be JSON, but has a syntax error at byte 574`.
     Nor does a blank line or a root in such a paste end a proof that's cut short, so the next
     command, even `quit`, is taken as more of the proof.
3. **`issue` saves an index for a bad batch, if another session exports there meanwhile.** This is
   rare. Here BIG is the root of big.csv.

       seq -f 'a%g,100' 100000 > big.csv; echo a1,77 > other.csv
       printf 'issue\ny\n' | sumtree big.csv --root "$BIG" --out q1 &
       until [ -e q1/a2.json ]; do sleep 0.1; done
       printf 'export a1\ny\n' | sumtree other.csv --out q1; wait

   - Right: the issue fails with no index, or the export waits or fails. By NOTES.md, once the index
     is saved the folder passes `--verify-all`, and an issue fails if anything else turns up there.
   - Seen: `Saved q1/a1.json.` while there was no index, and then `Issued 100,000 proofs in q1.`,
     an index and exit code 0. a1's proof is for another root, which `--verify-all` does catch.

### For the owner to decide
1. **Zero balances make proofs give away far more than README.md says.** It says that two siblings
   add up to a nameless account's exact balance in a third to four fifths of ledgers, depending on
   the number of accounts. But an empty account adds nothing to a sum, so it hides nothing. I made
   100 random ledgers for each cell below. It gives how many had such a pair in some holder's proof,
   and what part of the nonzero balances were given away.

   | Empty accounts | 100 accounts | 1,024 accounts |
   |-|-|-|
   | none | 67 ledgers, 1.5% | 48 ledgers, 0.1% |
   | a fifth | 88 ledgers, 2.9% | 77 ledgers, 0.2% |
   | half | 99 ledgers, 6.8% | 98 ledgers, 0.7% |
   | nine tenths | 100 ledgers, 57% | 100 ledgers, 15% |

2. **Joining two ledgers can lose a sound row in a comment.** A last comment needs no line end. If
   north.csv ends in `# Checked by Lee, 7 January` without one, and south.csv starts with `bo,3400`,
   then `cat north.csv south.csv` gives a root without bo, with exit code 0 and no warning. If
   north.csv ends in a row instead, it's refused.
3. **A comment becomes an account if a tool quotes every cell.** Through Python's `QUOTE_ALL`,
   `# Exported January 7, 2027` turns into `"# Exported January 7"," 2027"`, and adds 2,027 cents to
   the total with no warning. That follows the rule that a `#` in quotes starts no comment.
4. **A batch's file names list the holders, and its folder may be open to other users.** After
   `mkdir q1`, `issue` leaves that folder at mode 755, though the index is kept private because it
   names every holder. A folder that sumtree makes is 700.
5. **In a pipe, a yes replaces a file without the question ever being shown, even the secret.** With
   `--secret bo.json --out .`, `export bo` and `y` print `Saved ./bo.json.`, and the secret is gone
   for good. It takes an unlucky name.
6. **A script that leaves out its yeses saves nothing, and exits with 0.** Piping in `export ann`,
   `export bo` and `export cy` prints `Nothing was saved.` twice, since the second is taken for a no.
7. **With `--out .`, a ledger or secret that's a link to another folder can't be read.** It exits with
   2, and tells the auditor to edit package.stet. The same link works with `--out q1`.
