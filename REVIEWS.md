# Reviews

## 2027-01-09: the whole program, as of b7d6d4a
**No bug was found.** The gaps that could hurt a treasurer are listed below, for the owner to decide.

### What was tried
- 3,000 random journals with every kind of entry, against a new model of the rules in README.md and
  NOTES.md. All 18,000 statements matched, and each entry that was tried and should be refused was
  refused at its line. The 24 given cases have the right exit code and statement.
- Odd dates, amounts up to and past the largest, names in other scripts, control characters, each of
  LF, CR LF and CR, UTF-16, and 6,000 damaged copies of the example. Nothing panicked.
- Links, pipes, a folder, closed input and output, time zones, a journal given twice or cut short,
  and the program's own output.
- A million entries, 200,000 grants, 200,000 corrections on one grant, 1,200 installments, 5,000
  purposes and a 20 MB line. None took over 2 seconds.
- The library, from a caller of its own: a correction that one of two grants can't bear, a limit
  missed by a cent, purposes that a journal can't spell, and a day before the last entry.

### For the owner to decide
Each of these was seen, and follows a rule that README.md or NOTES.md gives. The likeliest to cost
money come first. The examples use a grant `g` of 1,000, all received, for `books` and `tutoring`
through 2026.

1. **A correction's advice can lose a charge for good.** Budget 500 for each purpose, charge a cost
   of 500 to each (`a` for books, `b` for tutoring), and have the funder disallow 100 of both. The
   two purposes turn out to be swapped. `reclassify a tutoring` says to "first uncharge 300.00".
   After that and both corrections, `charge a g 300` is refused, because `a` was partly disallowed.
   Starting with `b` fails in the same way. What would go back rises from 200.00 to 500.00, though
   the right result, 400 on each purpose, fits both limits. Even with no disallowance, such a swap
   means entering a charge again, which the ticket didn't want. Should one day's corrections be
   judged together? This belongs with the open question in NOTES.md.
2. **Money that an entered cost has used can still show as free.** After `expense a 900 books`, with
   no charge, 1,000.00 is free to spend. The only sign is "Expenses not charged to a grant". The
   same happens with `expense a 900 books #88 charge g`, where the invoice number starts a comment.
   Should a grant show the uncharged costs that would fit it?
3. **So can money that a later entry has claimed.** With 800 of payroll already charged for
   2026-09-01, the statement for 2026-08-01 says that 1,000.00 is free, and that later entries are
   left out. Charge a new cost of 1,000 that day, and the command stops at the payroll's line, with
   no figures for any day. Is that what rule 12 in NOTES.md should allow?
4. **A remark that doesn't start with a plain `#` becomes purposes.** With `purpose books // never
   travel`, a flight of 900 charged as `travel` is released. So it is with `;`, `-` or the full-width
   `＃`. Only the grant's heading shows it. Should a purpose with no letter or digit be a mistake?
5. **A receipt that's entered twice counts twice,** since receipts have no names. A second
   `receipt g 1,000` shows 2,000.00 received, all of which would go back. Should two identical
   receipts on one day get a warning?
6. **A large gift is used up by a small match.** A donation of 50,000, matched to a target of 500,
   can't help another grant with the other 49,500, and the match can't be taken back. Should a gift
   be divisible, as a cost is?
7. **Money can be called due while it can still be earned.** If `g` ends on 2026-06-30, fully spent,
   and its installment opens on 2026-10-01, August's statement has 1,000.00 "due to be returned
   now", beside the installment that's next. Should money that only waits for a date be shown apart?
8. **A canceled installment keeps its gifts.** Take two installments of 1,000 that each need a match
   of 500, with 500 raised and 1,000 spent. If a termination cancels the first, nothing is earned.
   The owner has already chosen this, and likewise that a refund of 300 shows as owed by the funder.
