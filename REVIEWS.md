# Reviews
The owner has since decided gaps 1, 4, 9, 10 and 11 below. README.md and NOTES.md have their rules.

## 2027-01-09: the whole program, as of b7d6d4a
**No bug was found.** The gaps that could hurt a treasurer are listed below, for the owner to decide.

### What was tried
- 3,000 random journals with every kind of entry, against a new model of the rules in README.md and
  NOTES.md. All 18,000 statements matched, and each entry that was tried and should be refused was
  refused at its line. The 24 given cases have the right exit code and statement.
- Odd dates, amounts up to and past the largest, names in other scripts, control characters, each of
  LF, CR LF and CR, UTF-16, and 6,000 damaged copies of the example. Nothing panicked.
- Links, pipes, a folder, closed input and output, time zones, a journal given twice or cut short,
  and the program's own output.
- A million entries, 200,000 grants, 200,000 corrections on one grant, 1,200 installments, 5,000
  purposes and a 20 MB line. None took over 2 seconds.
- The library, from a caller of its own: a correction that one of two grants can't bear, a limit
  missed by a cent, purposes that a journal can't spell, and a day before the last entry.

### For the owner to decide
Each of these was seen, and follows a rule that README.md or NOTES.md gives. The likeliest to cost
money come first. The examples use a grant `g` of 1,000, all received, for `books` and `tutoring`
through 2026.

1. **A correction's advice can lose a charge for good.** Budget 500 for each purpose, charge a cost
   of 500 to each (`a` for books, `b` for tutoring), and have the funder disallow 100 of both. The
   two purposes turn out to be swapped. `reclassify a tutoring` says to "first uncharge 300.00".
   After that and both corrections, `charge a g 300` is refused, because `a` was partly disallowed.
   Starting with `b` fails in the same way. What would go back rises from 200.00 to 500.00, though
   the right result, 400 on each purpose, fits both limits. Even with no disallowance, such a swap
   means entering a charge again, which the ticket didn't want. Should one day's corrections be
   judged together? This belongs with the open question in NOTES.md.
2. **Money that an entered cost has used can still show as free.** After `expense a 900 books`, with
   no charge, 1,000.00 is free to spend. The only sign is "Expenses not charged to a grant". The
   same happens with `expense a 900 books #88 charge g`, where the invoice number starts a comment.
   Should a grant show the uncharged costs that would fit it?
3. **So can money that a later entry has claimed.** With 800 of payroll already charged for
   2026-09-01, the statement for 2026-08-01 says that 1,000.00 is free, and that later entries are
   left out. Charge a new cost of 1,000 that day, and the command stops at the payroll's line, with
   no figures for any day. Is that what rule 12 in NOTES.md should allow?
4. **A remark that doesn't start with a plain `#` becomes purposes.** With `purpose books // never
   travel`, a flight of 900 charged as `travel` is released. So it is with `;`, `-` or the full-width
   `＃`. Only the grant's heading shows it. Should a purpose with no letter or digit be a mistake?
5. **A receipt that's entered twice counts twice,** since receipts have no names. A second
   `receipt g 1,000` shows 2,000.00 received, all of which would go back. Should two identical
   receipts on one day get a warning?
6. **A large gift is used up by a small match.** A donation of 50,000, matched to a target of 500,
   can't help another grant with the other 49,500, and the match can't be taken back. Should a gift
   be divisible, as a cost is?
7. **Money can be called due while it can still be earned.** If `g` ends on 2026-06-30, fully spent,
   and its installment opens on 2026-10-01, August's statement has 1,000.00 "due to be returned
   now", beside the installment that's next. Should money that only waits for a date be shown apart?
8. **A canceled installment keeps its gifts.** Take two installments of 1,000 that each need a match
   of 500, with 500 raised and 1,000 spent. If a termination cancels the first, nothing is earned.
   The owner has already chosen this, and likewise that a refund of 300 shows as owed by the funder.

## 2027-01-09: a second look, as of 6183ee9
**No bug was found.** This review looked where the one above didn't, and adds seven gaps to its list.

### What was tried
- What refusals say, in 2,000 random journals. Following a refused correction's advice got it
  accepted all 1,584 times, and where an amount was named, a cent less wasn't enough. A cent beyond
  a refusal's "only …" was always refused. The amount itself can still be refused by a second rule.
- The same journals with their days shuffled, and 7,247 corrections against the day before. No
  figure changed.
- "Every journal that's accepted today gives the same statement", against builds from before the
  last two tickets. All 4,500 statements matched.
- Keywords as names, an award that's commented out, a byte order mark in the middle, termination
  before the start and after the end, and wrong options.
- Two sizes at once, such as 200,000 charges on 1,200 installments, or 500 installments that each
  wait for 500 reports. The slowest, 200,000 corrected costs on 5,000 purposes, took 4 seconds.
- The library, from a separate project: pro rata and leeway near the largest amount, the years 0 and
  9999, a copied book, and a standing after each of 300,000 costs. Nine ways of changing a book
  without `record` all failed to compile.

### For the owner to decide
Each of these was seen, and breaks no rule in SPEC.md, README.md or NOTES.md. The likeliest to cost
money come first. Unless they say otherwise, the examples use a grant `g` of 1,000, all received,
for `books` and `tutoring` through 2026-06-30.

9. **A "lapsed" installment can still be nearly all earned.** Make it `installment 1,000 after final
   match 500 pro-rata`, with 499 raised and 1,000 spent. On 2026-08-01 the statement says
   "Installment 1 (lapsed): 1,000.00 is locked", with 1,000.00 due to be returned. Yet once the
   report is accepted, only 2.00 is due. A treasurer could send it all back, and skip the report.
   A later installment is also called "next" in its place. Should it lapse only when nothing more of
   it can be earned?
10. **The approval of an earlier request grants the later one.** Ask to extend spending to
    2026-07-31, and then to 2026-12-31 before the funder answers. Record its yes to the first as
    `approve-extension g spending`, and a cost of 900 in November is released. Likewise, after
    requests to rebudget 100 and then 400, a bare approval moves 400. Should an approval have to
    give its date or amount when a request was replaced?
11. **`max` fills an installment that can never be earned.** Add an installment of 4,000 that a
    termination cancels. `charge a g max` still takes all of a cost of 5,000, and releases 1,000. A
    second grant that could have paid the other 4,000 shows it as due back, and "Expenses not
    charged to a grant" is 0.00. The only sign is "Spent beyond what is earned", which "In all"
    doesn't total. Should `max` leave out what's canceled?
12. **A backdated correction can shrink a later `max`, with no message.** Budget 500 for each
    purpose. Charge `a`, 400 for books, in February, and `b`, 400 for tutoring, with `max` in June.
    Then add `2026-05-01 reclassify a tutoring`. It's accepted, June's Spent falls from 800.00 to
    500.00, and what would go back rises from 200.00 to 500.00. Without `max`, the command stops at
    `b`'s line. Should the statement say when `max` took less than the whole cost?
13. **A funder can't change its mind about a disallowance.** After `disallow a g` for a cost of 900,
    a successful appeal can't be recorded, since `charge a g` is refused for good. She has to delete
    the line, which changes past statements, or enter the cost again under a new name, which leaves
    "Expenses not charged to a grant" 900 too high. The last ticket objected to just those two
    choices. Should there be an entry that lifts a disallowance?
14. **Nor can a cost be lowered.** If a supplier gives back 400 of a cost of 900, `uncharge a g 400`
    puts the grant right. But the 400 then shows under "Expenses not charged to a grant", as if
    another grant could pay for it. Should there be an entry for a supplier's credit?
15. **Another Stet project can't add the library.** `stet add` refuses the project's top folder, and
    refuses src/grants because no module there is a `pub module`. An import by path is refused too.
    Copying the folder into the other project works, but README.md doesn't say to. Should the
    library be a package?
