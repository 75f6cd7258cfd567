# Restricted Grant Standing

A charity's treasurer can have money in hand that she isn't yet allowed to use. This program tells
her how much of each grant is promised, earned, free to spend or due to be returned, and what blocks
the next installment. It's a library, with a small command that drives it.

She keeps a journal, which is a text file of dated entries. In this one, a funder awards 10,000 and
pays it all at once, though 4,000 of it waits for a report. The charity then pays its tutors. The
journal is in [examples/first.journal](examples/first.journal).

```
2026-01-05 award reading
  purpose tutoring books
  period 2026-01-01 2026-12-31
  report midyear 2026-07-31
  installment 6,000
  installment 4,000 after midyear
2026-01-20 receipt reading 10,000
2026-03-31 expense payroll-q1 2,500 tutoring charge reading
```

To see where the grant stood on May 1, build the command and run it from the project's top folder:

    stet build
    tmp/main examples/first.journal --on 2026-05-01

It prints this statement:

```
Standing on 2026-05-01

reading, for tutoring, books: open through 2026-12-31
  Promised                              10,000.00
  Earned                                 6,000.00
  Received                              10,000.00
  Spent                                  2,500.00
  Released from restriction              2,500.00
  Free to spend                          3,500.00
  Would go back if it ended today        7,500.00
  In hand, but not yet usable            4,000.00
  Installment 2 (next): 4,000.00 is locked, because
    - the report midyear is due on 2026-07-31

In all
  Free to spend                          3,500.00
  Would go back if all ended today       7,500.00
  Of that, due to be returned now            0.00
  Expenses not charged to a grant            0.00
  Donations not used for a match             0.00
```

Of the 7,500 that she still holds, she may spend 3,500. The other 4,000 is locked until the funder
accepts the report. [examples/charity.journal](examples/charity.journal) is a longer journal, with
two grants and their matching gifts.

The command reads a journal, or standard input, and changes no file. Without `--on` it uses today's
local date. It exits with 1 for a mistake in the journal, giving one line's number and no figures,
with 2 for a wrong option or input that it can't read, and with 3 if output was lost.

The rest of this page explains the figures and the entries, [what the program can't
do](#what-it-cant-do), and [what's proved and what's only tested](#whats-proved-and-whats-tested).
[NOTES.md](NOTES.md) has the rules that must always hold, and the finer points.

## The figures
A statement gives these figures for each grant.

| Figure | What it is |
|-|-|
| Promised | All of the grant's installments, including any that have lapsed |
| Earned | The part whose conditions are met |
| Received | Receipts less refunds |
| Spent | The costs that are charged to the grant, which all fit its purpose and dates |
| Released | The lesser of earned and spent |
| Free to spend | What's both received and earned, less what's spent. Zero unless the grant is open |
| Would go back | What's received but not released. Once the grant has ended, this is due |
| Owed by the funder | What's earned but not received. After the end, what's released but not received |

## The journal
Each entry begins with its date. Entries may be in any order of date, and those of one day count in
the order they're written. A name is one word, an amount is like `1250` or `1,250.00`, and a word
that begins with `#` starts a comment. An award's terms are indented below it.

Purposes are parted by spaces. Each has to begin and end with a letter or digit, of any script, and
may also end with a letter's accent or vowel sign. One that holds a `#` or a comma is a mistake.
Other names, such as `cheque#7`, may hold either.

**A remark in plain words is still read as purposes.** `purpose books never travel` lets the grant
pay for travel. Write `purpose books # never travel`.

```
2026-01-05 award reading
  purpose tutoring books          # the kinds of cost that it pays for
  period 2026-01-01 2026-12-31    # when those costs may occur
  gifts 2026-01-01 2026-09-30     # when matching gifts count, if not in the period as awarded
  report midyear 2026-07-31       # a report, and when it's due
  installment 20,000
  installment 15,000 opens 2026-07-01 after midyear match 10,000
  installment 5,000 match 2,500 pro-rata
2026-01-20 receipt reading 20,000
2026-03-31 expense payroll-q1 7,500 tutoring charge reading
2026-05-09 donation okafor 6,500 match reading
```

An installment may wait for a date (`opens`), for reports (`after`, once for each) and for donations
(`match`, on top of what earlier installments need). With `pro-rata`, raising part of that amount
earns the same part of the installment, rounded down to a cent.

An installment has lapsed if a termination canceled it before it opened, or if its match closed
short. But a pro rata one that isn't canceled hasn't lapsed while a share of at least a cent waits
for a report or its opening date. It can be next, and has a line such as "Even so, 998.00 of it can
still be earned." Once that share is earned, the rest has lapsed.

| After the date | What it records |
|-|-|
| `receipt GRANT AMOUNT`, `refund GRANT AMOUNT` | Money from the funder, or back to it |
| `expense NAME AMOUNT PURPOSE [charge GRANT]` | A cost |
| `reclassify EXPENSE PURPOSE` | The whole cost has that purpose, from this entry on |
| `charge EXPENSE GRANT [AMOUNT]` | The grant pays for that much of it, or for all that's left |
| `charge EXPENSE GRANT max` | It pays for as much as fits. So does `expense … charge GRANT max` |
| `uncharge EXPENSE GRANT [AMOUNT]` | The treasurer takes back that much of a charge, or all of it |
| `disallow EXPENSE GRANT [AMOUNT]` | The funder does so |
| `donation NAME AMOUNT [match GRANT]` | A gift |
| `match DONATION GRANT` | The whole gift counts toward that grant's match |
| `reverse DONATION` | The gift bounced, or was given back |
| `waive-match GRANT` | The funder drops the matching requirement |
| `submit-report GRANT REPORT` | Also `accept-report`, `reject-report` and `waive-report` |
| `request-extension GRANT DEADLINE DATE` | DEADLINE is `spending` or `gifts` |
| `approve-extension GRANT DEADLINE [DATE]` | The funder grants that date, or the one requested |
| `deny-extension GRANT DEADLINE` | The funder refuses |
| `request-rebudget GRANT FROM TO AMOUNT` | The charity asks to move budget between two purposes |
| `approve-rebudget GRANT FROM TO [AMOUNT]` | The funder moves that amount, or the one requested |
| `deny-rebudget GRANT FROM TO` | The funder refuses |
| `terminate GRANT` | The grant ends that day, for good |

The deadlines for `spending` and for `gifts` are separate, even in an award with no `gifts` line.
More time to spend isn't more time for the match, which needs its own request and approval:

```
2026-09-01 request-extension reading gifts 2026-11-30
2026-09-15 approve-extension reading gifts
```

If a pending request replaced others, and they didn't all name the same date, its approval has to
give one, or it's a mistake. The same goes for a rebudget's amount. An approval or a denial ends all
of those requests, and the next one starts afresh.

A disallowance sets a ceiling: what that grant still pays for that expense just after it. What's
uncharged later can be charged again, up to the latest ceiling and under the other rules. A full
disallowance leaves no room.

## Budgets
An award may give each of its purposes a budget. They have to add up to just what's promised.

```
2026-01-05 award reading
  purpose tutoring books
  period 2026-01-01 2026-12-31
  budget tutoring 6,000
  budget books 4,000
  leeway 10%                      # a whole number from 0 to 100, and 0 if it's left out
  installment 6,000
  installment 4,000 opens 2026-07-01
2026-01-20 receipt reading 10,000
2026-02-01 expense pay 1,000 tutoring charge reading
2026-03-01 expense novels 1,500 books charge reading
```

A purpose's limit is its budget in force plus the leeway, rounded down to a cent, and never more
than what's promised. A charge beyond that limit is refused, and so is one beyond the whole award.
An `uncharge` or a `disallow` gives room back. `max` charges the least of what's uncharged, the
purpose's room, the award's room and the room below any ceiling, with a budget or without. It's
refused if that comes to nothing, and later room doesn't enlarge it. For `max` alone, the award's
room leaves out installments that a termination has canceled. One that missed its match still
counts, since the funder may waive that.

The statement has a table after the grant's figures. For that journal, on 2026-05-01, it's this:

```
  By purpose                Budget          Limit          Spent  Free to spend
    tutoring              6,000.00       6,600.00       1,000.00       3,500.00
    books                 4,000.00       4,400.00       1,500.00       2,900.00
  Together, these purposes may spend only 3,500.00.
```

A purpose is free to spend its limit less its spending, but no more than the grant is. The last line
appears when that column adds up to more than the grant's own figure.

A request for a rebudget reserves nothing, and replaces a pending one for the same FROM and TO. The
statement lists those that are pending, oldest first. A request or an approval is refused unless
FROM has that much budget, and its lowered limit still covers what's spent on it. TO may be a new
purpose. Approval adds it after the others, and its costs within the grant's dates, even earlier
ones, can then be charged. A purpose whose budget falls to zero stays listed. A grant can be
rebudgeted after its period ends, but not once it's terminated, or if it has no budget.

## Correcting a cost's purpose
If a cost was entered under the wrong purpose, add an entry that gives it the right one:

```
2026-07-10 reclassify inv-88 tutoring
```

Statements for earlier days stay as they were. The expense keeps its name, date, amount and charges,
and any disallowance. In a budgeted grant's table, what's charged moves to the new purpose's row.
Later charges go by the new purpose, and by the expense's own date. A cost can be corrected again,
or back, and after a grant has ended, but not to the purpose that it already has.

A correction is refused if a grant that pays for the cost isn't for the new purpose, or would go
beyond that purpose's limit. The message says what to `uncharge` first. Write that above the
correction, with the same date. A rebudget can also make room, once it's approved.

## What it can't do
- A receipt that's entered twice counts twice, since receipts have no names.
- A backdated correction can shrink a later `max`, with no message. If the corrected cost uses up
  room in its new purpose, a later `max` for that purpose just charges less.
- A disallowance can't be lifted. There's no entry for a successful appeal, and a ceiling never
  rises.
- A supplier's credit has no entry. An `uncharge` puts the grant right, but that amount then shows
  under "Expenses not charged to a grant".

## The library
The library is in src/grants, and uses no files or clock. Another project uses it by copying that
folder into its own source, since `stet add` refuses it.

Make a `Book`, pass each `Entry` to `book.record` in order of date, and call
`book.standing(name, today)`. For a day before the last entry, make a book of just the entries up to
that day. [entry.stet](src/grants/entry.stet) lists the events and refusals, and
[examples/demo.stet](examples/demo.stet) is a whole program:

    stet build examples/demo.stet -o tmp/demo && tmp/demo

For a budget, give the `Terms` their `budgets` and `leeway`. The table is a standing's `by_purpose`,
a grant's `purposes` are those in force, and `book.pending_rebudgets(name)` lists its requests.
To correct a cost's purpose, record the event `:reclassify(expense, purpose)`. The amount in the
"Even so" line is an installment's `waiting_share`, and an expense's `ceilings` are by grant.

## What's proved, and what's tested
What's proved holds for every possible input, and `stet prove --thorough` checks it. What's tested
has been tried on examples and on random histories, by `stet test --thorough --scripts`.

These are proved of the library, for the entries that it's given.

Costs and donations:
- An expense's charges never add up to more than the expense, and what a grant has spent is just the
  sum of the charges to it.
- Every charge fits its grant's current purposes and dates, and no more is released than is charged.
  `max` charges just the most that fits, leaving out canceled installments.
- A grant never pays more of a cost than its funder's latest disallowance left. An amount that has
  just been uncharged can always be charged again.
- A donation counts toward one grant at most, and never moves to another. It counts only if it was
  given within that grant's dates for gifts.

Budgets:
- A grant never pays more for a purpose than its limit, and its budgets always add up to what's
  promised.
- A grant keeps the purposes and budgets of its award until a requested rebudget is approved. Then
  just the approved amount moves. The request alone changes no figure or purpose.

Corrections:
- An expense's date and amount never change. Only a correction changes its purpose.
- A correction keeps the cost's charges and disallowances, and changes no grant's figures outside
  the table by purpose.
- A cost can be corrected to any other purpose, unless a grant that pays for it isn't for that
  purpose, or would go beyond its limit.

Deadlines:
- A grant starts with the dates of its award. A deadline gets later only when a request for that
  very deadline is approved. It moves to the approved date, and no other date moves.
- An extension is pending only if it was requested, and the request changes no grant's standing.
- If the funder approves both extensions on one day, their order makes no difference.
- A termination cuts both deadlines short, and makes neither later.

Requests:
- An approval that gives no date or amount is accepted only if every request since the last decision
  named the same one, and that's what it grants.

Figures:
- Each figure is as [the table of figures](#the-figures) says. A budgeted grant has one row for each
  purpose, with the right figures.
- An installment is fully earned, and has no blockers, exactly when its conditions are met. Until
  then it earns nothing, or its pro rata share if only the match is lacking. Each blocker that's
  given is true, with the right date, status or shortfall.
- An installment has lapsed just when [the journal's rules](#the-journal) say, and a share that can
  still be earned has the right amount. One that has lapsed earns no more through reports or time.
- A new cost of today's can always be charged, if it's for one of the grant's purposes and within
  what's free to spend on it. That counts only the charges so far. If a journal already has charges
  dated after today, the new one can leave them no room, and the command then stops at their line.
- What would go back is just what falls due if the grant is terminated that day.

Entries:
- An entry is accepted exactly when it's in order of date, keeps the book's amounts under about 92
  quadrillion in all, and meets the rules in [allowed.stet](src/grants/allowed.stet). A refused
  entry changes nothing.
- A receipt, a report's status, a waiver, a charge or a match comes only from its own entry.
  [effects.stet](src/grants/effects.stet) says what each entry does.
- `book.standing` refuses a day before the book's last entry.
- `book.record`, `book.standing` and the totals of what's uncharged and unmatched never overflow or
  panic, short of running out of memory.

These are proved of the command:
- A day's figures count no entry from after that day, such as a later correction.
- Each label in a grant's figures is paired with the right amount of a standing, and each label
  under "In all" with the right total. Writing the statement never overflows or panics.

The proofs stop there, and these are only tested:
- That the journal is read correctly and without a panic, and that all of its entries up to the day
  are counted, in the right order. So it's partly proved and partly tested that a correction leaves
  earlier days' figures as they were.
- That an installment lists all of its blockers, and which installment is next.
- Which reports and pending requests are listed, and the order of rebudgets and of rows by purpose.
- That each grant is printed with its own standing, and is counted once under "In all".
- Which lines appear, and their wording and digits. That includes the columns of the table by
  purpose, and its last line.
- Which day is today, which reason a refusal gives, and the exit codes. For a charge,
  [charges.stet](src/grants/charges.stet) has the reasons in their order.

The tests compare six kinds of random history with a slow, separate model: in the library after each
entry, and as journals, with every line of each day's statement. The examples in src/command cover
whole statements, refusals and exit codes, by subject, and one test runs the example at the top of
this page. Four scripts run journals of over half a million entries: plain, with budgets, with
corrections and with funders' decisions. Another checks that a caller can't get a standing except
through `book.standing`.
