# Notes

## Rules that must always hold
1. No cent of an expense is charged to two grants.
2. No donation satisfies two matching requirements.
3. Spending outside a grant's purpose or dates never releases its money.
4. A requested extension or rebudget changes no figure, deadline, limit or purpose until it's
   approved, and nothing moves on an approval that could mean two different dates or amounts.
5. I'm never told that I may spend money that hasn't arrived, isn't earned or is already spent.
6. Every cent that I hold is either released by a cost or would go back if the grant ended today.
7. An installment is earned exactly when its conditions are met, and until then I'm told why not.
   One that's called lapsed can't earn more through a report, or the passing of time.
8. The deadlines for gifts and for spending each get later only when the funder approves an
   extension of that very deadline. Approving both on one day gives the same standing in either
   order, whatever their two dates.
9. A grant never pays more for a purpose than its limit, and its budgets always add up to what's
   promised.
10. A grant never pays more of a cost than its funder's latest disallowance left.
11. A correction never changes the figures for a day before it, what a cost came to, or what any
    grant is promised, has earned or has received. Nor does it take a charge back by itself, since I
    pick each cost's grant.
12. A new cost of today's, within what I'm told is free to spend on its purpose, can always be
    charged. That counts only the charges so far. If the journal already has charges dated after
    today, the new one can leave them no room, and the command then stops at their line.

## Other rules
Amounts, names and text:
- There's one currency, with two decimal places. Every amount is above zero, including a budget in
  an award. Only a rebudget can bring a budget to zero.
- Names and purposes are compared exactly, so `Books` isn't `books`. A name can't be used for two
  grants, two expenses or two donations.
- A purpose that an award lists twice has one budget and one row, though the heading repeats it.
- A purpose that holds both a comma and a `#` gets the advice for both. Only the plain `,` and `#`
  count, and only in a journal: the library takes any text as a purpose.
- At the ends of a purpose, letters and decimal digits are as Unicode has them, so `co2` is a
  purpose and `co₂` isn't. An invisible or enclosing mark isn't an accent.
- A journal's line ends with LF, CR LF, CR or any other of Unicode's line ends, even in a comment.
  Any of Unicode's spaces, such as a no-break space, parts words or indents a term.
- Entries after the day that's asked about are left out of the figures, but a mistake in one still
  stops the command.

Receipts and costs:
- A receipt beyond the award is recorded, and is returnable. A refund can't exceed what's received.
- A refund doesn't lower the award. If 300 that's earned is refunded while the grant is open, the
  funder is shown as owing 300 again.
- An eligible expense that hasn't been charged releases nothing, and its money still shows as free
  to spend. A cost may be charged before the money is earned or received.
- An expense outside a grant's purpose or dates can be recorded, but not charged to it. The
  expense's date is what counts, so it can be charged later: after the award, after an extension is
  approved, or after the end. Donations are matched in the same way.
- A charge that breaks several rules is refused for the first of these, even if a later one leaves
  less room: its ceiling, the grant's purposes, its dates, the purpose's limit, the whole award, and
  what's uncharged of the expense.
- A funder can disallow only what's charged at the time. The ceiling that it sets leaves out
  anything that the treasurer had uncharged just then.
- A correction moves all of an expense's charges or none. It goes by each grant's purposes and
  limits at that entry, even if the grant was terminated. A grant that no longer pays for any of the
  expense has no say.

Donations, reports and installments:
- A grant has one matching requirement, and only the donations that the treasurer matches count
  toward it. They fill its installments' shares in order, so a large one can help two installments.
- An installment that a termination canceled keeps its share of the donations, even if that leaves a
  later one short, since ending a grant shouldn't earn anything.
- A match can't be taken back. A reversed donation stops counting, which can lock an installment
  again, and it can't be matched afterward.
- Donations beyond a match's target are accepted, and are used up. A grant with no match, or a
  waived one, takes none. After a waiver, a pending request for `gifts` can be denied, but not
  approved.
- Installments unlock independently, apart from taking donations in order. The next installment is
  the first that's locked and hasn't lapsed. A canceled one lists no reports as blockers.
- A report is accepted or rejected only after it's submitted. A rejected one can be submitted again,
  and acceptance or a waiver is final.
- A report counts when the funder accepts or waives it, even late. A late report doesn't lock again
  what was already earned.
- Conditions can be met after the end, as when a final report is accepted. That releases costs that
  fell within the grant's dates, and so lowers what is due back. An installment that opens after
  the end is due back until it opens.

Requests and terminations:
- An extension has to go beyond its own deadline in force, wherever the other deadline is. It may be
  requested or approved after that deadline has passed, and then covers the gap. A new request
  replaces a pending one, and the statement lists only the latest.
- A funder may approve more of a rebudget than was requested, or less. The amount that's approved is
  tested against that day's budget and spending. A request that no longer fits stays pending.
- Termination cuts both deadlines short. It keeps that day's costs and gifts if their deadlines
  hadn't passed, drops pending requests, and rules out extensions.
