# Notes

## Open questions
The spec is silent on these. Each says what the program does until the owner decides.

- **Who picks the grant that pays for a cost?** The treasurer does, by charging it. An eligible
  expense that she hasn't charged releases nothing. Donations are matched by her in the same way.
- **Is a grant's match one requirement, or one for each installment?** One. A donation goes whole to
  one grant, and the grant's donations fill its installments' shares in order. So a large donation
  can help two installments of the same grant, though no cent of it counts twice.
- **Does a report count when it's sent, or when it's accepted?** When the funder accepts or waives
  it, even late. A late report doesn't lock again what was already earned.
- **Can a grant still be earned after it ends?** Yes, as when a final report is accepted. That
  releases costs that fell within its dates, and so lowers what is due back.

## Rules that must always hold
1. No cent of an expense is charged to two grants.
2. No donation satisfies two matching requirements.
3. Spending outside a grant's purpose or dates never releases its money.
4. A requested extension changes nothing until it's approved.
5. I'm never told that I may spend money that hasn't arrived, isn't earned or is already spent.
6. Every cent that I hold is either released by a cost or would go back if the grant ended today.
7. An installment is earned exactly when its conditions are met, and until then I'm told why not.
