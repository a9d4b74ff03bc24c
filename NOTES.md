# Notes

## Open questions
- **Should retitling a novel take its ready negotiations off the desk?** It doesn't. One that was sent for
  signing as The Glass Tower is signed as Winter Court, if that's its title by then.
- **Should a braille blank inside a name count as a space?** It doesn't, so it makes another title, author
  or buyer, as a look-alike letter from another alphabet does. Ignoring it would keep a book from opening
  if two of its novels differ only by one.

## Rules that must always hold
A *right* is one language in one format of one novel, which is one cell of its grid.

1. No right is sold twice, even when two signings arrive together.
2. A narrowed proposal has exactly the rights that the buyer asked for and that are still unsold.
3. Only its own agent can edit a negotiation. A director can sign it, send it back, hand it over and
   add notes, but can't change what the buyer asked for or offered without becoming its agent.
4. Only a director signs, and only what the agent has marked as ready and the buyer has been told of.
   A negotiation needs an advance, even of 0, to be sent for signing. It comes off the director's desk
   when its buyer, rights or money change, and when a call-back is recorded.
5. A signed deal never changes, except that a director can revert it.
6. Only its agent and the directors see a negotiation's money, contact, follow-up date and history.
7. Every change to a negotiation is in its history, which nobody can rewrite. Only its agent and the
   directors add to that, each under their own account. Each line bears the time of its change. No
   negotiation is deleted.
8. Only a director changes the catalog, and decides who has an account.
9. Someone who isn't signed in sees nothing of the book.
10. A deal keeps the title, Korean title and author that it was signed under. While it's in force, no
    other entry in the catalog has that author with either title, so no right is sold twice that way.
11. Whoever sends a negotiation for signing is still its agent when it's signed.
12. Only a director changes anyone's name.

Everyone who is signed in sees every novel's grid, and each negotiation's buyer, agent, stage and
rights. A director can also do all that an agent can, for buyers of their own.

## Other rules
- A right is *contested* when it's unsold and two or more open negotiations want it. With one, it's
  still free, and is drawn as *wanted*.
- A buyer is due a call-back whenever what they can have differs from what they were last told, or
  nothing is left. That includes asking for a right that's already sold, and one coming back when a
  deal is reverted. Until the agent records the call, closes the negotiation or edits those rights out
  of the request, it can't be sent for signing or signed.
- A call-back counts only for the buyer and the rights that it was about. If a right is dropped from
  the request and added again, or the buyer's name is changed to another, even to mend a typo, they're
  taken not to have heard that it's sold.
- A request needs at least one unsold right, when it's recorded, changed or reopened.
- One buyer can't have two open negotiations for the same right.
- The catalog refuses a novel if its author already has one with either of its titles, in either field.
- A deal's page shows "Signed as" whenever its titles or author differ at all from the catalog's, even
  once it's reverted. A deal from before these were kept has those that its novel had at the upgrade.
- Capitals, spaces, dashes, apostrophes, quotation marks, invisible characters and full-width letters
  don't make another buyer, title or author. Accents and other punctuation do.
- A title, author, buyer or person's name is refused as blank if it has only spaces, Hangul fillers,
  braille blanks and other invisible characters. One that's already saved stays until its form is next
  saved. A Korean title may be blank.
- A signing is refused once if the deal has changed since the director saw it, or if one of its rivals
  has appeared, gone or changed.
- Sending back and reverting need a reason. A reverted deal can't be signed again, and isn't in the
  ledger or its totals.
- A director can hand over anything that hasn't been signed, even to themselves. A ready negotiation goes
  back to Negotiating, which the dialog and the history say, and any other keeps its stage. A handover is
  refused once if its agent's name, or whether it's ready, isn't what the director saw, so a late one
  may miss a move between namesakes. The old agent then can't see its terms or history. Disabling an
  agent doesn't hand over or close their negotiations.
- If an earlier release handed over a negotiation and left it ready, it stays on the desk but can't be
  signed. The director is told to send it back.
- A request that's half filled in stays on the device until it's saved or canceled, or its agent signs
  out.
- A history shows its newest 100 lines, and "Show earlier" adds 100 more. Those stay as they were loaded,
  names included. If 100 new lines come after that, it folds back to the newest 100.
- Dates are Seoul's. A follow-up can't be set for a day that has passed there.
- Disabling or demoting a director withdraws every unaccepted invitation that they were the last to send.
  Restoring them brings none back. Invitations from before senders were recorded stay.
- Nobody joins by themselves. Directors can demote or disable each other, but not themselves.
- Directors change names under People, including their own. Two people may share one. A person's
  negotiations and lines show their present name, but a handover's wording keeps the names of its day.
- There are sixteen languages, and Korean isn't one of them. There are no territories, and money is in US
  dollars.
- A deal doesn't expire. Its rights can be sold again only once a director reverts it.
- A closed negotiation gets no call-back, even when its rights come back.
