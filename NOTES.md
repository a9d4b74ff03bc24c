# Notes

## Rules that must always hold
A *right* is one language in one format of one novel, which is one cell of its grid. Days are Seoul's.

1. No two deals hold the same right on the same day, however signings, renewals and midnight fall, and even
   if the clock is set back. Reverted deals hold nothing.
2. A narrowed proposal has exactly the rights that the buyer asked for and that are still unsold.
3. Only its own agent can edit a negotiation. A director can sign it, send it back, hand it over and
   add notes, but can't change what the buyer asked for or offered without becoming its agent.
4. Only a director signs, and only what the agent has marked as ready and the buyer has been told of, under
   the titles and author that the director saw. Whoever sends a negotiation for signing is still its agent
   when it's signed. It needs an advance, even of 0, to be sent. It comes off the director's desk when its
   buyer, rights, money or term change, and when a call-back is recorded.
5. A signed deal never changes, except that a director can change its last day, or revert it if it hasn't
   expired and has no upcoming renewal. Its buyer, rights, money, term and first day stay as signed.
6. Only its agent and the directors see a negotiation's money, term, contact, follow-up date and
   history. Once it's signed, everyone sees its first and last days.
7. Every change to a negotiation is in its history, which nobody can rewrite. Only its agent and the
   directors add to that, each under their own account. Each line bears the time of its change. No
   negotiation is deleted. Changing a last day, reverting and sending back each need a reason, which is in
   the history and has something that a person can see.
8. Only a director changes the catalog, decides who has an account, or changes anyone's name.
9. Someone who isn't signed in sees nothing of the book.
10. A deal keeps the title, Korean title and author that it was signed under. While it's in force or
    upcoming, no other entry in the catalog has that author with either title, so no right is sold twice
    that way. A title in quotation marks or brackets is the same title.
11. Unless its deal is reverted, a right is sold through the last day, and free from the next unless it's
    renewed. A renewed right is never free in between. Nobody else can sign for a right before it's free.
12. A deal has at most one renewal that's open or signed. A renewal keeps its buyer, and asks only for
    rights of that deal. A lapsed renewal is unlinked from its deal only as it's signed, or as that deal is
    put back in force.

## Other rules

### Requests and call-backs
- There are sixteen languages, and Korean isn't one of them. There are no territories, and money is in US
  dollars.
- A right is *contested* when it's unsold and two or more open negotiations want it. A negotiation's page and
  its call-back card say so too, even of a right that has just come back. With one, it's still free, and is
  drawn as *wanted*.
- A request needs at least one unsold right, when it's recorded, changed or reopened.
- One buyer can't have two open negotiations for the same right.
- A request that's half filled in stays on the device until it's saved or canceled, or its agent signs out.
- An open negotiation is due a call-back whenever what its buyer can have differs from what they were last
  told, or nothing is left. That includes asking for a right that's already sold, and one coming back when a
  deal expires or is reverted, or going again when it's put back in force. Until the agent records the call,
  closes the negotiation or edits those rights out of the request, it can't be sent for signing or signed.
  A closed one is never due a call-back.
- A call-back counts only for the buyer and the rights that it was about. If a right is dropped from
  the request and added again, or the buyer's name is changed to another, even to mend a typo, they're
  taken not to have heard that it's sold.
- A follow-up can't be set for a day that has passed.

### Signing, reverting and handing over
- A signing's question names the title, any Korean title and the author. It says "will be due a call-back" of
  just the rivals who will be once it's signed, so not of one who is left with just what they last heard.
- A signing is refused once, and stays on the desk, if the deal has changed since the director saw it, or if
  one of its rivals has appeared, gone or changed. That includes any change to the titles or author, even of
  a capital, but not a new genre or pitch. It also includes the days that the director was shown. With no end
  and no renewal, none are shown, so midnight doesn't stop it.
- A reverted deal can't be signed again, and isn't in the ledger or its totals. So reverting is for a deal
  signed in error, and its dialog points to "Change last day" for one that ended early.
- A director can hand over anything that hasn't been signed, even to themselves. A ready negotiation goes
  back to Negotiating, which the dialog and the history say, and any other keeps its stage. A handover is
  refused once if its agent's name, or whether it's ready, isn't what the director saw, so a late one
  may miss a move between namesakes.
- If an earlier release handed over a negotiation and left it ready, it stays on the desk but can't be
  signed. The director is told to send it back.

### Titles and names
- The catalog refuses a novel if its author already has one with either of its titles, in either field.
- An entry can still have the author and a title of another's deal that's in force or upcoming, if an earlier
  release listed it or the clock was set back. Nothing is signed for it until it's retitled, or that deal
  ends (rule 10).
- A deal's page shows "Signed as" whenever its titles or author differ at all from the catalog's, even
  once it's reverted. A deal from before these were kept has those that its novel had at the upgrade.
- Capitals, spaces, dashes, apostrophes, quotation marks of any script, brackets of any kind, < and >,
  full-width letters, and control, format and other invisible characters don't make another buyer, title
  or author. Nor do the signs that are typed for brackets, such as ≪ and ≫. What's inside brackets still
  counts, and so does a braille blank inside a name.
- A title, author, buyer, person's name, required reason or note of its own is refused as blank if it has only
  spaces, Hangul fillers, braille blanks and other invisible characters. A name that's already saved stays
  until its form is next saved. A Korean title may be blank.

### People
- Everyone who is signed in sees every novel's grid, and each negotiation's buyer, agent, stage and rights.
  A director can also do all that an agent can, for buyers of their own.
- Nobody joins by themselves. Directors can demote or disable each other, but not themselves. Disabling an
  agent doesn't hand over or close their negotiations.
- Disabling or demoting a director withdraws every unaccepted invitation that they're recorded as the last
  to send. Restoring them brings none back.
- Directors change names under People, including their own. Two people may share one. A person's
  negotiations and lines show their present name, but a handover's wording keeps the names of its day.

### Lists and histories
- A search of Deals or Negotiations finds a row that has each of its words, anywhere. "Every language" is
  searched as if all sixteen were also spelled out.
- The ledger's "Deals" and "Advances" count deals that are in force, upcoming or expired. "Rights sold"
  counts only those in force. Starts, Ends and Status are the last columns of its CSV.
- "Who else asked" on a deal's page lists every other buyer's negotiation whose request includes any of its
  rights, whatever its stage, even once the deal has expired or been reverted.
- A history shows its newest 100 lines, and "Show earlier" adds 100 more. Those stay as they were loaded,
  names included. If 100 new lines come after that, it folds back to the newest 100.

### Terms and expiry
- A term is 1 to 360 whole months. Blank means no end, as for every deal from before there were terms.
- A deal starts on the day that it's signed. It's signed to last until the day before the same date that many
  months later, or that month's last day if it has no such date.
- From the midnight after its last day, a deal is Expired. That frees its rights and titles, and adds no line
  to any history. Open pages catch up within a minute.
- From 90 days before its last day until it expires, a deal is under "Ending soon" on its agent's and the
  directors' desks, soonest first, unless a signed renewal has all its rights. That goes for a short
  renewal that's still upcoming too. The count beside "Desk" leaves these out.
- A sold cell shows until when, counting a signed renewal.

### Changing a last day
- A last day can be changed while its deal is in force, upcoming or expired. It can be from the deal's first
  day to the last that a 360-month term would give it, and can't go back to "No end".
- It takes effect at once. A day that has passed makes the deal Expired, and today or a later one puts an
  expired deal back in force.
- The deal's history gets one line, with the old last day or "No end", the new one and the reason. Rivals'
  histories get none. Picking the day that it already has changes nothing, and adds no line.
- The change is refused once if the last day isn't the one that the director saw.
- While the last day differs from the signed one, the deal's page says "Changed" beside it, to everyone.
- A deal can't be made to reach a day on which another deal has one of its rights, even one that has
  expired. That includes a deal for another entry in the catalog, if the two were signed under the same
  author and either title (rules 1 and 10).
- A deal with a signed renewal keeps its last day, unless that renewal is reverted. A later day would overlap
  it, and an earlier one would leave a gap (rules 1 and 11).
- An expired deal can't be put back in force while another entry has the author and either title that it was
  signed under (rule 10).

### Renewals
- A deal's agent or a director can renew it, if it's in force and has an end. That opens an inquiry of their
  own, with the deal's buyer, contact and rights, and no advance, royalty or term. Renew is refused while
  the buyer has another open negotiation for one of those rights.
- The deal's rights count as unsold for its renewal alone. Its buyer can be respelled.
- A signed renewal is Upcoming until the day after the deal's last, and its term counts from then. Rights
  that it left out come back on that day. It reserves only the titles that it's signed under.
- Reverting an upcoming renewal leaves its deal as it was, and that can be renewed again.
- A closed renewal can be reopened while the deal has no other that's open or signed.
- If the deal expires or is reverted first, its unsigned renewal has *lapsed*. It carries on at the same stage
  like any other negotiation, and neither's page shows the other.
- If the deal is then put back in force, that negotiation is its renewal again, and would start after the new
  last day. But it's *unlinked* from the deal for good if it now has another buyer or asks for other rights,
  or if it's one of several open ones that could be the renewal. Its history then says so (rule 12).
