# Rights Still on the Table

A web novel publisher's licensing book. Agents record which languages and formats each buyer wants,
and the rights director signs exclusive deals. Each novel has a grid of what's sold, contested and
free. Before a signing, anyone can see what would survive of each rival negotiation. After it, each
agent's desk says which buyers to call back, and what to propose to them. A deal can have a term. The
desks warn as its end comes near, and it expires by itself unless it has been renewed. A director can
change a deal's last day, even once it has expired.

## Starting it

    ADMIN_EMAIL=you@example.com ADMIN_PASSWORD=a-long-password stet run --watch

Open http://127.0.0.1:8081 and sign in with those, as the first director. Add a novel under Novels,
and invite agents from People, in the menu under your name. `stet run` prints each invitation's link
in place of mailing it. The server also starts with no settings, but then nobody can sign in.

    stet prove              # proves the claims
    stet test --scripts     # runs the tests, which need Node 22.15 or later, and Python 3 for a script

No account has a quota, and nothing can be deleted. If someone abuses the book, a director disables them
under People.

[NOTES.md](NOTES.md) has the rules.

## What's proved
The proofs take Stet's store and its accounts on trust, and say nothing of a call that panics. Several
rules share two more gaps.

- **A novel here is one entry in the catalog.** If a book gets in twice, its rights can be sold twice.
  Quotation marks, brackets, dashes and invisible characters don't make another title, author or buyer.
  Accents and other punctuation do, so "The Ninth Tower." can be listed beside "The Ninth Tower". Which
  spellings count as the same is only tested.
- **Days go by the server's clock.** Working out Seoul's day from it is only tested. If the clock is set
  back, an expired deal can be in force again without the checks below on its titles and renewals.

**Of every change that the server can save** (src/rules.stet). Each rule is also checked before a change
is saved, and no change may skip its proof.

- No two deals have the same language and format of a novel on the same day, leaving out reverted ones.
  Changes are saved one at a time, so that covers signings that arrive together.
- A deal starts on the day that it's signed, or a renewal on the day after its deal's last. It's signed for the
  term that was agreed, to the last day that NOTES.md gives (share/spans.stet).
- Only a deal's agent or a director opens its renewal, and only while it's in force and has an end.
- Until a deal ends, its renewal can't be given another buyer or a right that the deal doesn't have, and a
  second renewal can't be opened, reopened or signed while one is open or signed.
- When a call-back narrows a proposal, it has exactly the requested rights that are unsold then.
- Editing the buyer or the request doesn't count as a call-back. An earlier call-back doesn't count for
  another buyer, or for a right that's newly asked for.
- Only a negotiation's own agent changes its buyer, rights or terms. A director can also send it
  back, sign it, revert it or hand it over, even to themselves.
- A negotiation becomes ready to sign only with an advance and no call-back due. It doesn't stay ready
  through a change to its buyer, rights, advance, royalty or term.
- Only its own agent makes a negotiation ready. It has that agent for as long as it stays ready, and as
  it's signed.
- Only a director signs, and only a negotiation that's ready and isn't due a call-back. Its terms don't
  change as it's signed. After that it never changes, except that a director can change its last day, or
  revert it while it's in force or upcoming. Neither happens while it has a signed renewal. An expired deal
  can be put back in force, and then reverted.
- Changing a last day leaves the deal's buyer, rights, money, term and first day as signed. The new day is no
  earlier than the first, and no later than a 360-month term would end.
- Each change of a last day, each reverting and each sending back is in the history with a reason that doesn't
  look blank, and "Add note" saves no note that does. Which characters are invisible is only tested. So is that a
  change of last day is one line, and names both days.
- An expired deal isn't put back in force while another entry has the author and either title that it was
  signed under. Once it's back, its unsigned renewals all have its buyer and only its rights, and at most
  one is open. Keeping the link to such a renewal is only tested.
- A renewal is unlinked from its deal only by a director, and only as it's signed once it has lapsed, or as that
  deal is put back in force.
- A deal keeps the titles and author that it was signed under, however its novel is edited. Showing them
  as "Signed as" is only tested.
- While a deal is in force or upcoming, no other entry can be added or edited to have the author and either
  title that it was signed under (src/novels.stet). If its novel has been retitled and an entry has those
  all the same, as an earlier release may have allowed, nothing is signed for that entry.
- Each change to a negotiation adds to its history. Only its agent or a director adds a line, and under
  their own account. No line is edited or removed, and no negotiation is removed. What a line says is
  only tested, and the name beside it is its author's present one.
- Each new line, and each signature, bears the time of its change, by the server's clock.
- Saved terms and history belong to the negotiation that they're filed under, and each negotiation has
  its terms and a novel in the catalog.
- Only a director changes the catalog, or anyone's name.

Rows that another release saved aren't covered. A start checks those for rights sold twice, misfiled
terms and history, and missing terms and novels.

**Of what people are shown** (src/summarize.stet, novels.stet, desk.stet, history.stet, promises.stet
and share/market.stet). These stop at the values that the page is given, or works out with share/.
How it draws and words them is only tested. A negotiation's own page, the list of negotiations and the
ledger use the same proved code as the grids and desks, but it's only tested that their queries ask it for
the right day and send all of its answer.

- What an agent is told to propose is exactly the requested rights that are unsold, which for a renewal
  includes its deal's. A call-back is shown as due just when that differs from what the buyer last heard,
  or nothing is left.
- On a novel's grid, a right is sold just when a deal that's in force or upcoming has it. So it's sold
  through a deal's last day, and free from the next unless another deal has it. A renewal that starts on
  that next day leaves no day between. An unsold right is contested, wanted or free as two or more, one or
  no open negotiations ask for it. The day that a cell is sold until is only tested.
- A thumbnail agrees with a grid of the same negotiations. That each novel in the catalog gets its own
  thumbnail is only tested.
- A desk has all of its owner's open negotiations, and so all of their call-backs. A director's also has
  every call that a colleague owes, and just the deals that can be signed.
- "Ending soon" has just its owner's deals, or everyone's for a director, that are within 90 days of their
  last day, haven't expired, and have no signed renewal with all their rights. The soonest is first.
- Of the negotiations that a page has been sent, a deal's rivals are just the other open ones for its novel
  that would lose a right. A desk names at most five of them, and which those are is only tested.
- "Who else asked" is given just the other buyers' negotiations for the novel whose requests include any of
  the deal's rights, whatever their stages (src/negotiations.stet).
- A history is sent at most 100 lines at a time. That each line can be reached, once and in order, is
  only tested.
- A call-back saves the rights that the agent's page says it showed. A signing has the buyer, rights, price,
  days, titles and author that the director's page says it showed. That its question names those is only tested.
- A change of last day goes from the day that the director's page says it showed to the one that they picked,
  with the reason that they gave. Picking the same day changes nothing (src/last_days.stet). That a deal is
  marked "Changed" just while the day differs from the signed one is only tested.

**Of secrets** (src/access.stet and privacy.stet).

- Apart from the rules, one function can open saved terms and history, and it does so just for the
  negotiation's current agent and the directors.
- Changing a colleague's terms, or a line of their history, makes no difference to what any query
  answers an agent, or how it refuses. There's one exception to that proof: for a history that the agent
  may read, it's proved only that each line is from that history.
- That covers the twelve queries that privacy.stet lists, which are all that an agent can read the book
  with. It doesn't cover timing, a mutation's answer, or a secret that a mutation copies into another
  row, such as a rival's notice or a renewal's contact. The last two are tested. Everyone sees a deal's first
  and last days, so its term can be worked out once it's signed.

## What's checked as it runs
- No two novels by one author share a title, whether it's their Korean one or not.
- No change saves a new title, author, buyer or person's name that looks blank. Which characters are
  invisible is only tested.
- An invitation is recorded only by a director, and as their own.

## What's only tested
Everything on the page, including the what-ifs and the totals. So are the rules under "Other rules" in
NOTES.md, except as above, who may manage accounts, the refusal of visitors, and that a proper request
goes through. It's also only tested that a new last day is refused if another entry, under the same author
and title, sold one of the deal's rights for any of its days.

- Scenes use the real page as each person, with stale screens, lost replies, races and crashes.
- src/state.tests breaks each rule on purpose, and checks which rule refuses the change.
- src/model.tests compares the server with a plain model, on generated steps by three people on two
  novels, as midnights and months go by and last days are changed. It reads back each person's book, grids,
  desk and the length of each history.
- src/signed_as.tests and src/invitations.tests do the same for retitled novels, and for the invitations
  of a director who is disabled or demoted.
- src/spelling.tests tries all of Unicode's quotation marks, brackets, control characters and accents in a name.
- src/signing_question.tests edits a novel and calls rivals back around a signing's question, and compares that
  with what's then signed and who is due a call. src/search.tests searches generated books for a right.
- src/access.tests tries every export as a stranger. It and src/privacy.tests play scenes twice to look
  for leaks: of an edit, a note, a follow-up, a call-back's advance, a director's reasons and either
  side's price in a signing, and to a former agent, a former director, a leaver and a visitor.
- test/full_book.py gives the built server 300 novels and 2,400 negotiations, races eight signings for
  each novel, and kills it. It then gives one novel 1,000 buyers, and checks that no reply grows faster
  than they do. The lists are sent whole, and haven't been tried with more than that. It sells a whole grid
  a right at a time, and opens and closes 480 renewals before signing one for each deal. It races eight
  changes of every deal's last day, and kills the server again. Last, it gives
  one history 24,000 long notes, which mustn't add to what its page loads.

## Finding your way
- share/ has what the server and the page both use. rights.stet lists the languages and formats.
- src/ is the server. Start with negotiation.stet, rules.stet and access.stet. The scenes are here too.
- site/src/ is the page, which starts in app.stet.

The page uses Stet's look, data_table, dialog, menus, toasts, tooltips, combobox and icons. The grids of
rights are plain tables and not data_table, since they're fixed pictures whose rows mustn't be sorted,
paged or turned into cards on a phone. They also take MultiSelect's place, since a request needn't be
every format in each of its languages. There's no sortable board of stages, since each move has its own
checks and its own person, and the order within a stage means nothing.

## Putting it online
Stet's pages are experimental.

For a hosting service, run `stet release --verify --target x86_64-linux-gnu` and then `stet deploy docker`, which adds a Dockerfile and out/backup. Ship everything in out/, and give it these settings. `stet doc DEPLOY BACKUPS` has the rest.
- HOST=0.0.0.0 serves other machines, and PORT is 8080 by default. HOSTS lists the names that people call it by, separated by commas, such as notes.example.com or a router's nas.lan or nas.fritz.box. The server refuses any other, apart from an address or a local name such as localhost.
- STET_BEHIND_PROXY=https says that a proxy in front of it handles TLS. With no proxy, as on a local network, set it to `none`. Passwords and cookies then travel unencrypted.
- DATA is the folder that it saves in, which has to be on a disk that lasts. After the first start, set DATA_THERE=1, so that it won't start empty if that disk is missing. Back it up with `out/backup --from FOLDER --to NEW_FOLDER`, and never with cp.
- ADMIN_EMAIL and ADMIN_PASSWORD add the first rights director. Use an address that's yours, since its mail can reset the password. If no director can sign in, a new address adds another.
- SMTP is the mail relay's HOST:PORT, and SMTP_LOGIN is user:password@HOST if it needs a login. MAIL_FROM is the sender's address, and SITE_URL is where a mail's links lead.

A release tests the saved rows before it starts. If an earlier one let a novel in twice, as by a curly apostrophe, with its title in brackets or with the same Korean title, this one doesn't start, changes nothing, and logs the two ids. Open each at /novels/ID in the earlier release, revert any deal that sold a right for the second time, change the spare novel's title and Korean title, and deploy again. It does start if the spare entry only matches a title that a deal's novel had before it was retitled, and then refuses to sign for that entry.

Deals expire by the server's clock, so keep that right. So that open pages notice midnight, the server runs their queries again every two seconds. With 2,400 negotiations, each takes 3 to 20 ms.

Once a deal's last day has been changed, even if it's changed back, a release from before that could be done won't start on the data. Once a deal has been signed or a term entered, a release from before terms won't start on the data. Once someone has been invited, or a novel with deals has been retitled, a release from before inviters and deals' titles were kept won't start on the data. To go back to one, see `stet doc STORE-MIGRATIONS.back`.
