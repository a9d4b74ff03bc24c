# Rights Still on the Table

This is a licensing book for a Korean publisher that sells permission to adapt its web novels. A *right* is
one language in one format, such as Thai audio, and each novel has a grid that shows which of its rights are
sold, contested and free. Agents record what each buyer wants, and a rights director signs exclusive deals.
When a deal takes rights that other buyers had asked for, their agents are told whom to call back, and what's
left to propose. A deal can also have a term, and can be renewed, given a new last day or reverted.

It's a web app with its own server, and [NOTES.md](NOTES.md) has its rules.

## Signing a deal and calling a rival back

Start the server from this folder. It begins with an empty book, and saves it in data/.

    ADMIN_EMAIL=you@example.com ADMIN_PASSWORD=a-long-password stet run --watch

Open http://127.0.0.1:8081 and sign in with that email address and password. You're now the first director.
A director can have buyers too, so this example needs only the one account.

1. Open **Novels** and press **Add a novel**. Enter the title *The Ninth Tower* and the author *Han Seo-yun*,
   and press **Add to catalog**.
2. Press **Record interest**. Enter the buyer *Crane*, tick Thai audio and English comics in the grid, and
   press **Record interest** again.
3. Press **The Ninth Tower** to go back to the novel. In the same way, record *Lantern* for Thai audio and
   Japanese audio, with an advance of *9000*. Both buyers now want Thai audio, so Lantern's page warns that
   if it signs, Crane "Keeps 1 of 2".
4. Press **Start negotiating**, then **Send for signing**, and then **Sign the deal**. The question ends with
   "Crane will be due a call-back." Press **Sign**.
5. Open **Desk**. Crane is under "Call back", with what to tell them:

       Already sold    Audio in Thai
       Propose         Comics in English

6. Press **They'll carry on**, enter an advance of *4000*, and press **Save proposal**. Crane is now under
   "In talks" for comics in English, and no call is due.

To invite agents, open **People** in the menu under your name. `stet run` prints each invitation's link
instead of mailing it.

## What's proved

`stet prove` proves the following of the server.

- No language and format of a novel is sold twice for the same day, even when two signings arrive together.
  Unless its deal is reverted, a right is sold through the last day. It's free from the next, unless another
  deal has it.
- A narrowed proposal has exactly the requested rights that are still unsold. An open negotiation is due a
  call-back just when that differs from what the buyer last heard, or nothing is left.
- Only its own agent changes a negotiation's buyer, rights or terms, and only a director changes the catalog
  or anyone's name.
- Only a director signs, and only what its agent sent for signing, with no call-back due. The deal has the
  buyer, rights, price, days, titles and author that the director's page says it showed.
- A deal never changes, except that a director can revert it or change its last day. It keeps the titles and
  author that it was signed under, and while it's in force or upcoming, no other entry can be added or edited
  to have those.
- A renewal starts on the day after its deal's last. Until that deal ends, the renewal can't be given another
  buyer or other rights, and no second one can be opened, reopened or signed while it's open or signed.
- Every change to a negotiation adds a line to its history, with its author and its time, and no line is ever
  edited or removed. Changing a last day, reverting and sending back each have a reason that can be seen.
- A novel's grid is given the true state of each right. A desk is given all of its owner's call-backs and
  deals that are ending soon, and a director's is also given just the deals that can be signed.
- A colleague's money, contact and history make no difference to what an agent is told by any query that reads
  the book. For a history that the agent may read, it's only proved that each line is from that history.

The proofs take Stet's store and accounts on trust, and say nothing of a call that panics, or of what a reply's
timing gives away. To them, a novel is one entry in the catalog, and today is whatever the server's clock says.
If the clock is set back, an expired deal can be in force again with no check on its titles or renewals. Nor do
they cover rows that another release saved, though a start checks those for rights that are sold twice.

## What's only tested

`stet test --scripts` runs the tests, which need Node 22.15 or later and Python 3. Only they cover the following.

- Everything that the page draws and words is only tested, including the searches, the totals and the example
  above. So is what each line of a history says.
- A negotiation's page, the list of negotiations and the ledger use the same proved code as the grids and desks,
  but it's only tested that they ask it for the right day and send all of its answer.
- It's only tested which spellings count as the same title, author or buyer, which characters are invisible,
  and which day it is in Seoul.
- It's only tested that a proper request goes through, that visitors are refused, who may manage accounts, and
  that a change doesn't give a secret away, by its answer or by copying it to where a colleague can read it.
- Whatever else NOTES.md says is only tested, unless `stet prove --list-claims` has it. Three things are also
  checked on every change: no two of an author's novels share a title, no new name looks blank, and only a
  director records an invitation.

The tests use the real page with stale screens, lost replies, races and crashes, and compare the server with a
plain model on generated steps. test/full_book.py gives the built server 300 novels and 2,400 negotiations, and
then one novel 1,000 buyers.

## Limits

- While a note is still being saved on a slow connection, a stale change of last day or call-back may not be
  refused.
- About 900 rivals for a whole grid make a signing too large to send.
- The ledger shows and searches only a novel's present title, and no author.
- An optional note can be invisible.
- An agent's desk says "No sale has changed what any of your buyers can have" whenever no call is due, even once
  they've made their calls.
- Accents and most punctuation make another title, author or buyer. So "The Ninth Tower." can be listed beside
  "The Ninth Tower", and its rights can then be sold twice.
- No account has a quota, and no novel or negotiation can be deleted. If someone abuses the book, a director
  disables them under People.

## Finding your way

The server is in src/, the page is in site/src/, and what both use is in share/. [AGENTS.md](AGENTS.md) says how
to work on them.

The page uses Stet's look, data_table, dialog, menus, toasts, tooltips, combobox and icons. The grids of rights
are plain tables and not data_table, since their rows mustn't be sorted, paged or turned into cards. They also
take MultiSelect's place, since a request needn't be every format in each of its languages. There's no sortable
board of stages, since each move has its own checks and its own person.

## Putting it online

Stet's pages are experimental.

For a hosting service, run `stet release --verify --target x86_64-linux-gnu` and then `stet deploy docker`,
which adds a Dockerfile and out/backup. Ship everything in out/, and give it these settings.
`stet doc DEPLOY BACKUPS` has the rest.

- HOST=0.0.0.0 serves other machines, and PORT is 8080 by default. HOSTS lists the names that people call it by,
  separated by commas, such as notes.example.com or a router's nas.lan or nas.fritz.box. The server refuses any
  other, apart from an address or a local name such as localhost.
- STET_BEHIND_PROXY=https says that a proxy in front of it handles TLS. With no proxy, as on a local network,
  set it to `none`. Passwords and cookies then travel unencrypted.
- DATA is the folder that it saves in, which has to be on a disk that lasts. After the first start, set
  DATA_THERE=1, so that it won't start empty if that disk is missing. Back it up with
  `out/backup --from FOLDER --to NEW_FOLDER`, and never with cp.
- ADMIN_EMAIL and ADMIN_PASSWORD add the first rights director. Use an address that's yours, since its mail can
  reset the password. If no director can sign in, a new address adds another.
- SMTP is the mail relay's HOST:PORT, and SMTP_LOGIN is user:password@HOST if it needs a login. MAIL_FROM is the
  sender's address, and SITE_URL is where a mail's links lead.

Deals expire by the server's clock, so keep that right. So that open pages notice midnight, the server runs
their queries again every two seconds. With 2,400 negotiations, each takes 3 to 20 ms.

## Upgrading

A release tests the saved rows before it starts. If an earlier one let a novel in twice, as by a curly
apostrophe, with its title in brackets or with the same Korean title, this one doesn't start, changes nothing,
and logs the two ids. Open each at /novels/ID in the earlier release, revert any deal that sold a right for the
second time, change the spare novel's title and Korean title, and deploy again. It does start if the spare entry
only matches a title that a deal's novel had before it was retitled, and then refuses to sign for that entry.

Once a deal's last day has been changed, even if it's changed back, a release from before that could be done
won't start on the data. Once a deal has been signed or a term entered, a release from before terms won't start
on the data. Once someone has been invited, or a novel with deals has been retitled, a release from before
inviters and deals' titles were kept won't start on the data. To go back to one, see
`stet doc STORE-MIGRATIONS.back`.
