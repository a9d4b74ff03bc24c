# Reviews

## 2027-01-09, at 43b87c2

**Tried in scenes, on the real page:** changes of last day with a lost reply, offline, from a hidden tab and
during a renewal's signing; putting deals back in force; setting the clock back; odd titles, reasons and
numbers; filters and the CSV with commas, quotes and formulas; and inviting someone who has an account.

**Tried on the built server:** 9,600 deals saved by the release before terms, each then given a last day; a
stranger; days just out of range or malformed; eight changes at once; and a repeated call, also after a kill.
Nothing was lost or done twice, and the lists took about 0.1 s or less.

### Bugs, worst first

**1. A right is sold twice if its novel is listed again in Korean quotation marks.**
- Input: list "The Glass Tower" (유리탑) by Han Seo-yun, and sign Lantern for Thai audio. Add "Tower of Glass"
  by Han Seo-yun, with the Korean title 『유리탑』 or 「유리탑」, and sign Encre for Thai audio of that.
- Right answer: the second entry is refused, as it is with “유리탑”. NOTES.md says that quotation marks don't
  make another title. Unicode classes these as quotation marks, and Korean puts a book's title in them.
- What it did: added the entry and signed the deal, with no warning. The ledger has both deals In force.
- The same happens with the quotation marks U+301D and U+301E. It also happens when the only difference is
  U+0008, U+001D or U+FFF9, though NOTES.md says that invisible characters don't make another title either.

**2. A right is sold twice after the clock is set back.** This needs a retitled novel too, so it's unlikely.
- Input: Lantern has Thai audio of "The Ninth Tower" from March 1 to August 31, 2027. Retitle that "Winter
  Court". With the server's clock at 00:05 on September 1 in Seoul, add "The Ninth Tower" by the same author.
  Set the clock back nine hours, and sign Encre for Thai audio of the new entry.
- Right answer: the signing is refused. NOTES.md says that if the clock is set back, "still no day is sold
  twice", and rule 10 says the same of a title.
- What it did: signed Encre from August 31. Both deals are in force that day, under one title and author.

**3. A last day can be changed with an invisible reason.**
- Input: in "Change last day", pick December 31, 2027, and give just a Hangul filler (U+3164) or a braille
  blank (U+2800) as the reason.
- Right answer: "Write a few words.", as for a space or U+200B. Rule 7 has every change in the history with
  its reason, and these characters count as blank in a name.
- What it did: changed the day, and saved a line with no reason that anyone can read.

### For the owner to decide
Each of these was seen, and none breaks a rule in NOTES.md.

- **A signed renewal freezes its deal's last day, even for rights that it left out.** If Lantern renews Thai
  audio alone, it can't be given two more weeks of Japanese audio. The only way is to revert the renewal.
- **An expired deal can now be reverted, in two steps.** In 2029, Lantern's deal of 2027 was given that day
  as its last and then reverted. Its $9,000 left the ledger.
- **A lapsed renewal stays ready while its start moves by years.** On September 3, 2027, it would start that
  day. Once its deal is put back until August 31, 2030, it's still ready, to start on September 1, 2030. The
  director sees those days, but its agent gets no call-back and its history no line.
- **A buyer can be told that their own rights are gone.** After Lantern expires, Renew is refused, so Mina
  records its interest afresh. Once the deal is put back, her desk says to tell Lantern "Nothing that they
  asked for is left", and Renew is refused because of that negotiation.
- **Other punctuation makes another novel.** "The Ninth Tower." and 《The Ninth Tower》 are each listed
  beside "The Ninth Tower", and Thai audio is sold again. Korean often puts a title in 《 》.
- **Two authors' novels with one title look like one in the ledger.** It shows no author, and its Novel
  filter has a single choice for both.

## 2027-01-09, at 1d626f4

This looked where the review above didn't. The code is the same, so that one's bugs are still open.

**Tried in scenes, on the real page:** changes behind an open dialog, also while a note is being saved; a
director who is demoted or disabled with a page open; drafts across novels, edits and an ended session; other
languages and time zones; searches and odd addresses; a phone's width; and twelve runs of random steps.

**Tried on the built server, partly in Chromium:** two directors demoting or disabling each other at once; stale
invitations; restarts with other ADMIN_EMAILs; a mail relay that's down through a kill, and then refuses an
address; cross-site calls; secrets in server-drawn pages; a book from the first release (7ac65d9), with its page
left open through the upgrade; typing Hangul; and 6,000 novels with 24,000 negotiations. Nothing was lost or
leaked. Backups weren't tried, since this toolchain couldn't write out/backup.

### Bugs, worst first

**1. A deal is signed under a title that its director never saw, and the one that she saw is sold again.**
- Input: Lantern is ready for Thai audio of "The Ninth Tower". Dana presses "Sign the deal", and reads "They get
  exclusive rights to The Ninth Tower". Another director retitles it "Winter Court". Five seconds or 15 minutes
  later, with the question unchanged, Dana presses Sign. Then list "The Ninth Tower" by the same author, and
  sign Encre for Thai audio of that.
- Right answer: Dana's signing is refused once, as it is for a new price. NOTES.md says so "if the deal has
  changed since the director saw it", and a deal's title and author are part of it for good (rule 10).
- What it did: signed Lantern as Winter Court, with no warning and no "Signed as". It then listed the old title
  and signed Encre. The first signing also goes through if the author is changed too.

**2. A stale change of last day, or a stale call-back, goes through if a note was being saved.** This needs a
slow or broken connection, such as `:late_reply(5s)` or `:offline` in a scene.
- Input: on a deal that ends on August 31, Dana presses "Add note". Before that's answered, she opens "Change last
  day", which shows August 31, and enters November 30 and a reason. Another director changes it to October 31.
  Her connection recovers, and she presses "Change it".
- Right answer: it's refused once, and the last day stays October 31 (TICKET.md, case 5). On a good connection
  that's what happens.
- What it did: saved November 30. The only sign was that the dialog's line of dates had changed.
- The same with a call-back: Joon adds a note, opens "They'll carry on" for English and French audio, and enters
  $8,000. French audio is sold before the note is answered. The dialog's script changes, but "Save proposal"
  isn't stopped. It records English alone at $8,000, and no call-back is due for French.

**3. A search for a language misses a deal for all of them, and the totals leave it out.**
- Input: sign Audible for audio in all sixteen languages, at $10,000. Search Deals for "Thai" or "Thai audio".
- Right answer: Audible is found, since it has Thai audio, and a deal for fewer languages is found that way.
- What it did: left it out. "Thai audio" gave no deals, 0 rights sold and $0. Negotiations misses it too.

**4. The page says three things about buyers that aren't true.**
- In TICKET.md's book, sign Crane for English comics. Lantern's page then says "No other buyer has asked for any
  of these rights", though Crane asked for Thai audio and lost it. NOTES.md lets the list leave out a buyer who
  has signed, but the page shouldn't deny that they asked.
- In that book, revert Lantern instead, and sign Encre for Thai audio before Crane is called. The question says
  "Crane will be due a call-back". The signing ends Crane's call-back, and leaves it Ready to sign.
- A director whose own buyer is the only one due a call-back is told "Every buyer has heard the latest", just
  under that buyer's card.

### For the owner to decide
Each of these was seen.

- **Disabling an abusive agent doesn't undo the harm.** In under four seconds, one recorded 1,000 buyers for a
  novel's whole grid. Even once he was disabled, signing a colleague's deal for that novel failed with "the request
  is too large". A director can only close those by taking them over one at a time. With 900, it still signs.
- **"Who else asked" drops a buyer who signed for the rest of their request,** as Crane does in bug 4. They get no
  call-back either, so nobody is reminded of them when the right comes back.
- **A history never has the first offer.** Crane was recorded at $12,000 and cut to $1. Its history says "changed
  the offer to $1 advance", and the $12,000 is nowhere.
- **"I've told them" isn't remembered.** Siam is told that nothing is left, and is closed. Once the deal is
  reverted, Siam can be reopened and signed with no call-back, though that's the last that it's known to have heard.
- **The ledger knows only a novel's present title.** After a retitling, a search for the title in the contract
  finds nothing. A search for "No end" finds nothing either, though that's how the older deals are shown.
- **A large catalog is slow to open.** Novels took 0.8 s with 300 titles, 5.5 s with 3,000 and 10 s with 6,000.
  The server answered in under 0.2 s.
