# Reviews

## 2027-01-09, at 43b87c2

**Tried in scenes, on the real page:** changes of last day with a lost reply, offline, from a hidden tab and
during a renewal's signing; putting deals back in force; setting the clock back; odd titles, reasons and
numbers; filters and the CSV with commas, quotes and formulas; and inviting someone who has an account.

**Tried on the built server:** 9,600 deals saved by the release before terms, each then given a last day; a
stranger; days just out of range or malformed; eight changes at once; and a repeated call, also after a kill.
Nothing was lost or done twice, and the lists took about 0.1 s or less.

### Bugs, worst first

**1. A right is sold twice if its novel is listed again in Korean quotation marks.**
- Input: list "The Glass Tower" (유리탑) by Han Seo-yun, and sign Lantern for Thai audio. Add "Tower of Glass"
  by Han Seo-yun, with the Korean title 『유리탑』 or 「유리탑」, and sign Encre for Thai audio of that.
- Right answer: the second entry is refused, as it is with “유리탑”. NOTES.md says that quotation marks don't
  make another title. Unicode classes these as quotation marks, and Korean puts a book's title in them.
- What it did: added the entry and signed the deal, with no warning. The ledger has both deals In force.
- The same happens with the quotation marks U+301D and U+301E. It also happens when the only difference is
  U+0008, U+001D or U+FFF9, though NOTES.md says that invisible characters don't make another title either.

**2. A right is sold twice after the clock is set back.** This needs a retitled novel too, so it's unlikely.
- Input: Lantern has Thai audio of "The Ninth Tower" from March 1 to August 31, 2027. Retitle that "Winter
  Court". With the server's clock at 00:05 on September 1 in Seoul, add "The Ninth Tower" by the same author.
  Set the clock back nine hours, and sign Encre for Thai audio of the new entry.
- Right answer: the signing is refused. NOTES.md says that if the clock is set back, "still no day is sold
  twice", and rule 10 says the same of a title.
- What it did: signed Encre from August 31. Both deals are in force that day, under one title and author.

**3. A last day can be changed with an invisible reason.**
- Input: in "Change last day", pick December 31, 2027, and give just a Hangul filler (U+3164) or a braille
  blank (U+2800) as the reason.
- Right answer: "Write a few words.", as for a space or U+200B. Rule 7 has every change in the history with
  its reason, and these characters count as blank in a name.
- What it did: changed the day, and saved a line with no reason that anyone can read.

### For the owner to decide
Each of these was seen, and none breaks a rule in NOTES.md.

- **A signed renewal freezes its deal's last day, even for rights that it left out.** If Lantern renews Thai
  audio alone, it can't be given two more weeks of Japanese audio. The only way is to revert the renewal.
- **An expired deal can now be reverted, in two steps.** In 2029, Lantern's deal of 2027 was given that day
  as its last and then reverted. Its $9,000 left the ledger.
- **A lapsed renewal stays ready while its start moves by years.** On September 3, 2027, it would start that
  day. Once its deal is put back until August 31, 2030, it's still ready, to start on September 1, 2030. The
  director sees those days, but its agent gets no call-back and its history no line.
- **A buyer can be told that their own rights are gone.** After Lantern expires, Renew is refused, so Mina
  records its interest afresh. Once the deal is put back, her desk says to tell Lantern "Nothing that they
  asked for is left", and Renew is refused because of that negotiation.
- **Other punctuation makes another novel.** "The Ninth Tower." and 《The Ninth Tower》 are each listed
  beside "The Ninth Tower", and Thai audio is sold again. Korean often puts a title in 《 》.
- **Two authors' novels with one title look like one in the ledger.** It shows no author, and its Novel
  filter has a single choice for both.
