# Reviews

## 2027-01-09, of e27e156
One small bug, in names. I found no wrong figure or advice, no lost card, and no way to see an open batch's cards.

### What I tried
- **The sums and the series,** on the built server, against a separate program with exact fractions. That was 25 recipes of random opens, repeats, edits, deletions and closes in any order, with empty batches and killed servers. All 2,004 replies for a batch's page, to a cook and to a taster, agreed with it, and so did the recipes' advice.
- **Luck in Chromium:** 280 sentences and labels agreed with that way of counting, with groups of up to 120 cards, and over.
- **The page:** changing, taking back and handing in a card again, two open batches, two devices, two cooks on one note, forms left half filled in, odd addresses, a phone's width, and a restart while a card is sent. Also a close while a taster is offline, has the tab hidden, or has lost a reply.
- **People:** a visitor, a taster making a cook's calls, odd names and email addresses, and invitations whose sender is demoted. In 100 races between doubled cards and a close, just the accepted cards were counted.
- **Size:** in Chromium, a recipe with 400 batches of 20 cards opened in 0.1 s in series of three, and 0.2 s in series of six. As one series, the server took 0.6 s.

### Bugs
**1. A name can read just like another's, if it ends in the blank character U+2800.** This is minor, since someone has to paste that character.
- **Input:** add the recipe "Żurek", and then "Żurek" followed by U+2800. Or, with Ola on the panel, have Jan rename himself "Ola" followed by U+2800.
- **Right answer:** the second recipe is refused, and the cook's list of who has tasted gives both Olas' addresses. NOTES.md says that names read alike "whatever their case, spacing or invisible characters", and Chromium draws nothing for this one.
- **What it did:** it saved both recipes, and Recipes shows two tiles that say "Żurek". The cook's list has both Olas, with no address for either.

### For the owner to decide
README.md or NOTES.md names each of these gaps. I tried them, and each could hurt someone.
1. **A small batch isn't anonymous.** With one card, the cook's list said "Ola", and the close showed her mark, answers and comment. With two, Jan could tell the other card from his own. The card warns of this, but nothing stops a cook from closing as soon as one person's card is in. Should results need a least number of cards?
2. **An invitation from before senders were recorded outlasts its sender.** In src/old_data.tests, Ada joins as a cook after the old head cook has been disabled. That lasts until the link expires, or someone withdraws it.
3. **Any head cook can lock out any other.** A newly invited one disabled the first, who stayed out after a restart. Only a new ADMIN_EMAIL adds another without that person's help.
4. **A taster is still told to taste a batch again while its repeat is open,** and sees no "Made again", though the cook does. That's the open question in NOTES.md. I'd keep it, since the line would tell tasters what they're tasting.
5. **A Together can show that one person complained twice.** "Too sour" on two cards and then on one gave "3 of 12" and "Fewer than 3 people said so". So anyone who knows the first two knows that the third card is from one of them.
6. **Names that differ by a look-alike character count as different.** "Babcia's" and "Babcia’s", as a laptop and a phone may type it, are two recipes. So are names with a Latin "e" and a Cyrillic "е". A name that's only a soft hyphen is accepted, and its tile has no title.

No rule covers these, and an owner could want them either way.
- **A close doesn't check what's different about the batch.** While one cook was confirming, another changed it from "Make it less sour" to a repeat of batch 2. The close went through, and the two are added up for good. A delete is stopped in that case.
- **Disabling an invitee and enabling them again ends their link,** though People still says "Invited".
- **If the reply to a card is lost just before the close,** the taster is told that the batch was closed "while you were changing your card". The card did count.
- **A half-filled card with no comment is blank again** after a look at another screen. With a comment, it all comes back.
- **A store whose log was cut in half after a crash starts with what's left,** and says so only in its log. That's Stet's way of starting, and a reason to keep to README.md's advice on backups.

## 2027-01-09, a second review, of 6b37c12
The code is the same as above, so I looked where that review didn't. I found no new kind of bug, but its bug in names is wider than it says.

### What I tried
- **Mail,** through a small SMTP relay of my own that accepted, deferred, refused or hung. I withdrew and resent invitations meanwhile, and stopped or killed the server. Each mail that was still wanted went out, at worst five minutes after a kill. Also odd addresses, and several forms of SITE_URL.
- **Upgrades** from builds of three earlier releases (bab694f, c3cdb05 and d35cbe3), with their pages still open in Chromium. Results, sessions, invitations and a half-filled card all lasted. An old page couldn't save over a repeat, and going back was refused with nothing lost.
- **Settings:** HOSTS, a proxy's headers, DATA_THERE, two servers on one folder, and an ADMIN_EMAIL that's a taster's or an invitee's.
- **A shared device:** Back after signing out, two tabs, and someone else signing in where a session had ended. Nobody saw another's card or a cook's note. Also a demotion while the note is being edited, and Back while a close or a delete is being confirmed.
- **The page:** a card by keyboard alone, typing during a slow save, markup and control characters in comments, sorting and paging the tables, Polish names and another time zone, widths from 320 to 1,024 pixels, dark mode, high contrast, and printing to A4.
- **Limits:** at the daily limit, a taster could still read, change their password and sign out. A stranger's 4,200 refused calls didn't stop an invitee from joining.
- **Size:** in Chromium, a Together of 8,000 cards opened in 0.9 s, or 5.8 s with the processor slowed six times. A list of 101 recipes with 1,000 batches took 0.2 s.

Not tried: backups, since `stet deploy` needs a tool that wasn't installed, a relay with TLS or a login, and any browser but Chromium.

### Bugs
**1. More invisible characters than U+2800 let a name read just like another's.** This widens the bug above, and is just as minor.
- **Input:** add the recipe "Bigos", and then "Bigos" followed by U+FFFC. Likewise "Kapusta" with U+FFF9. Add "Żurek", and then U+202E followed by "keruŻ", which that character draws backwards. With Ola on the panel, have Jan rename himself U+202E followed by "alO".
- **Right answer:** each second recipe is refused, and the cook's list gives both Olas' addresses, or else those names don't look the same. NOTES.md says that a recipe can't take a name that reads like another's, "whatever their case, spacing or invisible characters".
- **What it did:** it saved them all. In Chromium, Recipes has two tiles each for "Bigos", "Kapusta" and "Żurek", and "Still to taste" has "Ola" twice, with no addresses.

### For the owner to decide
The points above still stand. No rule covers these, and an owner could want them either way.
- **A cook can't tell that an invitation is dead.** When the relay refused an address for good, the invitation was accepted and People listed it as invited. Only the server's log said otherwise. One that has expired is also still listed as invited, after eight days.
- **Sending an invitation again can lower its role.** README.md advises sending old ones again, but the only way is the blank form, which starts at Taster. Typing in just Ada's name and address changed her from an invited cook to an invited taster, without asking.
- **A printout of the results has the card of whoever printed it,** with their mark beside their comment. On a page that's pinned up in the kitchen, that gives their card away.
- **In high contrast mode the drawings are blank.** The dots and bars vanish, though the figures stay. On the card, only bold type shows which answer is chosen.
