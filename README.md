# Too Sour to Love

Too Sour to Love is a web app for a kitchen that tests its soups and pickles on regular tasters. The loudest complaint about a recipe isn't always the one that matters, so the app works out which complaints actually cost any liking, and tells the cook what to change first.

Each taster fills in a card for a batch. It has a mark from 1 to 9, and says whether the salt, sourness, dill and texture were too little, just right or too much. Nobody sees any results until the cook closes the batch.

## A first tasting
Start the server from this folder:

    ADMIN_EMAIL=you@example.com ADMIN_PASSWORD=choose-a-password stet run

1. Open http://127.0.0.1:8080, and sign in with that address and password. You're the head cook.
2. Go to **Recipes**, and press **New recipe**. Call it Mushroom soup, choose **Soup**, and press **Add recipe**. Then press **New batch** and **Open batch 1 for tasting**.
3. Go to **People**, press **Invite someone**, and send an invitation to Ola at ola@example.com. Do the same for Jan, Ewa and Piotr. With no mail settings, the server prints each person's link in your terminal.
4. Open Ola's link in a private window, choose a password, and sign in as her. Pick **Mushroom soup, batch 1**, fill in her card from this table, and press **Hand in my card**. Do the same for the other three.

   | Taster | Mark | Salt | Sourness | Dill | Texture |
   |-|-|-|-|-|-|
   | Ola | 3 | Just right | Too much | Just right | Just right |
   | Jan | 4 | Just right | Too much | Just right | Just right |
   | Ewa | 5 | Just right | Too much | Too little | Just right |
   | Piotr | 8 | Just right | Just right | Too little | Just right |
   | You | 8 | Just right | Just right | Too little | Just right |

5. In your own window, go to **Tasting**, pick the batch and hand in your card, since a cook's counts too. Then press **Close the batch** and **Close and see results**.

The page now says:

> **Make it less sour**
>
> 3 of 5 tasters said “too sour”. They marked it 4.00 on average, against 8.00 from the 2 who said “just right”. That cost the batch 2.40 points.

The cost is that drop of 4 points, times the three fifths of the cards that complained. Three people also wanted more dill, but they liked the soup better than the others did, so their complaint "Cost no liking".

Five cards aren't many, so the page also warns that this "Could be chance": luck alone would give such a drop 10.0% of the time. To be surer, press **Make it again unchanged** and open batch 2. It's a *repeat*, which the tasters can't tell from any other batch. When it's closed, its cards are added to those of the first batch and of any repeats that have already closed, and the advice comes from them all together. Or press **Try it in a new batch**, whose results will be set beside these to show whether the change worked.

The page at /how-it-works has a larger example, and [NOTES.md](NOTES.md) has the finer rules.

## What's proved
Stet's prover shows that these hold for every input. They're about the sums and the server, and none covers what the page draws.

**The advice follows the cards.**
- A change is suggested exactly when at least three different people made the complaint, and their average mark is below that of the people who said "just right".
- Every average and cost is right, and the costliest suggestion comes first. The chance that a suggestion is luck is exact, unless over 120 cards would be compared, when it's left out.
- Nothing is suggested from three cards or fewer, or when everyone gave the same mark.
- A batch's results come from all of its cards and no others. Batches that are added up give the figures of one batch with all their cards. Choosing which batches to add is only tested.

**A card is its taster's own.**
- Nobody has two cards for a batch. A card is saved as it was sent, and only its taster can change it or take it back, while the batch is open.
- Until the close, what's on a card makes no difference to what anyone else is told by the calls that read cards, even a cook. Everyone can see how many cards are in, and a cook sees whose they are.
- After the close, other people can read a card only as part of the results. The order of the marks and comments there doesn't say who gave which.

**The kitchen's record can be trusted.**
- Only a cook can change a recipe or a batch. A closed batch and its cards never change again.
- A batch only closes if it still has the number of cards, the adjustment, the repeat and the note that the cook's page sent with the close. That the page sends what it asked about is only tested.
- Every card belongs to a batch, and every batch to a recipe, in which it has a number of its own. A repeat is of an earlier, closed batch with cards, and a batch is only said to be made again as its own repeats.
- The server leaves out what's different about an open batch when it describes the batch to a taster. That nothing else gives it away is only tested.
- A recipe can't take a name that reads like another's, and nobody can give a recipe or a person a name that's invisible or drawn backwards. Which characters count for those is only tested.

**Nobody can sign themselves up.** An account comes only from an invitation or from the server's settings. Only a head cook can choose someone's role or invite anyone but a taster, and sending an invitation never lowers a role.

Some rules aren't proved, but are checked on every call, which fails if one is broken. Marks and texts have to be within their limits. No invitation outlasts its sender's right to send it. Batches that are added up have to be closed and of one recipe, and count once each, and a link to "Newer advice" can't leave out any of a batch's closed repeats that has cards.

The proofs take the word of Stet's store and its sign-in, and cover only calls that finish. They say nothing of how long a reply takes, and don't show that a fair change is always saved. The one that an open batch's cards are secret compares the replies of the calls that src/privacy.stet names, and not what they save. It leaves out fetching the accounts for the cook's list of who has tasted.

## What's only tested
- Everything on the page is tested against sums that were done by hand. That includes its wording, rounding and drawings, the return of a half-filled card, and a printout's leaving out whoever printed it.
- Each screen gets the right batches, and each list gives the right advice. The tests play random days in the kitchen, and compare the server with a plain model. Another model does the same for invitations and roles.
- No reply gives away a cook's note or an open repeat, or says whose card was whose. The tests play each scene twice with a different secret, and compare every reply.
- Visitors, and people who have been disabled or not let in, are refused.
- The app copes with stale screens, people acting at once, lost replies, crashes and restarts.
- The server sends a recipe with 400 batches of 20 cards within a second, where each new batch is repeated twice.

## Limits
- Results have no names, but they aren't anonymous. With only a few cards it's easy to guess whose is whose, and with one a cook knows. Batches that are added up also show when a complaint on three or more cards came from fewer than three people.
- A cook's printout names an open repeat, as in "Made again as batch 2", so pinning it up tells the tasters.
- Whoever runs the server can read its files. Any head cook can demote or disable any other.
- A half-filled card is stored in the browser until it's handed in or its taster signs out. Over plain http on a local network, one person's tabs may share it.
- Names that look the same can still count as different, as with a Cyrillic "е" for a Latin one, or a backwards name that an earlier release saved.
- "Invited" doesn't mean that the mail arrived, or that its link still works.
- The drawings don't show in high contrast mode.
- An account can save 2,000 changes in a day. Past that it can still read, and nobody else is affected.
- A recipe's page slows with the square of how often one batch is repeated. With 400 batches that were all made the same way, it took from 0.6 s to 2 s.
- With some 300,000 cards in one set of results, showing a cost would overflow, and with 2 million so would the server's sums.

## Putting it online
Stet's pages are experimental, and `stet doc KNOWN.pages` lists their known bugs.

For a hosting service, run `stet release --verify --target x86_64-linux-gnu` and then `stet deploy docker`, which adds a Dockerfile and out/backup. Ship everything in out/, and give it these settings. `stet doc DEPLOY BACKUPS` has the rest.
- HOST=0.0.0.0 serves other machines, and PORT is 8080 by default. HOSTS lists the names that people call it by, separated by commas, such as notes.example.com or a router's nas.lan or nas.fritz.box. The server refuses any other, apart from an address or a local name such as localhost.
- STET_BEHIND_PROXY=https says that a proxy in front of it handles TLS. With no proxy, as on a local network, set it to `none`. Passwords and cookies then travel unencrypted.
- DATA is the folder that it saves in, which has to be on a disk that lasts. After the first start, set DATA_THERE=1, so that it won't start empty if that disk is missing. Back it up with `out/backup --from FOLDER --to NEW_FOLDER`, and never with cp.
- ADMIN_EMAIL and ADMIN_PASSWORD add the head cook, without whom nobody can be invited. Use an address that's yours, since its mail can reset the password. If no head cook can sign in, a new address adds another.
- SMTP is the mail relay's HOST:PORT, and SMTP_LOGIN is user:password@HOST if it needs a login. MAIL_FROM is the sender's address, and SITE_URL is where a mail's links lead. Without these, nobody can be invited.

### Upgrading
An invitation ends if whoever last sent it or chose its role is disabled, or is given a role that couldn't send it. **Invitations from before senders were recorded stay as they are,** whatever happens to whoever sent them. So after upgrading from such a release, look through People for anyone who is still invited, and withdraw each invitation or send it again, with the same role.

When it starts on another release's data, the server checks only that batches' numbers are sound, and that each card has a batch and each batch a recipe.

A release from before senders were recorded won't start on data that has such a record, unless you let it drop them (`stet doc STORE-MIGRATIONS.back`). The same goes for a release from before repeats, on data that has one.

## Working on it
`stet run --watch` serves the app at http://127.0.0.1:8081, and follows your edits. `stet prove` checks the proofs. `stet test` runs the tests, which need Node 22.15 or later and Chromium, and with `--scripts` they also need Python 3.

share/ has the card and the sums, src/ is the server, and site/ is the page. Start with share/penalty.stet and src/state.stet, and read [AGENTS.md](AGENTS.md) before you change anything.

The page uses Stet's look, data tables, dialogs, menus, toasts, avatars and icons. Its drawings are by hand, since there's no part for charts. Recipes are picked from a menu and not the combobox, since a kitchen has few. A batch to repeat is picked from a plain select, since it's usually the one on top. The results are one page and not tabs, so that they can be read through and printed.
