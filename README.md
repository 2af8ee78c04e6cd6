# Too Sour to Love

A tasting tool for a preserving kitchen, which works out which complaints about a recipe actually cost it any liking.

The cook opens a batch of soup or pickles. Each taster gives it a mark from 1 to 9, and says whether the salt, sourness, dill and texture were too little, just right or too much. When the cook closes the batch, everyone sees what each complaint cost and which adjustment to try first, with how easily that could be luck. To be surer, the cook can make the batch again unchanged, and its cards are added to the first one's. The first one's page then links to its repeats, and to that newer advice. The next batch is then set beside it, to show whether that worked. There's a worked example at /how-it-works, and [NOTES.md](NOTES.md) has the rules.

## Starting it

    ADMIN_EMAIL=you@example.com ADMIN_PASSWORD=choose-a-password stet run --watch

Open http://127.0.0.1:8081 and sign in with those, as the head cook. Add a recipe, and open a batch. Invite your tasters from People, since nobody can create their own account. With no mail settings, their links are printed. The server also starts with no settings at all, but then has no cook to invite anyone.

An invitation ends if whoever last sent it or chose its role is disabled, or is given a role that couldn't send it. **Invitations from before senders were recorded stay as they are,** whatever happens to whoever sent them. So after upgrading, look through People for anyone who is still invited, and withdraw each invitation or send it again, with the same role.

`stet test` runs the tests, which need Node 22.15 or later and Chromium, and `stet prove` checks the proofs. With `--scripts`, the tests also need Python 3.

## What's proved
These are about the server and the sums, and none covers the page. **That each screen gets the right batch's results, and that a list picks out the right advice, is only tested.** NOTES.md defines luck, a repeat, a series and its Together, which adds up the cards of several batches.

The sums, for any cards at all (share/results.stet, share/luck.stet and share/brief.stet):
- An adjustment is suggested exactly when at least three people made the complaint, and their average mark is below that of the people who said "just right".
- Each complaint's cost is that difference times their share of the cards. The suggestions are in order of cost, and ties are broken as NOTES.md says.
- Each complaint's marks, averages, drop and verdict are right. The batch's own average is of every card's mark.
- Nothing is suggested on three cards or fewer, or when everyone gave the same mark.
- A suggestion's luck is exact, and is left out just when over 120 cards would be compared. Its label follows the limits of 1% and 5%.
- A Together has the figures of one batch with all its cards, and no comments. It suggests what that batch would, in the same order, but only where three different people complained.
- The complaint that's called "cost unknown" is picked as NOTES.md says, and there's none if the batch has a suggestion. For a Together, it's proved that three different people made it, and which one is picked is only tested.
- The marks are listed from the lowest, and the comments by their text alone, so neither order says whose card it was, or which mark a comment came with.

Every change that the server saves (src/state.stet):
- Nobody has two cards for a batch. Only its own taster can write, change or take back a card, and only while the batch is open. Closing a batch doesn't touch its cards.
- Only a cook can change a recipe, a batch or someone else's name, and a closed batch is never reopened, changed or deleted.
- A recipe's dish never changes, and nor does a batch's recipe, number or opening time. No two batches of a recipe have the same number.
- A repeat is of a lower-numbered, closed batch of its recipe that has cards, and tries no adjustment.
- A recipe never takes a name that reads like another's. Which names read alike is only tested, here and below.
- A recipe's or a person's new or changed name has something visible, and none of the characters that can have it drawn backwards. Which characters count is only tested, on every one in Unicode.
- Every card has a batch, and every batch a recipe.

Cards and batches (src/cards.stet, src/batches.stet and src/history.stet):
- A card that's handed in or changed is saved as it was sent. Handing it in, changing it or taking it back changes nothing else.
- Closing a batch is refused unless it has the number of cards, the adjustment, the repeat and the note that the cook's page says it asked about. That the page sends those is only tested. Editing what's different about it changes nothing else in any batch.
- "Made again" names only a batch's own repeats, and all of them, lowest first. It leaves out just one that was closed with no cards, and for a taster one that's still open.
- "Newer advice" leads to another batch of the recipe, whose Together counts this one, and names the batches in that. That it counts every closed batch of the series that has cards is checked on every call. Which batches get the line is only tested.
- The cook's list of who has tasted gives a person's email address exactly when another name on it reads like theirs. Who is on the list is only tested.

People (src/people.stet and src/main.stet):
- Nobody can sign themselves up. An account comes only from an invitation, or from the server's settings.
- Choosing someone's role, or inviting anyone but a taster, is refused to all but a head cook. The role that's given is the one that was asked for.
- Sending an invitation never sets a role below the one that the invitee already has. That a refused one changes nothing, and sends no mail, is only tested.
- Letting someone in gives no role but a taster's. That it leaves anyone but a newcomer alone is only tested.
- The clean-up after someone is disabled or demoted withdraws only invitations that their owners could no longer send. That none of those is left is checked on every call. The rule for who could send what is only tested.

Who sees what (src/access.stet and src/privacy.stet):
- A saved card can be read in only three ways: by its own taster, in its batch's results, or in a Together.
- A batch has results only once it's closed, and they come from all of its cards and no others.
- A Together comes from all the cards of the batches that it names and no others, and never changes. That those are closed, and that none is named twice, is checked on every call. That they're the right ones is only tested.
- While a batch is open, what's on someone else's card makes no difference to any reply or refusal from the calls that read cards, even for a cook. How many cards are in isn't secret, and a cook sees who has handed one in.
- A taster's view of an open batch leaves out what's different about it, and whether it's a repeat. That nothing else gives those away is only tested.

## Where the proofs stop
- They don't show that a fair change is always saved. Handing in a first card and closing a batch are proved to have no needless refusal of their own, but the checks below or the daily limit can still stop them.
- They cover calls that finish. With some 300,000 cards for one batch or one Together, showing a cost would overflow, and with 2 million so would the server's sums.
- They take the word of Stet's store and its sign-in, and say nothing of how long a reply takes.
- The proof that an open batch's cards are secret covers the calls that src/privacy.stet names, and compares their replies, not what they save. It leaves out fetching the accounts for the cook's list of who has tasted. A new call that asks for results won't compile until it's listed in src/main.stet, but nothing makes its author add the proof, and any code can use a call that's listed.
- Data that another release saved is checked at the start, but only that batches' numbers are sound, and that each card has a batch and each batch a recipe.

These rules aren't proved, but are checked on every call, and a change that breaks one isn't saved:
- A mark is from 1 to 9, and a text is within its limit.
- Whatever the call, only a head cook gives any role but a taster's.
- An invitation belongs to whoever last sent it or chose its role, and no change by a cook leaves one that its owner couldn't send.
- A batch has a Together just if it's a closed repeat with cards. That counts the repeat itself, and only closed batches of its recipe that have cards.

## What's only tested
- That each query sends the right batches in the right order, each with its own results, and picks the right earlier batch to compare with. Also that a Together counts the right batches of its series, that each list gives the first suggestion from the right ones, with its label, and that all but the last of a series to close have "Newer advice". src/model.tests compares those with plain lists, over generated actions.
- That no reply gives away the cook's note or that an open batch is a repeat, or says whose card was whose, which cards of a series came from one person, or which mark a comment came with. Each is tested by playing a scene twice with a different secret, and comparing every reply. An open batch's cards are tested that way too, which takes in calls that the proof doesn't name.
- That newcomers, visitors and people who have been disabled are refused, whose account a cook may change, and that withdrawing an invitation ends its link.
- That disabling or demoting someone ends just the right links, and that joining is refused. src/invitation_model.tests compares accounts and links with a plain list, over generated actions, and src/old_data.tests starts on an earlier release's newcomers and invitations.
- That fair changes are accepted, and that the head cook is told the right number of ended invitations.
- Everything on the page: its figures, rounding, wording and drawings, which are compared with sums done by hand, and when it advises tasting a batch again.
- That a half-filled card comes back, and only for its own taster and batch. src/unsent.tests compares that with a plain list, over generated steps. It's stored in the browser meanwhile, and signing out erases it. Over plain http on a local network, one person's tabs may share it.
- That a closed batch's printout has nothing of the card or the name of whoever printed it, whatever they were doing at the close.
- That the server sends a recipe with 400 batches of 20 cards, in series of three, within a second (test/long_history.py). The work grows with the square of a series' length, and one series of all 400 took from 0.6 s to 2 s.
- The limit on an account's changes in a day.
- Stale screens, people acting at once, lost replies, crashes and restarts.

Results have no names, but they aren't anonymous. With only a few cards it's easy to guess whose is whose, and with one a cook knows. A Together also shows when a complaint on three or more cards came from fewer than three people. Whoever runs the server can read its files. Any head cook can demote or disable any other.

## Other limits
- Names that look the same can still count as different, as with a Cyrillic "е" for a Latin one, or a backwards name that an earlier release saved.
- "Invited" doesn't mean that the mail arrived, or that its link still works.
- The drawings don't show in high contrast mode.

## Finding your way
- share/ has the card and the sums, src/ is the server, and site/ is the page. Start with share/penalty.stet and src/state.stet.
- The page uses Stet's look, data tables, dialogs, menus, toasts, avatars and icons. Its drawings are by hand, since there's no part for charts. Recipes are picked from a menu and not the combobox, since a kitchen has few, a batch to repeat is picked from a plain select, since it's usually the one on top, and the results are one page and not tabs, so that they can be read through and printed.

## Putting it online
Stet's pages are experimental, and `stet doc KNOWN.pages` lists their known bugs.

For a hosting service, run `stet release --verify --target x86_64-linux-gnu` and then `stet deploy docker`, which adds a Dockerfile and out/backup. Ship everything in out/, and give it these settings. `stet doc DEPLOY BACKUPS` has the rest.
- HOST=0.0.0.0 serves other machines, and PORT is 8080 by default. HOSTS lists the names that people call it by, separated by commas, such as notes.example.com or a router's nas.lan or nas.fritz.box. The server refuses any other, apart from an address or a local name such as localhost.
- STET_BEHIND_PROXY=https says that a proxy in front of it handles TLS. With no proxy, as on a local network, set it to `none`. Passwords and cookies then travel unencrypted.
- DATA is the folder that it saves in, which has to be on a disk that lasts. After the first start, set DATA_THERE=1, so that it won't start empty if that disk is missing. Back it up with `out/backup --from FOLDER --to NEW_FOLDER`, and never with cp.
- ADMIN_EMAIL and ADMIN_PASSWORD add the head cook. Use an address that's yours, since its mail can reset the password. If no head cook can sign in, a new address adds another.
- SMTP is the mail relay's HOST:PORT, and SMTP_LOGIN is user:password@HOST if it needs a login. MAIL_FROM is the sender's address, and SITE_URL is where a mail's links lead. Without these, nobody can be invited.

A release from before senders were recorded won't start on data that has such a record, unless you let it drop them (`stet doc STORE-MIGRATIONS.back`). The same goes for a release from before repeats, on data that has one.
