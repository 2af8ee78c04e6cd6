# Too Sour to Love

A tasting tool for a preserving kitchen, which works out which complaints about a recipe actually cost it any liking.

The cook opens a batch of soup or pickles. Each taster gives it a mark from 1 to 9, and says whether the salt, sourness, dill and texture were too little, just right or too much. When the cook closes the batch, everyone sees what each complaint cost and which adjustment to try first, with how easily that could be luck. To be surer, the cook can make the batch again unchanged, and its cards are added to the first one's. The first one's page then links to its repeats, and to that newer advice. The next batch is then set beside it, to show whether that worked. There's a worked example at /how-it-works, and [NOTES.md](NOTES.md) has the rules.

## Starting it

    ADMIN_EMAIL=you@example.com ADMIN_PASSWORD=choose-a-password stet run --watch

Open http://127.0.0.1:8081 and sign in with those, as the head cook. Add a recipe, and open a batch. Invite your tasters from People, since nobody can create their own account. With no mail settings, their links are printed. The server also starts with no settings at all, but then has no cook to invite anyone.

An invitation ends if whoever last sent it or chose its role is disabled, or is given a role that couldn't send it. **Invitations from before senders were recorded stay as they are,** whatever happens to whoever sent them. So after upgrading, look through People for anyone who is still invited, and withdraw each invitation or send it again.

`stet test` runs the tests, which need Node 22.15 or later, and `stet prove` checks the proofs. With `--scripts`, the tests also need Python 3.

## What's proved
For any cards at all (share/results.stet, share/luck.stet and share/brief.stet):
- An adjustment is suggested exactly when at least three people made the complaint, and their average mark is below that of the people who said "just right".
- Each complaint's cost is that difference times their share of the cards. The suggestions are in order of cost, and ties are broken as NOTES.md says.
- Each complaint has the right two groups of marks, averages, drop and verdict, and is where the page looks for it. The batch's own average is of every card's mark.
- The marks are listed from the lowest, and the comments by their text alone, so neither order says whose card it was, or which mark a comment came with.
- The complaint that the lists call "cost unknown" is picked as NOTES.md says, and there's none if the batch has a suggestion.
- Nothing is suggested on three cards or fewer, or when everyone gave the same mark.
- A suggestion's luck is the exact share of picks that total no more than the complainers did, and is left out just when the two groups have over 120 cards. Its label follows the limits of 1% and 5%.
- Several batches together have the figures and the order of one batch with all their cards, and no comments. A complaint is suggested exactly when it would be there and three different people made it. One that's called "cost unknown" has three different people too, but which is picked is only tested.

For every change that the server can make (src/state.stet):
- A card is saved under its batch and its taster, so nobody has two. Only that taster can write, change or take it back, and only while the batch is open. The change that closes a batch can't touch its cards.
- Only a cook can change a recipe, a batch or someone else's name, and a closed batch is never reopened, changed or deleted.
- A recipe's dish never changes, and nor does a batch's recipe, number or opening time. No two batches of a recipe have the same number.
- A repeat names a lower-numbered, closed batch of its recipe that has cards, and has no adjustment.
- A recipe never takes a name that reads like another's. Which names read alike is only tested.
- Every card has a batch, and every batch a recipe.

For particular calls (src/cards.stet, src/batches.stet, src/history.stet and src/people.stet):
- A taster's first card for an open batch is accepted and saved as it was sent, and nothing else changes. A changed card is saved as it was sent too, and changing one or taking it back touches only that card.
- Closing an open batch works exactly when it has as many cards as the cook was told. Editing what's different about it changes nothing else in any batch.
- A batch is only ever said to be made again as a batch of its recipe that repeats it. A batch with results names all of those, lowest first, for its page and for its row. That leaves out just a repeat that was closed with no cards, and for a taster one that's still open.
- "Newer advice" leads to another batch of the recipe, whose Together counts this one, and names the batches in that. That it counts every closed batch of the series that has cards is checked on every call. Which batches get the line is only tested.
- Choosing someone's role, or inviting anyone but a taster, is refused to all but a head cook. Those calls set no role but the one that was asked for, and letting someone in sets none but a taster's. That it leaves anyone but a newcomer alone is just tested.
- The step that ends lapsed invitations removes the record of each one that its owner couldn't now send, and withdraws no other. The test of who could send what is shared with the code, so that's only tested, and so is the count that the head cook is told.
- On the cook's list of who has tasted, a person keeps their address exactly when another name on it reads like theirs. Who is on the list is only tested.

The compiler checks that the server never calls Stet's sign-up, and only adds an account as it sends an invitation or adds the head cook from its settings (src/main.stet).

About who sees what (src/access.stet and src/privacy.stet):
- Only three functions can look inside a saved card. One gives a card to nobody but its own taster. Another gives results only for a closed batch, and from all of that batch's cards and no others.
- The third gives a repeat's Together, from all the cards of the batches that it names and no others. That never changes, given the rules above on closed batches. That those batches are closed, and that none is named twice, is checked on every call. That they're the right ones is only tested.
- While a batch is open, what's on someone else's card makes no difference to any reply or refusal from the calls that read cards, even for a cook. How many cards are in isn't secret, and a cook sees whose they are.
- The function that describes a batch leaves out what's different about it, which includes being a repeat, unless it's closed or a cook is asking.

## Where the proofs stop
- They take the word of Stet's store and its sign-in, and say nothing of how long a reply takes.
- They cover calls that finish. With some 300,000 cards for one batch or one Together, showing a cost would overflow, and with 2 million so would the server's sums.
- They end at what the server sends, and cover none of the page.
- src/privacy.stet names each call that it covers. A new one that asks for results won't compile until it's listed in src/main.stet, but nothing makes its author add the proof, and any code can call an export that's listed. The proof compares a write's reply, and not what that write saves. For the cook's list of who has handed in a card, it starts from the list of accounts, and leaves out the line that fetches those.
- Rows that another release saved are checked at the start, for their numbers and for having a batch and a recipe.

These rules are checked on every call: a mark is from 1 to 9, a text is within its limit, only a head cook gives any role but a taster's, an invitation belongs to whoever last sent it or chose its role, and just a closed repeat with cards has a Together, which names itself and closed batches of its recipe that have cards. Every change by a cook is also checked to leave no invitation that its owner couldn't send.

## What's only tested
- That each query sends the right batches in the right order, each with its own results, and picks the right earlier batch to compare with. Also that a Together counts the right batches of its series, that each list advises from the right ones, and that all but the last of a series to close have "Newer advice". src/model.tests compares those with plain lists, over generated actions.
- That no reply gives away the cook's note or that an open batch is a repeat, or says whose card was whose, which cards of a series came from one person, or which mark a comment came with. Each is tested by playing a scene twice with a different secret, and comparing every reply. An open batch's cards are tested that way too, which takes in calls that the proof doesn't name.
- That newcomers, visitors and people who have been disabled are refused, whose account a cook may change, and that withdrawing an invitation ends its link.
- That disabling or demoting someone ends just the right links, and that joining is refused. src/invitation_model.tests compares accounts and links with a plain list, over generated actions, and src/old_data.tests starts on an earlier release's newcomers and invitations.
- That fair changes are accepted, other than a first card and a close.
- Everything on the page: its figures, rounding, wording and drawings, which are compared with sums done by hand, and when it advises tasting a batch again.
- That the server sends a recipe with 400 batches of 20 cards, in series of three, within a second (test/long_history.py). The work grows with the square of a series' length, and one series of all 400 took from 0.6 s to 2 s.
- The limit on an account's changes in a day.
- Stale screens, people acting at once, lost replies, crashes and restarts.

Results have no names, but they aren't anonymous. With only a few cards it's easy to guess whose is whose, and with one a cook knows. A Together also shows when a complaint on three or more cards came from fewer than three people. Whoever runs the server can read its files. Any head cook can demote or disable any other.

## Finding your way
- share/ has the card and the sums, src/ is the server, and site/ is the page. Start with share/penalty.stet and src/state.stet.
- The page uses Stet's look, data tables, dialogs, menus, toasts, avatars and icons. Its drawings are by hand, since there's no part for charts. Recipes are picked from a menu and not the combobox, since a kitchen has few, a batch to repeat is picked from a plain select, since it's usually the one on top, and the results are one page and not tabs, so that they can be read through and printed.

## Putting it online
Stet's pages are experimental, and `stet doc KNOWN.pages` lists their known bugs.

For a hosting service, run `stet release --verify --target x86_64-linux-gnu` and then `stet deploy docker`, which adds a Dockerfile and out/backup. Ship everything in out/, and give it these settings. `stet doc DEPLOY BACKUPS` has the rest.
- HOST=0.0.0.0 serves other machines, and PORT is 8080 by default. HOSTS lists the names that people call it by, separated by commas, such as notes.example.com or a router's nas.lan or nas.fritz.box. The server refuses any other, apart from an address or a local name such as localhost.
- STET_BEHIND_PROXY=https says that a proxy in front of it handles TLS. With no proxy, as on a local network, set it to `none`. Passwords and cookies then travel unencrypted.
- DATA is the folder that it saves in, which has to be on a disk that lasts. After the first start, set DATA_THERE=1, so that it won't start empty if that disk is missing. Back it up with `out/backup --from FOLDER --to NEW_FOLDER`, and never with cp.
- ADMIN_EMAIL and ADMIN_PASSWORD add the head cook. Use an address that's yours, since its mail can reset the password. If no head cook can sign in, a new address adds another.
- SMTP is the mail relay's HOST:PORT, and SMTP_LOGIN is user:password@HOST if it needs a login. MAIL_FROM is the sender's address, and SITE_URL is where a mail's links lead. Without these, nobody can be invited.

A release from before senders were recorded won't start on data that has such a record, unless you let it drop them (`stet doc STORE-MIGRATIONS.back`). The same goes for a release from before repeats, on data that has one.
