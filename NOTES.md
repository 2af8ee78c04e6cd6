# Notes

## Open questions about the spec
- **What if nobody said "just right"?** Then there's no average to compare with, so by the brief's rule nothing is suggested, even if every taster found the batch too sour. The app keeps that rule, and tells the cook plainly about such a complaint. Should it be suggested anyway?
- **May the cook see results early?** The brief only keeps them from tasters. Here nobody sees them until the batch is closed, since a cook can hand in a card too, and since watching the figures move would give away each taster's card.
- **What if opposite complaints both qualify,** such as too salty and not salty enough? Both are suggested, in order of cost, with a warning that the tasters are split.
- **Should a batch with very few cards show its results?** Today it does. A cook sees whose cards are in, so by closing a batch with one card, or one beside their own, they learn that person's mark, answers and comment. The card warns of that. The alternative is to show nothing under four cards, on which nothing can be suggested anyway.
- **Should a cook's own card count?** Today it does, though cooks know what was changed, which is kept from tasters so as not to sway them. So a cook can be one of the three who make a suggestion. The alternative is that cooks get no card.
- **Should strangers be able to join?** Today anyone with an email address can, and waits as a newcomer. Their accounts can be disabled but not removed, and each can take up memory without being let in. About 50 that kept saving were enough for a 128 MB server to refuse a new password. If the cook can invite every taster, set `anyone_may_join` to false in share/joining.stet.
- **Should any head cook be able to remove the others?** Today they can, so that one who leaves can be removed. The invitations that a disabled cook had sent still work, even one to be a head cook, until someone withdraws them. The alternatives are an owner whom nobody can remove, and ending those invitations.
- **May two people have the same name?** Today they may, and anyone can change theirs. The cook's list of who has handed in a card has only names, so it can show "Ola" twice. The alternative is to refuse a name that's taken.

## Rules that must always hold
Who may do what:
- A **newcomer** has joined, and sees nothing of the kitchen until a cook lets them in.
- A **taster** sees the recipes and batches, fills in their own cards, and sees the results of closed batches.
- A **cook** does all that, and is the only one who can add or change a recipe, or open, change or close a batch. Cooks also invite tasters, let newcomers in, disable or enable either, and see who has handed in a card.
- The **head cook** is a cook who also gives out roles. Nobody can change their own role or disable themselves, so one is always left.

Recipes and batches:
- A recipe is a soup or a pickle, which decides the words for its texture, so that never changes. A recipe can't take a name that reads like another's, whatever their case, spacing or invisible characters.
- A batch keeps its recipe and its number, and no other batch of that recipe has the same number.

Cards:
- Nobody has more than one card for a batch.
- A card has a mark from 1 to 9, and one answer each for salt, sourness, dill and texture.
- Nobody can write, change or take back someone else's card.
- Nobody sees a batch's results, or anything that's on someone else's card, until a cook closes it.
- Once a batch is closed it stays closed, and neither it nor its cards ever change.
- Tasters can't see what the cook changed in a batch until it's closed.
- Results have no names, and a comment isn't set beside its mark. With very few cards both can be worked out, as asked above.

Suggestions:
- A complaint's cost is how much lower its tasters marked the batch, on average, than those who said "just right" about the same thing, times the share of all the cards that made it.
- An adjustment is suggested exactly when at least three people made the complaint, and their average mark is below that of the people who said "just right".
- The adjustment to try first is the suggested one that costs the most.

## Other rules that a user would notice
- Of two complaints that cost the same, the one that more people made comes first, and then the one that's earlier on the card.
- Figures are compared exactly, and only rounded to be shown.
- A taster can change or take back their card until the batch is closed. Anyone who has unsent answers on their screen at the close is told.
- A batch can be deleted only while it's open and has no cards, and a recipe only while it has no batches. A batch isn't deleted if another cook has just changed what's different about it.
- A batch isn't closed if its number of cards has changed since the cook was asked to confirm.
- A card still counts if its taster is disabled later.
- A closed batch is compared with the nearest earlier batch of its recipe that's closed and has any cards.
- The first screen has the last six batches to be closed, and a recipe's chart has its last eight that got any cards.
- A new batch is numbered one above its recipe's highest, so deleting an earlier batch leaves a gap.
- Comments are listed in the order of their text, and blank ones are left out.
- Withdrawing an invitation ends its link and frees its address, and is refused once it's been accepted. Inviting someone again ends their earlier link.
- An account can save 2,000 changes in a day. Past that it can still read, and nobody else is affected.
