# Notes

## Rules that must always hold
Who may do what:
- Nobody gets an account without an invitation, except a head cook who is added by the server's settings.
- A **newcomer** made their own account while that was allowed, and sees nothing of the kitchen until a cook lets them in.
- A **taster** sees the recipes and batches, fills in their own cards, and sees the results of closed batches. They see no email address but their own.
- A **cook** does all that, and is the only one who can add or change a recipe, or open, change or close a batch. Cooks also invite tasters, let newcomers in, disable or enable either, and see who has handed in a card.
- The **head cook** is a cook who also gives out roles, and can demote or disable any other. Nobody can change their own role or disable themselves, so one is always left.

Invitations:
- Sending an invitation never lowers anyone's role. One that would is refused, unless it's refused for something else first, and then nothing changes and no mail goes.
- Until it's accepted, an invitation belongs to whoever last sent it or chose its role, if that was recorded. It ends for good, as if it were withdrawn, in the change that disables them or gives them a role that couldn't send it.

Names, of both recipes and people:
- Two names **read alike** whatever their case, spacing or invisible characters. Those are Unicode's default ignorable ones, U+FFF9 to U+FFFC, and control characters other than white space. U+2800 counts as a space, and ‘ and ’ as a straight apostrophe. A recipe can't take a name that reads like another's.
- A new or changed name with nothing visible is refused as a blank one is. Otherwise, one with any of U+202A to U+202E or U+2066 to U+2069 is refused for its hidden characters, even if it's also taken.

Recipes and batches:
- A recipe is a soup or a pickle, which decides the words for its texture, so that never changes.
- A batch keeps its recipe and its number, and no other batch of that recipe has the same number.
- Until a batch is closed, tasters can't see what the cook changed in it, or tell from any screen that it's a repeat.
- A close is refused unless the batch has the number of cards, the adjustment, the repeat and the note that it had when the cook was asked to confirm, so a change that has been undone doesn't stop it. The refusal says whether the cards or what's different has changed, and names the cards if both have.
- Once a batch is closed it stays closed, and neither it nor its cards ever change.

Cards:
- Nobody has more than one card for a batch. It has a mark from 1 to 9, and one answer each for salt, sourness, dill and texture.
- Nobody can write, change or take back someone else's card, or see their unsent answers.
- Nobody sees a batch's results, or anything that's on someone else's card, until a cook closes it. That goes for cooks too.
- Results have no names, and a comment isn't set beside its mark.
- A closed batch's printout has no "Your card", no notice about that card, and not the name or initials of whoever printed it.

Suggestions:
- A complaint's **cost** is how much lower its tasters marked the batch, on average, than those who said "just right" about the same thing, times the share of all the cards that made it.
- An adjustment is suggested exactly when at least three people made the complaint, and their average mark is below that of the people who said "just right". So if nobody said "just right", it isn't suggested.
- Suggestions go from the highest cost down, whatever their luck. Of two that cost the same, the one that more people made comes first, and then the one that's earlier on the card.
- Take the cards that made a suggested complaint, and those that said "just right" about the same thing. Of all the ways to pick as many of them as complained, the suggestion's **luck** is the share whose marks total no more than the complainers' did.
- At most 1% is "Strong evidence", else at most 5% is "Some evidence", and more is "Could be chance". With over 120 cards in the two groups, it's "Not checked". A suggestion has that label wherever it's shown, which takes in "Worth fixing".

Repeats:
- A **repeat** names one lower-numbered, closed batch of its recipe that has cards. It may have a kitchen note, but no adjustment. A cook can set, change or clear that while it's open.
- A batch, its repeats and their repeats form a **series**. Each still has its own costs, suggestions, average and count of cards.
- A closed repeat with cards has a **Together**, which never changes. It counts every card exactly once, of that batch and of each in its series that has cards and was already closed when it closed. That goes by the order of closing, whatever the clock said.
- A Together has the results that one batch with all those cards would have, but no comments, and "at least three people" means three different people, also for "cost unknown". Beyond that, nothing shows which cards came from the same person.
- Under its heading, and in its row of the recipe's table, a batch links to just its own repeats, lowest first, as in "Made again as batches 2, 4 and 5". That leaves out any that was closed with no cards, and any that the reader can't yet tell is a repeat.
- Of a series' closed batches that have cards, all but the last to close say "Newer advice: batches 1, 2 and 4 together" above their results. That links to the last one's Together, which counts them all.

## Other rules that a user would notice
Advice:
- Opposite complaints can both be suggested, with a warning that the tasters are split.
- If a closed batch has no suggestion, but three or more made a complaint about something that nobody found just right, the first screen, the list of recipes and the recipe's page name it, as in "Too sour: cost unknown". Of several, it's the one that most people made, and then the earliest on the card. It doesn't look like a suggestion.
- Figures are compared exactly, and only rounded to be shown. Luck is given to one decimal place with a half rounded up, or as "under 0.1%" if it's any less than that.
- If the first suggestion on a batch's page could be chance, the page advises tasting it again before changing the recipe, unless it says "Made again" or "Newer advice".
- A Together leads its repeat's page, and only it says "Try this first" or offers "Try it in a new batch". Its figures count cards, and so do its tie-breaks and its warning that few said "just right".
- A list gives a repeat's advice from its Together, and says how many batches that counts. Wherever an adjustment tried would show, a repeat says "Repeat of batch 1".
- The "After batch N" box and the list of recipes take the highest-numbered closed batch that has cards, and advise from all the closed batches of its series that have cards. "See why" leads to the one that closed last.
- A closed batch's own figures are compared with those of the nearest earlier batch of its recipe that's closed and has any cards.
- The first screen has the last six batches to be closed, and a recipe's chart has its last eight that got any cards.

Cards:
- A closed batch shows its results however few cards it has, and the card warns of that. Comments are in the order of their text, and blank ones are left out.
- Anyone who has unsent answers on their screen at the close is told.
- A card that hasn't been handed in comes back as it was left in that tab, for that person and that batch, and doesn't count. It's erased when they hand one in, discard it or sign out, or someone else signs in there. Their other tabs offer to continue it, and after the close it can still be read, under "Your card".
- A card still counts if its taster is disabled later.

Batches:
- A batch can be deleted only while it's open and has no cards, and a recipe only while it has no batches. A batch isn't deleted if another cook has just changed what's different about it.
- A new batch is numbered one above its recipe's highest, so deleting an earlier batch leaves a gap.

People:
- The cook's list of who has tasted leaves out anyone who hasn't accepted their invitation. Two people may have the same name, so where names on that list read alike, each has its email address beside it.
- Withdrawing an invitation ends its link and frees its address, and is refused once it's been accepted. Inviting someone again ends their earlier link.
- A head cook whose change ends any invitations is told how many, so that they can send them again.
