# Notes

## Rules that must always hold
Who may do what:
- Nobody gets an account without an invitation, except a head cook who is added by the server's settings.
- A **newcomer** made their own account while that was allowed, and sees nothing of the kitchen until a cook lets them in.
- A **taster** sees the recipes and batches, fills in their own cards, and sees the results of closed batches.
- A **cook** does all that, and is the only one who can add or change a recipe, or open, change or close a batch. Cooks also invite tasters, let newcomers in, disable or enable either, and see who has handed in a card.
- The **head cook** is a cook who also gives out roles. Any head cook can demote or disable any other. Nobody can change their own role or disable themselves, so one is always left.
- Tasters see no email address but their own.

Invitations:
- Sending an invitation never lowers anyone's role. One that would is refused, unless it's refused for something else first, and then nothing changes and no mail goes.
- Until it's accepted, an invitation belongs to whoever last sent it or chose its role.
- It works only while that person could still send it. It ends, as if it were withdrawn, in the change that disables them or gives them a role that couldn't, and enabling or promoting them doesn't bring it back.
- That leaves out an invitation from before senders were recorded, which belongs to nobody until someone sends it again or chooses its role.

Names, of both recipes and people:
- Two names **read alike** whatever their case, spacing or invisible characters. Those are Unicode's default ignorable ones, U+FFF9 to U+FFFC, and control characters other than white space. U+2800 counts as a space, and ‘ and ’ as a straight apostrophe.
- A new or changed name with nothing visible is refused as a blank one is. Otherwise, one with any of U+202A to U+202E or U+2066 to U+2069 is refused for its hidden characters, even if it's also taken.
- A name that's already saved stays as it is, whatever it has in it.

Recipes and batches:
- A recipe is a soup or a pickle, which decides the words for its texture, so that never changes. A recipe can't take a name that reads like another's.
- A batch keeps its recipe and its number, and no other batch of that recipe has the same number.
- A batch only closes with the number of cards, the adjustment, the repeat and the note that it had when the cook was asked to confirm.

Cards:
- Nobody has more than one card for a batch.
- A card has a mark from 1 to 9, and one answer each for salt, sourness, dill and texture.
- Nobody can write, change or take back someone else's card.
- Nobody sees another person's unsent answers.
- Nobody sees a batch's results, or anything that's on someone else's card, until a cook closes it. That goes for cooks too.
- Once a batch is closed it stays closed, and neither it nor its cards ever change.
- Tasters can't see what the cook changed in a batch, or tell that it's a repeat, until it's closed.
- Results have no names, and a comment isn't set beside its mark. With very few cards both can be worked out.
- A closed batch's printout has no "Your card", no notice about that card, and not the name or initials of whoever printed it.

Suggestions:
- A complaint's cost is how much lower its tasters marked the batch, on average, than those who said "just right" about the same thing, times the share of all the cards that made it.
- An adjustment is suggested exactly when at least three people made the complaint, and their average mark is below that of the people who said "just right". So if nobody said "just right", it isn't suggested.
- The adjustment to try first is the suggested one that costs the most.

Luck:
- Take the cards that made a suggested complaint, and those that said "just right" about the same thing. Of all the ways to pick as many of them as complained, the suggestion's **luck** is the share whose marks total no more than the complainers' did.
- At most 1% is "Strong evidence", else at most 5% is "Some evidence", and more is "Could be chance". With over 120 cards in the two groups, it's "Not checked". A suggestion has that label wherever it's shown.
- Luck never changes what's suggested, or the order.

Repeats:
- A **repeat** names one lower-numbered, closed batch of its recipe that has cards. It may have a kitchen note, but no adjustment. A cook can set, change or clear that while it's open.
- A batch, its repeats and their repeats form a **series**.
- A closed repeat with cards has a **Together**, which counts it and each batch of its series that has cards and was already closed when it closed. That goes by the order of closing, whatever the clock said.
- Together counts every card of the batches that it names exactly once, and no other, and never changes.
- It has the results that one batch with all those cards would have, but no comments, and "at least three people" means three different people, also for "cost unknown". Beyond that, nothing shows which cards came from the same person.
- Being in a series never changes a batch's own costs or suggestions.
- A batch is only ever said to be made again as a batch that repeats it.
- "Newer advice" leads to the Together that counts every closed batch of its series that has cards.

## Other rules that a user would notice
- Of two complaints that cost the same, the one that more people made comes first, and then the one that's earlier on the card.
- Opposite complaints can both be suggested, with a warning that the tasters are split.
- If a closed batch has no suggestion, but three or more made a complaint about something that nobody found just right, the first screen, the list of recipes and the recipe's page name it, as in "Too sour: cost unknown". Of several, it's the one that most people made, and then the earliest on the card. It doesn't look like a suggestion.
- A batch's page gives each suggestion's luck in a sentence, to one decimal place with a half rounded up, or as "under 0.1%" if it's any less than that. "Worth fixing", in the cost table and beside an earlier batch, counts as showing a suggestion, and has the label.
- If the first suggestion on a batch's page could be chance, the page advises tasting it again before changing the recipe, unless it says "Made again" or "Newer advice".
- Under its heading, and in its row of the recipe's table, a batch names its own repeats, lowest first, as in "Made again as batches 2, 4 and 5". Each number is a link. That leaves out their repeats, any that was closed with no cards, and for a taster any that's still open.
- Of a series' closed batches that have cards, all but the last to close say "Newer advice: batches 1, 2 and 4 together" above their results. That names the last one's Together, and links to its page. No list has this line.
- "Make it again unchanged" leads to the form for a new batch, with the repeat filled in. Wherever an adjustment tried would show, a repeat says "Repeat of batch 1".
- Together leads its repeat's page, and only it says "Try this first" or offers "Try it in a new batch". Its figures count cards, and so do its tie-breaks and its warning that few said "just right".
- A list gives a repeat's advice from its Together, and says how many batches that counts. Averages, card counts, the chart and "Beside batch N" are each batch's own.
- The "After batch N" box and the list of recipes take the highest-numbered closed batch that has cards, and advise from all the closed batches of its series that have cards. "See why" leads to the one that closed last, whose Together counts them all.
- A recipe with 400 batches of 20 cards, in series of three, opens within a second.
- A closed batch shows its results however few cards it has, and the card warns of that.
- A cook's own card counts.
- Figures are compared exactly, and only rounded to be shown.
- A taster can change or take back their card until the batch is closed. Anyone who has unsent answers on their screen at the close is told.
- A card that hasn't been handed in comes back as it was left in that tab, for that person and that batch, and doesn't count. It's erased when they hand one in, discard it or sign out, or someone else signs in there. Their other tabs offer to continue it, and after the close it can still be read, under "Your card". Unsaved changes to a card that's already in don't come back after a link.
- A batch can be deleted only while it's open and has no cards, and a recipe only while it has no batches. A batch isn't deleted if another cook has just changed what's different about it.
- A close that's refused says whether the cards or what's different has changed, and names the cards if both have. A change that has been undone doesn't stop it.
- A card still counts if its taster is disabled later.
- The cook's list of who has tasted leaves out anyone who hasn't accepted their invitation. Two people may have the same name, so where names on that list read alike, each has its email address beside it.
- A closed batch is compared with the nearest earlier batch of its recipe that's closed and has any cards.
- The first screen has the last six batches to be closed, and a recipe's chart has its last eight that got any cards.
- A new batch is numbered one above its recipe's highest, so deleting an earlier batch leaves a gap.
- Comments are listed in the order of their text, and blank ones are left out.
- Withdrawing an invitation ends its link and frees its address, and is refused once it's been accepted. Inviting someone again ends their earlier link.
- A head cook whose change ends any invitations is told how many, so that they can send them again.
- An account can save 2,000 changes in a day. Past that it can still read, and nobody else is affected.
