// A worked example that anyone may read. Its cards are made up, and never reach the server.
import ../../share/luck { most_cards_checked }
import ../../share/penalty { fewest_complainers }
import ../../share/results { Results }
import ../../share/tasting { Answer, Card, Mark }
import ./advice { Advice }
import ./layout { Brand, Layout }
import ./report { Evidence, Summary }

view ExampleScreen() at "/how-it-works" in Layout {
  live results = Results.of(example_cards())

  <title>"How it works"</title>
  <main class="flow">
    <div class="row"><Brand/><a class="end" href="/">"Go to the kitchen"</a></div>
    <header>
      <hgroup>
        <h1>"How it works"</h1><p>"The loudest complaint isn't always the one that matters."</p>
      </hgroup>
    </header>
    <ol class="steps">
      <li class="card">
        <h2>"Everyone tastes"</h2>
        <p>
          "Each taster marks the batch from 1 to 9, and says whether the salt, sourness, dill and texture were too little, just right or too much."
        </p>
      </li>
      <li class="card">
        <h2>"The cook closes it"</h2>
        <p>
          "Until then, nobody sees a result. Each complaint is then costed: how much lower its tasters marked the batch than the satisfied ones, times their share of the cards."
        </p>
      </li>
      <li class="card">
        <h2>"One thing to try"</h2>
        <p>
          "An adjustment is suggested only if at least {fewest_complainers} people made the complaint, and they liked the batch less. The costliest comes first."
        </p>
      </li>
    </ol>
    <div class="columns">
      <section class="stack how-sure">
        <h2>"How sure is it?"</h2>
        <p>
          "A few people may mark a batch low and share a complaint by coincidence. So we take their cards, with those that said “just right” about the same thing, and count every way to pick as many as complained. A suggestion's luck is the share of those ways whose marks total no more than the complainers' did."
        </p>
        <p>
          "At most 1% is “Strong evidence”, at most 5% is “Some evidence”, and more is “Could be chance”. With over {most_cards_checked} cards in the two groups, it's “Not checked”. Luck never changes what's suggested, or the order."
        </p>
        <p class="alert warning">
          "Luck still passes for evidence sometimes. There are eight complaints, and each gets its own chance. The same tasters also return, so their cards for a repeat aren't wholly fresh evidence."
        </p>
      </section>
      <section class="stack repeats">
        <h2>"To be surer, make it again"</h2>
        <p>
          "The cook can make a closed batch again unchanged. Tasters aren't told that it's a repeat until it's closed. A batch, its repeats and their repeats form a series."
        </p>
        <p>
          "A repeat's page begins with its cards added to those of each batch in the series that closed before it. A suggestion there still takes {fewest_complainers} different people, so someone who complains twice is only one of them."
        </p>
      </section>
    </div>
    <section>
      <hgroup>
        <h2>"An example: twelve people taste a jar of pickles"</h2>
        <p>
          "Half of them wanted more dill, but liked the pickles just as well. Only a third found them too sour, and that's what pulled the marks down."
        </p>
      </hgroup>
      <Summary results={@results}><Advice results={@results} dish={:pickles}/></Summary>
    </section>
    <Evidence results={@results} dish={:pickles}/>
  </main>
}

fn example_cards() -> List<Card> {
  (less, right, more) = (Answer.too_little, Answer.just_right, Answer.too_much)
  [
    card(3, right, more, right, less, comment: "They made my eyes water."),
    card(4, more, more, less, right),
    card(4, right, more, right, right),
    card(5, right, more, less, less),
    card(6, right, right, right, less, comment: "Good flavor, but I miss the snap."),
    card(6, more, right, right, right),
    card(7, right, right, less, right),
    card(7, right, less, less, right),
    card(8, right, right, less, right, comment: "More dill, always. But I'd buy these."),
    card(8, right, right, right, right),
    card(8, less, right, less, right),
    card(9, right, right, right, right),
  ]
}

fn card(
  mark: Mark,
  salt: Answer,
  sourness: Answer,
  dill: Answer,
  texture: Answer,
  comment: Str = "",
) -> Card {
  Card { mark, salt, sourness, dill, texture, comment }
}
