// A taster's card for an open batch: blank, handed in, or being changed.
import calls
import drafts
import editing { Draft }
import form_state
import icons { Icon }
import widgets/dialog
import widgets/toasts
import ../../share/tasting { Card }
import ../../src/access { ShownBatch }
import ../../src/cards
import ./card_fields { CardFields, CardSummary }

// Only one of the two forms below is ever on the screen.
pub fn has_unsent_answers() -> Bool { form_state.is_dirty("own-card") }

pub view OwnCard(batch: ShownBatch, card: Card?) {
  if card is some(saved) {
    <HandedInCard batch={batch} card={saved}/>
  } else {
    <BlankCard batch={batch}/>
  }
}

view BlankCard(batch: ShownBatch) {
  var draft = Draft<Card>.blank()

  <form
    id="own-card"
    class="card tasting-card"
    edits={edit @draft}
    key={batch.id}
    on.submit={
      await Server.cards.hand_in(batch.id, form)
      form.reset()
      toasts.show("Dziękujemy! Your card is in.", kind: :success)
    }
  >
    <h2>"Your card"</h2>
    <drafts.Autosave name="card"/>
    <CardFields card={edit @draft} dish={batch.recipe.dish}/>
    <footer><button class="primary">"Hand in my card"</button></footer>
  </form>
}

view HandedInCard(batch: ShownBatch, card: Card) {
  live decision = calls.deciding_on(card)
  var is_editing = false

  // If this card came from another tab or device, one that was begun here would otherwise come back
  // when it's taken back.
  task forget_unsent_card {
    restart on batch.id

    for draft in drafts.all {
      if draft.path == "/batches/{batch.id}" { drafts.discard(draft) }
    }
  }

  if @is_editing {
    <CardEditor batch={batch} card={card} on.close={@is_editing = false}/>
  } else {
    <div class="card tasting-card stack">
      <h2 class="row"><Icon name={icons.circle_check} class="success"/>"Your card is in"</h2>
      <CardSummary card={card} dish={batch.recipe.dish}/>
      <p class="muted">
        "The results will appear here when the cook closes the batch. Until then, you can change your mind."
      </p>
      <div class="row">
        <button on.click={@is_editing = true}>"Change my card"</button>
        <button
          class="ghost"
          on.click={
            if await dialog.confirm(
              "Take back your card?",
              accept: "Take it back",
              is_destructive: true,
            ) {
              await Server.cards.take_back(batch.id, @decision.seen)
            }
          }
        >
          "Take back my card"
        </button>
      </div>
    </div>
  }
}

view CardEditor(batch: ShownBatch, card: Card, on.close) {
  var draft = Draft.of(card)

  <form
    id="own-card"
    class="card tasting-card"
    edits={edit @draft}
    key={batch.id}
    on.submit={
      await Server.cards.revise(batch.id, form)
      await on.close()
    }
  >
    <h2>"Your card"</h2>
    <CardFields card={edit @draft} dish={batch.recipe.dish}/>
    <footer>
      <button class="primary">"Save my card"</button>
      <button type="button" on.click={on.close()}>"Cancel"</button>
    </footer>
  </form>
}
