// The questions on a card, to answer or to read back.
import editing { Draft }
import ../../share/dishes { Dish }
import ../../share/tasting { Answer, Aspect, Card, Mark, highest_mark, lowest_mark }
import ./wording

pub view CardFields(edit card: Draft<Card>, dish: Dish) {
  <fieldset class="question" name="mark">
    <legend>"How much do you like it, all in all?"</legend>
    <div class="choices marks">
      for mark in lowest_mark..=highest_mark {
        <label>
          <input
            type="radio"
            name="mark"
            value={mark}
            checked={edit @card.mark}
            aria-label="Mark {mark}"
            required
          />
          <span>{mark}</span>
        </label>
      }
    </div>
    <div class="scale-ends">
      <span>"Not at all"</span>
      <strong>
        if @card.mark.value() is some(chosen) { {wording.mark(chosen)} }
      </strong>
      <span>"Love it"</span>
    </div>
  </fieldset>
  <Question aspect={:salt} answer={edit @card.salt} dish={dish}/>
  <Question aspect={:sourness} answer={edit @card.sourness} dish={dish}/>
  <Question aspect={:dill} answer={edit @card.dill} dish={dish}/>
  <Question aspect={:texture} answer={edit @card.texture} dish={dish}/>
  <label>
    "Anything else?"
    <textarea aria-label="Anything else?" rows="2" value={edit @card.comment}></textarea>
    <small>
      "Optional. Everyone can read it once the batch is closed, without your name. If there are only a few cards, they may be able to tell which is yours."
    </small>
  </label>
}

view Question(aspect: Aspect, edit answer: Draft<Answer>, dish: Dish) {
  <fieldset class="question" name={aspect.name}>
    <legend>{wording.aspect(aspect, dish)}</legend>
    <div class="choices">
      for choice in Answer.all key choice {
        <label class={choice.name}>
          <input
            type="radio"
            name={aspect.name}
            value={choice.name}
            checked={edit @answer}
            aria-label="{wording.aspect(aspect, dish)}: {wording.answer(choice)}"
            required
          />
          <span>{wording.answer(choice)}</span>
        </label>
      }
    </div>
  </fieldset>
}

pub view CardSummary(card: Card, dish: Dish) {
  <p class="own-mark"><b>{card.mark}</b> " out of {highest_mark}. {wording.mark(card.mark)}."</p>
  <dl class="own-answers">
    for aspect in Aspect.all key aspect {
      answer = card.answer(aspect)
      <div>
        <dt>{wording.aspect(aspect, dish)}</dt>
        <dd class={answer.name}>{wording.answer(answer)}</dd>
      </div>
    }
  </dl>
  if not card.comment.is_blank() { <p class="written">"“{card.comment}”"</p> }
}
