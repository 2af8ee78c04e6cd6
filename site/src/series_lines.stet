// The lines that lead from a batch to the later ones of its series.
import ../../src/series { BatchLink, NewerAdvice }
import ./wording

pub view MadeAgain(repeats: List<BatchLink>) {
  if repeats.is_empty() { return }

  <p class="made-again">
    if repeats.size == 1 { "Made again as batch " } else { "Made again as batches " }
    for i, repeat in repeats {
      {wording.separator(i, repeats.size)}
      <a href="/batches/{repeat.id}">"{repeat.number}"</a>
    }
  </p>
}

pub view NewerAdviceLink(advice: NewerAdvice) {
  <p class="alert newer-advice">
    <a href="/batches/{advice.batch_id}">{wording.newer_advice(advice.numbers)}</a>
  </p>
}
