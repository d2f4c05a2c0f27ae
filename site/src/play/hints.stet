// Asks for hints, and keeps each one for as long as it applies.
import ../background
import ../rules/advice { Advice, advise }
import ../rules/grid { Direction }
import ../rules/puzzle { Puzzle }
import ../rules/solver { search_limit }

pub helper hints(puzzle: Puzzle, played: List<Direction>) {
  // The latest advice, with the moves that had been played when it was asked for.
  var answer: (List<Direction>, Advice)? = none

  pub live advice = if @answer is some((asked_at, given)) {
    carried_forward(given, asked_at, played)
  } else {
    none
  }

  pub live is_thinking = ask.running

  pub action ask() {
    restart if running

    (question, asked_at) = (copy puzzle, copy played)
    found = await background.run(() => advise(question, asked_at, search_limit(question.start)))
    @answer = (asked_at, found)
  }
}

// Directions shorten as they're followed. Any other advice is only about the position it was for.
fn carried_forward(advice: Advice, asked_at: List<Direction>, played: [Direction]) -> Advice? {
  if played == asked_at { return advice }
  :go(steps) = advice else return none
  if played.size < asked_at.size { return none }
  way = asked_at + steps
  if played.size >= way.size or not way.starts_with(played) { return none }
  :go(copy way[played.size..])
}
