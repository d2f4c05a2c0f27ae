// The screen for one of the numbered cellars.
import ./play/play { Play }
import ./rules/campaign { levels }
import ./shell { Lost }

view NumberedScreen(number: Int) at "/cellars/{number}" {
  if 1 <= number <= levels.size { <Numbered number={number}/> } else { <Lost/> }
}

pub view Numbered(number: Int) {
  live level = levels[number - 1]

  <Play
    puzzle={@level.puzzle()}
    place="Cellar {number} of {levels.size} · {@level.chapter.title}"
    name={@level.name}
    tip={@level.tip}
    saved_as={@level.name}
  >
    if number < levels.size {
      <a class="button primary" href="/cellars/{number + 1}" autofocus>"Next cellar"</a>
    } else {
      <a class="button primary" href="/cellars" autofocus>"See your stars"</a>
    }
  </Play>
}
