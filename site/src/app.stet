// The page's addresses.
import ./play/play { Play }
import ./rules/campaign { levels }
import ./shell { Heading, Shell }

view Page() at "/" { <Numbered number={1}/> }

view CellarScreen(number: Int) at "/cellars/{number}" { <Numbered number={number}/> }

view Numbered(number: Int) {
  if 1 <= number <= levels.size {
    level = levels[number - 1]
    <Play
      puzzle={level.puzzle() else panic("a cellar's solution doesn't solve it")}
      place="Cellar {number} of {levels.size} · {level.chapter.title}"
      name={level.name}
      tip={level.tip}
    />
  } else {
    <Lost/>
  }
}

view NotFound() at else { <Lost/> }

view Lost() {
  <Shell name="No such cellar">
    <main>
      <Heading above="Wrong door" name="There's no such cellar"/>
      <a class="button primary" href="/">"Back to work"</a>
    </main>
  </Shell>
}
