// The screen that lists the numbered cellars.
import ./picture/thumbnail { Thumbnail }
import ./progress
import ./rules/campaign { Chapter, Level, levels }
import ./rules/plan { Plan }
import ./rules/scores { max_stars, stars_for }
import ./shell { Heading, Shell }
import ./stars { Stars }

fn stars_earned(level: Level) -> Int {
  moves = progress.best(level.name) else return 0
  stars_for(moves, level.puzzle().par())
}

view Directory() at "/cellars" {
  live solved = levels.count(level => stars_earned(level) > 0)
  live stars = levels.sum(level => stars_earned(level))

  <Shell name="The cellars">
    <main>
      <Heading
        above="{@solved} of {levels.size} delivered · {@stars} of {levels.size * max_stars} stars"
        name="The cellars"
      />
      for chapter in Chapter.all {
        <h2>{chapter.title}</h2>
        <div class="doors">
          for index, level in levels key index {
            if level.chapter == chapter { <Door number={index + 1} level={level}/> }
          }
        </div>
      }
    </main>
  </Shell>
}

view Door(number: Int, level: Level) {
  <a class="door" class.next={progress.first_unsolved() == number} href="/cellars/{number}">
    <Thumbnail plan={Plan.of(level.puzzle().start)}/>
    <strong>"{number}. {level.name}"</strong>
    <Stars earned={stars_earned(level)}/>
  </a>
}
