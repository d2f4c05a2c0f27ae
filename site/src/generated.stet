// The screens for cellars that are made on the spot.
import locale
import router
import time
import ./background
import ./play/play { Play }
import ./rules/generator { generate }
import ./rules/puzzle { Puzzle }
import ./shell { Heading, Lost, Shell }

pub type Digging = under_way | no_worker | finished(Puzzle?)

// Only a worker runs the generator, since otherwise every screen would have to wait for its Wasm.
pub fn dig(seed: Int) -> Digging {
  found = await background.try_run(() => generate(seed)) else return :no_worker
  :finished(found?.issued())
}

fn today() -> time.Date {
  locale.local_date(Clock.now()) else panic("the clock is off the calendar")
}

view Daily() at "/daily" {
  // This is a var so that midnight doesn't change a cellar that's being played.
  var day = today()

  task pick_again {
    restart on shell.fresh_picks

    @day = today()
  }

  <Generated
    key="{@day}"
    seed={@day.year * 10_000 + @day.month * 100 + @day.day}
    place="The daily cellar"
    name={locale.date(@day)}
    saved_as="{@day}"
  />
}

view PickRandom() at "/random" {
  task pick { router.replace("/random/{Random.below(1_000_000)}") }

  <Waiting/>
}

view RandomCellar(seed: Int) at "/random/{seed}" {
  <Generated seed={seed} place="A random cellar" name="Order no. {seed}" saved_as="random {seed}"/>
}

view Generated(seed: Int, place: Str, name: Str, saved_as: Str) {
  var digging = Digging.under_way

  task start_digging {
    run while @digging is :under_way

    @digging = await dig(seed)
  }

  match @digging {
    :under_way => <Waiting/>
    :no_worker => <Unreachable on.retry={@digging = :under_way}/>
    :finished(none) => <Lost/>
    :finished(some(puzzle)) => {
      <Play
        puzzle={puzzle}
        place={place}
        name={name}
        tip="There's more ice here than was ordered. Spend it well."
        saved_as={saved_as}
      >
        <a class="button primary" href="/random" autofocus>"Dig another"</a>
      </Play>
    }
  }
}

view Waiting() {
  <Shell name="Digging">
    <main>
      <Heading above="One moment" name="Digging a cellar…"/>
      <p class="row" role="status">
        <span class="spinner"></span>"The foreman solves each one before you get the key."
      </p>
    </main>
  </Shell>
}

view Unreachable(on.retry) {
  <Shell name="Not loaded">
    <main>
      <Heading above="Not loaded" name="The foreman can't be reached"/>
      <p>"The part of the game that digs cellars didn't arrive. Check your connection."</p>
      <button class="primary" autofocus on.click={on.retry()}>"Try again"</button>
    </main>
  </Shell>
}
