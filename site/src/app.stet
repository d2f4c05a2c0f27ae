// The page's front door. Each other screen gives its own address.
import site
import worker
import ./background { BrowserThreads, Threads }
import ./directory
import ./generated
import ./numbered { Numbered }
import ./progress
import ./shared
import ./shell { Lost }
import ./workshop/trial
import ./workshop/workshop

// The generator is about four times as fast in Wasm.
const config = site.Config { wasm: ["site/src/rules/generator"] }

with Threads = BrowserThreads {}

// Only these two have to deal with a missing worker, so no other code can take that for an answer.
claim never uses worker.Workers except [background.run, generated.dig]

fn next_cellar() -> Int { progress.first_unsolved() else 1 }

view Page() at "/" {
  // This is a var so that the cellar stays on the screen once it's solved.
  var number = next_cellar()

  task pick_again {
    restart on shell.fresh_picks

    @number = next_cellar()
  }

  <Numbered key={@number} number={@number}/>
}

view NotFound() at else { <Lost/> }
