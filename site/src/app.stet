// The page's front door. Each other screen gives its own address.
import site
import worker
import ./background { BrowserThreads, Threads }
import ./directory
import ./generated
import ./numbered { Numbered }
import ./progress
import ./shared
import ./shell { Lost }
import ./workshop/workshop

// The generator is about four times as fast in Wasm.
const config = site.Config { wasm: ["site/src/rules/generator"] }

with Threads = BrowserThreads {}

// Only these two have to deal with a missing worker, so no other code can take that for an answer.
claim never uses worker.Workers except [background.run, generated.dig]

view Page() at "/" {
  // This is a var so that the cellar stays on the screen once it's solved.
  var number = progress.first_unsolved() else 1

  <Numbered number={@number}/>
}

view NotFound() at else { <Lost/> }
