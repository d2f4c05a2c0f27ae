// Has the foreman look at the plan after each change, and offers its link once he or its
// maker has solved it.
import browser
import ../background
import ../rules/drafts { Draft }
import ../rules/own_solution { offer, shortened, trial_start }
import ../rules/report { Report, inspect }
import ../shared { link_to }

// The inspection waits this long, in case the next change is on its way.
const pause = 250ms

fn describe(report: Report, has_link: Bool) -> Text {
  match report {
    :no_porter => "Put the porter somewhere."
    :no_bay => "Mark at least one bay."
    :too_little_ice => "Each bay needs a block of its own, at least one size larger."
    :impossible => "The foreman has tried everything, and it can't be done."
    :too_open if has_link => "There's too much here for the foreman to try."
    :too_open => "There's too much here for the foreman to try. Try it yourself, or use less ice or more walls."
    :sound(proposal) =>
      "The foreman solved it in {proposal.solution.size.with_noun("move", "moves")}."
  }
}

// This is empty if the draft has no solution of its maker's.
pub fn standing(draft: Draft) -> Text {
  if draft.solution.is_empty() { return "" }
  moves =
    shortened(draft.moves(), draft.drawing.parsed()) else return "Your solution no longer works."
  "Your solution takes {moves.size.with_noun("move", "moves")}."
}

pub view Inspection(draft: Draft, on.try) {
  live plan = draft.drawing.parsed()
  var report: Report? = none
  live offered = if @report is some(report) { offer(report, draft.moves(), @plan) } else { none }
  live link = @offered.map(proposal => link_to(proposal, name: draft.name))
  var copy_label = ""

  task look_over {
    restart on @plan

    @report = none
    await sleep(pause)
    current = copy @plan
    @report = await background.run(() => inspect(current))
  }

  task forget_copy {
    restart on @link

    @copy_label = "Copy link"
  }

  action copy_link(link: Href) {
    skip if running

    is_copied = await Clipboard.write("{window.location.origin}{link}")
    @copy_label = if is_copied { "Copied" } else { "Couldn't copy" }
  }

  <div class="inspection">
    <div class="message">
      <div>
        <p id="report" role="status">
          if @report is some(report) {
            {describe(report, @offered is not none)}
          } else {
            "The foreman is trying it…"
          }
        </p>
        if not draft.solution.is_empty() {
          <p id="own-solution" role="status">{standing(draft)}</p>
        }
      </div>
      if @link is some(link) {
        <div class="row">
          <a class="button primary" href={link}>"Play it"</a>
          <button on.click={copy_link(link)}>{@copy_label}</button>
        </div>
      }
    </div>
    if trial_start(@plan) is not none { <button class="try" on.click={on.try()}>"Try it"</button> }
  </div>
}
