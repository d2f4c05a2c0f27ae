// The frame round every screen. Each screen draws it as its outermost element, so that the screen's
// keys still work after a click in the top bar.
import icons { Icon }
import widgets/tooltips { Tooltips }
import ./help { Help }
import ./picture/scenery { Paints }
import ./sounds { SoundSwitch }

// A link to the address that's showing doesn't start its screen over. So a screen that picks a
// cellar as it opens watches this, and picks again.
pub var fresh_picks = 0

pub view Shell(name: Str, children: view(), ...div) {
  var shows_help = false

  <div class="frame dark" ...>
    <title>"{name} · The Shrinking Ice Blocks"</title>
    <Paints/>
    <header>
      <a class="name" href="/" on.click={@fresh_picks += 1}>
        <img src="/icon.svg" alt=""/>"The Shrinking Ice Blocks"
      </a>
      <nav>
        <a href="/cellars"><Icon name={icons.layout_grid}/>"Cellars"</a>
        <a href="/daily" on.click={@fresh_picks += 1}><Icon name={icons.calendar}/>"Daily"</a>
        <a href="/random"><Icon name={icons.dices}/>"Random"</a>
        <a href="/workshop"><Icon name={icons.hammer}/>"Workshop"</a>
      </nav>
      <SoundSwitch/>
      <button
        class="ghost icon"
        aria-label="How to play"
        data-tip="How to play"
        on.click={@shows_help = true}
      >
        <Icon name={icons.circle_question_mark}/>
      </button>
    </header>
    children()
    if @shows_help { <Help on.close={@shows_help = false}/> }
    <Tooltips/>
  </div>
}

pub view Heading(above: Str, name: Str) {
  <hgroup><p>{above}</p><h1>{name}</h1></hgroup>
}

pub view Lost() {
  <Shell name="No such cellar">
    <main>
      <Heading above="Wrong door" name="There's no such cellar"/>
      <a class="button primary" href="/">"Back to work"</a>
    </main>
  </Shell>
}
