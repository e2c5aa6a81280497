// Asks what picture she wants, and lists the layouts that give it.
import widgets/toasts
import ../rules/bench { Bench }
import ../rules/layouts { Answer }
import ../rules/units { cm }
import ../rules/wish { PictureHeight, WayUp, Wish }
import ../session
import ./entries { Entry }

const title = "Picture height"

var typed: Entry? = none
var was_comma_typed = false
var way_up = WayUp.either
var keeps_screen = false
var found: Answer? = none

pub view Finder() {
  live is_current = @found?.holds_for(session.bench) else false
  live current: Answer? = if @is_current { @found } else { none }
  live has_screen = session.bench.screen() is not none

  <section id="finder" class="panel" tabindex="-1">
    <h2>"The picture that you want"</h2>
    <form novalidate on.submit={ask()}>
      <label>
        {title}
        <span class="input">
          <input
            type="number"
            step="0.1"
            aria-label={title}
            value={edit @typed}
            on.beforeinput={if event.text.has(',') { @was_comma_typed = true }}
            on.input={@found = none}
          />
          <span>"cm"</span>
        </span>
      </label>
      <label>
        "Way up"
        <select aria-label="Way up" value={edit @way_up} on.change={@found = none}>
          for choice in WayUp.all { <option value={choice.name}>{choice.label}</option> }
        </select>
      </label>
      <label class="keep">
        <input
          type="checkbox"
          role="switch"
          disabled={not @has_screen}
          checked={edit @keeps_screen}
          on.change={@found = none}
        />
        "Keep the screen where it is"
      </label>
      <button>"Find layouts"</button>
    </form>
    <p role="status">
      if @current is none {
        <span class="note">
          if @keeps_screen and @has_screen {
            "Find where one or two of your lenses should stand."
          } else {
            "Find where one or two of your lenses, and the screen, should stand."
          }
        </span>
      } else if @current?.regret() is some(regret) {
        {regret}
      } else {
        <span class="note">"The best is first. Press a layout to set it up."</span>
      }
    </p>
    if @current is some(answer) and not answer.offers.is_empty() { <Offers answer={answer}/> }
  </section>
}

view Offers(answer: Answer) {
  <ol>
    for i, offer in answer.offers key i {
      <li>
        <button aria-pressed={stands_as(offer.bench)} on.click={set_up(i)}>{offer.entry}</button>
      </li>
    }
  </ol>
}

fn stands_as(other: Bench) -> Bool { other.in_order() == session.bench.in_order() }

fn ask() {
  @found = none
  height = typed_height()
  @was_comma_typed = false
  if height is some(accepted) {
    wanted = Wish { height: accepted, way_up: @way_up, keeps_screen: @keeps_screen }
    @found = layouts.find(wanted, session.bench)
  } else {
    // A refused height isn't left in the field, where a second press would take 3,5 for 35.
    @typed = none
  }
}

// If this is none, she has been told why.
fn typed_height() -> PictureHeight? {
  number = if @typed is some(entry) { try entry.accept(title, @was_comma_typed) } else { 0 }
  height = PictureHeight.of(number)
  if height is none {
    toasts.show("{title} has to be from 0.1 to {cm(wish.tallest_picture)}.", kind: :warning)
  }

  height
}

fn set_up(index: Int) {
  if @found?.set_up(index, session.bench) is some(arranged) { session.commit(arranged) }
}
