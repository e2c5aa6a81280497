// Asks what picture she wants, and lists the layouts that give it.
import widgets/toasts
import ../rules/bench { Bench }
import ../rules/layouts { Answer }
import ../rules/refusals { Field }
import ../rules/typing { Entry }
import ../rules/wish { PictureHeight, WayUp, Wish }
import ../session
import ./entries { NumberField }

const height_field = Field {
  title: "Picture height",
  unit: :centimeters,
  low: 1,
  high: wish.tallest_picture,
}

var typed = ""
var way_up = WayUp.either
var keeps_screen = false
var found: Answer? = none

pub view Finder() {
  live is_current = @found?.holds_for(session.bench) else false
  live current: Answer? = if @is_current { @found } else { none }
  live has_screen = session.bench.screen() is not none

  <section id="finder" class="panel" tabindex="-1">
    <h2>"The picture that you want"</h2>
    <form novalidate on.submit={ask()}>
      <label>
        {height_field.title}
        <NumberField
          title={height_field.title}
          unit={height_field.unit}
          value={edit @typed}
          on.input={@found = none}
          on.step={step_to(value)}
        />
      </label>
      <label>
        "Way up"
        <select aria-label="Way up" value={edit @way_up} on.change={@found = none}>
          for choice in WayUp.all { <option value={choice.name}>{choice.label}</option> }
        </select>
      </label>
      <label class="keep">
        <input
          type="checkbox"
          role="switch"
          disabled={not @has_screen}
          checked={edit @keeps_screen}
          on.change={@found = none}
        />
        "Keep the screen where it is"
      </label>
      <button>"Find layouts"</button>
    </form>
    <p role="status">
      if @current is none {
        <span class="note">
          if @keeps_screen and @has_screen {
            "Find where one or two of your lenses should stand."
          } else {
            "Find where one or two of your lenses, and the screen, should stand."
          }
        </span>
      } else if @current?.regret() is some(regret) {
        {regret}
      } else {
        <span class="note">"The best is first. Press a layout to set it up."</span>
      }
    </p>
    if @current is some(answer) and not answer.offers.is_empty() { <Offers answer={answer}/> }
  </section>
}

view Offers(answer: Answer) {
  <ol>
    for i, offer in answer.offers key i {
      <li>
        <button aria-pressed={stands_as(offer.bench)} on.click={set_up(i)}>{offer.entry}</button>
      </li>
    }
  </ol>
}

fn stands_as(other: Bench) -> Bool { other.in_order() == session.bench.in_order() }

fn ask() {
  @found = none
  entry = typing.read(@typed, height_field.unit)
  if entry is :tenths(number) and PictureHeight.of(number) is some(height) {
    wanted = Wish { height, way_up: @way_up, keeps_screen: @keeps_screen }
    @found = layouts.find(wanted, session.bench)
  } else {
    refuse(entry)
  }
}

fn step_to(entry: Entry) {
  @found = none
  if entry is :tenths(number) { @typed = typing.write(number) } else { refuse(entry) }
}

fn refuse(entry: Entry) {
  toasts.show(height_field.explain_entry(entry), kind: :warning)
  @typed = ""
}

fn set_up(index: Int) {
  if @found?.set_up(index, session.bench) is some(arranged) { session.commit(arranged) }
}
