// Buttons that move what's selected to a place where it's in focus.
import ../rules/dials { Dial }
import ../rules/focusing { Goal }
import ../rules/units { cm }
import ../session

pub view FocusAdvice() {
  advice = session.advice else return

  <div id="advice" class="row">
    <span class="note">{lead_in(advice.goal, not advice.spots.is_empty())}</span>
    for spot in advice.spots {
      <button
        class="small"
        aria-label="Move to {cm(spot)}"
        aria-pressed={advice.dial.reading(session.bench) == spot}
        on.click={move_to(advice.dial, spot)}
      >
        {cm(spot)}
      </button>
    }
  </div>
}

table lead_in(goal: Goal, has_spots: Bool) -> Str {
  :catch_an_image    | true  => "Catches an image at"
  :catch_an_image    | false => "There's no image to catch at a free place on the rail."
  :focus_on_screen   | true  => "Best focus on the screen from"
  :focus_on_screen   | false => "Moving this alone won't focus the screen."
  :sharp_enough      | _     => "Sharp enough from"
  :focus_at_infinity | true  => "Best focus at infinity from"
  :focus_at_infinity | false => "Moving this alone won't send the image to infinity."
}

fn move_to(dial: Dial, spot: Int) { session.commit(dial.eased_to(spot, true, session.bench)) }
