// The title, a suggestion of what to try, and the buttons that act on the whole bench.
import icons { Icon }
import widgets/menus
import ../commands
import ../rules/demos { Demo }
import ../rules/earlier
import ../session
import ../sharing

pub view Masthead() {
  <header>
    <h1>"Thin Lens Bench"</h1>
    <p id="hint" class="note screen-only">
      if session.demo is some(demo) {
        <strong>"{demo.title}. "</strong>
        {demos.hint(demo)}
      } else {
        "Drag the object, a lens, a focal point or a rim, and watch the images follow."
      }
    </p>
    <div class="row screen-only">
      <menus.Menu class="primary">
        view label() { "Demonstrations" <Icon name={icons.chevron_down}/> }
        for demo in Demo.all {
          <menus.MenuItem on.click={session.open(demo.bench(), demo)}>{demo.title}</menus.MenuItem>
        }
      </menus.Menu>
      <EarlierBenches/>
      <Tool label="Undo" disabled={not session.can_undo} on.click={session.step_back()}>
        <Icon name={icons.undo_2}/>
      </Tool>
      <Tool label="Redo" disabled={not session.can_redo} on.click={session.step_forward()}>
        <Icon name={icons.redo_2}/>
      </Tool>
      <Tool label="Copy a link to this bench" on.click={sharing.copy_link()}>
        <Icon name={icons.link}/>
      </Tool>
      <Tool label="Print the setup" on.click={Window.print()}><Icon name={icons.printer}/></Tool>
      <Tool label="Help" on.click={commands.show_help()}>
        <Icon name={icons.circle_question_mark}/>
      </Tool>
    </div>
  </header>
}

view EarlierBenches() {
  if session.earlier_benches.is_empty() { return }

  <menus.Menu class="icon ghost" aria-label="Earlier benches" data-tip="Earlier benches">
    view label() { <Icon name={icons.history}/> }
    for i, bench in session.earlier_benches key i {
      <menus.MenuItem on.click={session.open(bench, none)}>
        <span class="entry">{earlier.title(bench)}</span>
      </menus.MenuItem>
    }
  </menus.Menu>
}

view Tool(label: Str, children: view(), ...button) {
  <button class="icon ghost" aria-label={label} data-tip={label} ...>children()</button>
}
