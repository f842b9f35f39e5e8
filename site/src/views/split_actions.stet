// What can be done with a split as a whole.
import icons { Icon }
import unicode
import widgets/dialog
import widgets/menus
import ../rules/names { max_split_name, name_problem }
import ../rules/plan { max_splits }
import ../workspace
import ./deleting { delete }

live split_names = workspace.plan.split_names()

pub view SaveBar() {
  // This is a name, so that the dialog closes if another tab deletes that split.
  var copying: Text? = none
  name = workspace.split.name
  is_full = @split_names.size == max_splits

  <div class="save-bar" tabindex="-1">
    if workspace.hides_draft {
      <p class="footnote">"This is the split as it was saved."</p>
      <button on.click={workspace.show_split(name)}>"Back to my changes"</button>
    } else {
      // Save is never disabled, since a typed share only counts once its field is left.
      <button class.primary={workspace.shows_draft} on.click={save()}>"Save"</button>
      <button disabled={is_full} on.click={@copying = name}>"Save as new…"</button>
      <button class="ghost" disabled={not workspace.shows_draft} on.click={discard()}>
        "Discard"
      </button>
      if is_full {
        <p class="footnote">"A plan holds {max_splits} splits. Delete one to add another."</p>
      }
    }
  </div>
  if @copying == name and not is_full {
    <NameDialog
      title="Save as a new split"
      accept="Save split"
      initial=""
      taken={@split_names}
      on.name={save_as(value)}
      on.close={@copying = none}
    />
  }
}

pub view SplitMenu() {
  // This is a name, so that the dialog closes if another tab deletes that split.
  var renaming: Text? = none
  name = workspace.split.name

  <menus.Menu class="ghost icon small" aria-label="More for this split">
    view label() { <Icon name={icons.ellipsis}/> }
    <menus.MenuItem on.click={@renaming = name}>"Rename…"</menus.MenuItem>
    <menus.MenuItem
      disabled={@split_names.size == 1}
      on.click={await delete(:split(workspace.split_at))}
    >
      "Delete"
    </menus.MenuItem>
  </menus.Menu>
  if @renaming == name {
    <NameDialog
      title="Rename “{name}”"
      accept="Rename"
      initial={name}
      taken={@split_names.filter(other => other != name)}
      on.name={rename(value)}
      on.close={@renaming = none}
    />
  }
}

view NameDialog(title: Str, accept: Str, initial: Str, taken: [Text], on.name: Text, on.close) {
  var typed: Text = initial
  var problem: Text? = none

  fn submit() {
    @problem = name_problem(@typed, taken, max_split_name)
    if @problem is not none { return }
    on.name(unicode.trim(@typed))
    on.close()
  }

  <dialog.Dialog aria-label={title} on.close={on.close()}>
    <form on.submit={submit()}>
      <h2>{title}</h2>
      <label>"Name" <input autofocus maxlength={max_split_name} value={edit @typed}/></label>
      if @problem is some(problem) { <p class="danger" role="alert">{problem}</p> }
      <footer>
        <button type="button" on.click={on.close()}>"Cancel"</button>
        <button class="primary">{accept}</button>
      </footer>
    </form>
  </dialog.Dialog>
}

fn save() { workspace.change(it => it.save_draft(workspace.split_at)) }

fn discard() { workspace.change(it => it.discard_draft(workspace.split_at)) }

fn save_as(name: Str) {
  if workspace.change(it => it.save_draft_as(workspace.split_at, name)) {
    workspace.show_split(name)
  }
}

fn rename(name: Str) {
  if workspace.change(it => it.rename_split(workspace.split_at, name)) {
    workspace.show_split(name)
  }
}
