// What can be done with a split as a whole.
import ../workspace

pub view SaveBar() {
  name = workspace.split.name

  <div class="save-bar" tabindex="-1">
    if workspace.hides_draft {
      <p class="footnote">"This is the split as it was saved."</p>
      <button on.click={workspace.show_split(name)}>"Back to my changes"</button>
    } else {
      // Save is never disabled, since a share that's being typed only counts once its field is
      // left.
      <button
        class.primary={workspace.shows_draft}
        on.click={workspace.change(it => it.save_draft(workspace.split_at))}
      >
        "Save"
      </button>
      <button
        class="ghost"
        disabled={not workspace.shows_draft}
        on.click={workspace.change(it => it.discard_draft(workspace.split_at))}
      >
        "Discard"
      </button>
    }
  </div>
}
