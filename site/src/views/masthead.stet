// The page's title, and the commands that apply to the whole plan.
import icons { Icon }
import ../workspace
import ./files { FileButtons }

pub view Masthead() {
  <header class="masthead">
    <Icon name={icons.split}/>
    <hgroup>
      <h1>"Failover Shares"</h1>
      <p class="wide-only">
        "Share out the sale’s payments, then knock out each gateway to see if the rest can cope."
      </p>
    </hgroup>
    <nav aria-label="On this page">
      <a href="#compare">"Compare splits"</a>
      <a href="#incidents">"Incidents"</a>
      <a href="#forecast">"Forecast and gateways"</a>
    </nav>
    <div class="commands">
      <button
        class="ghost icon"
        aria-label="Undo"
        data-tip="Undo"
        disabled={not workspace.can_undo}
        on.click={workspace.step_back()}
      >
        <Icon name={icons.undo_2}/>
      </button>
      <button
        class="ghost icon"
        aria-label="Redo"
        data-tip="Redo"
        disabled={not workspace.can_redo}
        on.click={workspace.step_forward()}
      >
        <Icon name={icons.redo_2}/>
      </button>
      <FileButtons/>
    </div>
  </header>
}
