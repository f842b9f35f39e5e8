import icons { Icon }
import widgets/tooltips
import ./views/compare_table { CompareTable }
import ./views/workbench { Workbench }

view Page() {
  <div class="app">
    <header class="masthead">
      <Icon name={icons.split}/>
      <hgroup>
        <h1>"Failover Shares"</h1>
        <p>
          "Share out the sale’s payments, then knock out each gateway to see if the rest can cope."
        </p>
      </hgroup>
    </header>
    <main>
      <Workbench/>
      <CompareTable/>
    </main>
    <tooltips.Tooltips/>
  </div>
}
