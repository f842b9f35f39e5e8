// One split at a time, with its shares beside its drill.
import widgets/tabs
import ../format
import ../rules/methods { total }
import ../rules/traffic { max_surge, min_surge, surge_step }
import ../workspace
import ./drill_panel { DrillPanel }
import ./share_editor { ShareEditor }
import ./slider { Slider }

pub view Workbench() {
  live names = workspace.plan.split_names()

  <div class="bar">
    <tabs.Tabs
      id="splits"
      aria-label="Splits"
      items={@names}
      selected={Text(workspace.split.name)}
      on.select={workspace.show_split(value)}
    >
      view label(name) {
        <span class="tab-label">
          {name}
          if workspace.plan.splits.any(split => split.name == name and split.is_edited()) {
            <span class="unsaved" role="img" aria-label="has unsaved changes"></span>
          }
        </span>
      }
    </tabs.Tabs>
    <SurgeSlider/>
  </div>
  <tabs.Panel id="splits" class="bench">
    <ShareEditor/>
    <DrillPanel/>
  </tabs.Panel>
}

view SurgeSlider() {
  <div class="surge">
    <label for="surge">"Traffic"</label>
    <Slider
      class="slider"
      id="surge"
      min={min_surge}
      max={max_surge}
      step={surge_step}
      position={workspace.surge}
      on.move={workspace.set_surge(value)}
    />
    <output for="surge">
      <b>"{workspace.surge}% of forecast"</b>
      " · {format.count(total(workspace.outcome.offered))} a minute"
    </output>
  </div>
}
