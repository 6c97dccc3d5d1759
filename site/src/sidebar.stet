// The panel beside the map.
import icons { Icon }
import ./keeper
import ./plan { Preset }
import ./planner
import ./results { Results }
import ./track { Course }
import ./wave_editor { WaveEditor }

pub view Sidebar() {
  <aside>
    <hgroup>
      <h1>"Waves at the Start Line"</h1>
      <p>"Two races, 60,000 runners and one Sunday morning. How little time can they lose?"</p>
    </hgroup>
    <PlanPicker/>
    if keeper.was_refused {
      <p class="alert warning" role="alert">"Your plan couldn't be saved in this browser."</p>
    } else if keeper.is_unreadable {
      <p class="alert warning" role="alert">"Your saved plan couldn't be read."</p>
    }
    <Results/>
    <WaveEditor/>
    <Legend/>
  </aside>
}

view PlanPicker() {
  live matching = Preset.all.first_where(preset => preset.plan() == planner.settled)

  <div class="picker">
    <select
      aria-label="Plan"
      value={@matching?.name else ""}
      on.change={
        if Preset.from_name(value) is some(preset) {
          planner.commit((edit it) => it = preset.plan())
        }
      }
    >
      if @matching is none { <option value="">"Your own plan"</option> }
      for preset in Preset.all { <option value={preset.name}>{preset.title}</option> }
    </select>
    <button
      class="icon"
      aria-label="Undo"
      data-tip="Undo"
      data-tip-keys="Ctrl+Z"
      disabled={not planner.can_undo}
      on.click={planner.go_back()}
    >
      <Icon name={icons.undo_2}/>
    </button>
    <button
      class="icon"
      aria-label="Redo"
      data-tip="Redo"
      data-tip-keys="Ctrl+Shift+Z"
      disabled={not planner.can_redo}
      on.click={planner.go_forward()}
    >
      <Icon name={icons.redo_2}/>
    </button>
  </div>
}

view Legend() {
  <div class="legend">
    for course in Course.all {
      <div class="paces {course.name}"><span>"Fast"</span>{course.title}<span>"Slow"</span></div>
    }
    <p>
      "Runners flash " <b>"white"</b> " when the street ahead is full, and leave a "
      <b class="lost">"purple"</b> " stain. Courses are drawn about four times their true width."
    </p>
  </div>
}
