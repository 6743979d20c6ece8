// The controls that float over the bath.
import icons { Icon }
import ../bath/conditions { Tool }
import ../rules/design { Strength }
import ../rules/patch { Glue }
import ../state/controls
import ../state/session

pub view Toolbar() {
  <div class="toolbar">
    <div class="buttons" role="group" aria-label="Tools">
      <ToolButton tool={none} label="Move the view"><Icon name={icons.hand}/></ToolButton>
      <ToolButton tool={:spoon} label="Stir"><Icon name={icons.shell}/></ToolButton>
      <ToolButton tool={:flame} label="Melt a spot"><Icon name={icons.flame}/></ToolButton>
      <ToolButton tool={:ice} label="Chill a spot"><Icon name={icons.snowflake}/></ToolButton>
    </div>
    <Thermostat/>
    <div class="buttons">
      <button
        class="icon ghost"
        aria-label="Pause"
        data-tip="Pause"
        aria-pressed={controls.is_paused}
        on.click={controls.set_paused(not controls.is_paused)}
      >
        <Icon name={icons.pause}/>
      </button>
      <button
        class="icon ghost"
        aria-label="Fast forward"
        data-tip="Four times as fast"
        aria-pressed={controls.is_hurried}
        on.click={controls.set_hurried(not controls.is_hurried)}
      >
        <Icon name={icons.fast_forward}/>
      </button>
    </div>
  </div>
}

view ToolButton(tool: Tool?, label: Str, children: view()) {
  <button
    class="icon ghost"
    aria-label={label}
    data-tip={label}
    aria-pressed={controls.tool == tool}
    on.click={controls.take_up(tool)}
  >
    children()
  </button>
}

// A dot above the slider marks where each glue in the bath melts.
view Thermostat() {
  <div class="thermostat">
    <div class="scale">
      for strength in Strength.all {
        <span
          class="melts"
          style.left="{strength.melting_point}%"
          data-tip="Melts near {strength.melting_point} °C"
        >
          for glue in Glue.all {
            if session.design_in_bath.uses_glue(glue)
                and session.design_in_bath.strength(glue) == strength {
              <i class="glue-{glue.name}"></i>
            }
          }
        </span>
      }
      <input
        type="range"
        aria-label="Heat"
        min="0"
        max="100"
        value={controls.celsius}
        on.input={controls.set_celsius(value)}
      />
    </div>
    <span class="degrees">"{controls.celsius} °C"</span>
  </div>
}
