// The switch that lists the most urgent line first.
import ../drilling
import ../sorting

pub view OrderSwitch() {
  <div class="order-switch">
    <label>
      <input
        type="checkbox"
        role="switch"
        aria-describedby="order-note"
        checked={sorting.is_on}
        on.change={sorting.set_is_on(checked)}
      />
      "Most urgent first"
    </label>
    <span id="order-note">
      if sorting.is_on and drilling.is_covered { "once you've called" }
    </span>
  </div>
}
