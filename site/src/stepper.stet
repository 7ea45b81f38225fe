import icons { Icon }

// Moves through the numbers from 1 to `last`. `step` names one of them, as in "cut on the left".
pub view Stepper(edit number: Int, last: Int, label: Str, step: Str, children: view()) {
  <div class="stepper">
    <input type="range" aria-label={label} min="1" max={last} value={edit @number}/>
    <button
      class="icon"
      aria-label="Previous {step}"
      disabled={@number == 1}
      on.click={@number -= 1}
    >
      <Icon name={icons.chevron_left}/>
    </button>
    <button aria-label="Next {step}" disabled={@number == last} on.click={@number += 1}>
      children()
    </button>
  </div>
}
