// How much growth to allow for, and where.
import ../growth { read_percent }
import ../study

pub view GrowthChoice() {
  is_refused = read_percent(study.growth_entry) is none

  <div class="growth">
    <label for="growth-percent">"Growth"</label>
    <div class="input">
      <input
        id="growth-percent"
        inputmode="numeric"
        autocomplete="off"
        aria-invalid={is_refused}
        aria-describedby="growth-unit growth-problem"
        value={study.growth_entry}
        on.input={study.enter_growth(value)}
      />
      <span id="growth-unit">"%"</span>
    </div>
    <select
      aria-label="Growth in"
      value={study.expected_growth.office}
      on.change={study.grow_in(value)}
    >
      <option value="">"All offices"</option>
      for name in study.office_names { <option value={name}>{name}</option> }
    </select>
    <small id="growth-problem" class="danger" aria-live="polite">
      if is_refused {
        "Enter a whole percent from 0 to 100. Still using {study.expected_growth.percent}%."
      }
    </small>
  </div>
}
