// The answer: how many lines to rent, and the figures that it rests on.
import icons { Icon }
import page
import widgets/toasts
import ../advice { allowance, coverage, headline, letter, reason, scope }
import ../brush
import ../erlang { Target }
import ../plan { Plan, Sizing }
import ../study
import ../words { clock_within_date, erlangs, exact_clock, on_date, percent }
import ./busy_hour { BusyHourText }
import ./growth_choice { GrowthChoice }

const targets: List<Target> = [10, 50, 100, 200, 500, 1000]

live subject = "{study.customer} · {scope(study.plan)}"
live cautions = study.cautions.map(caution => caution.text)

pub view Verdict() {
  var held_height: F64? = none

  // Cautions come and go during a drag, and the chart below mustn't move under the pointer.
  task hold_height {
    restart on brush.is_dragging

    @held_height = if brush.is_dragging { page.rect(".verdict")?.height } else { none }
  }

  <section
    class="panel verdict"
    class.held={@held_height is not none}
    style.--held-height="{@held_height else 0.0}px"
    aria-label="Recommendation"
    tabindex="-1"
  >
    <div class="scope">
      <span>{@subject}</span>
      if study.is_narrowed {
        <button class="link" on.click={study.clear_selection()}>"Show all"</button>
      }
    </div>
    <header>
      <hgroup>
        <h2 aria-live="polite">{headline(study.plan)}</h2>
        <div class="allowance" aria-live="polite">{allowance(study.plan) else ""}</div>
        <p>{reason(study.plan)}</p>
      </hgroup>
      <ul class="cautions" aria-label="Cautions" aria-live="polite">
        for caution in @cautions { <li>{caution}</li> }
      </ul>
      <div class="settings">
        <TargetChoice/>
        <GrowthChoice/>
      </div>
    </header>
    <div class="evidence">
      <LineBars plan={study.plan}/>
      <Figures pool={study.plan.pool}/>
    </div>
    if coverage(study.plan) is some(dates) { <div class="coverage muted">{dates}</div> }
  </section>
}

view TargetChoice() {
  <div class="target">
    <span id="target-label">"Chance of a busy signal, at most"</span>
    <div class="segmented" role="group" aria-labelledby="target-label">
      for target in targets {
        <button aria-pressed={target == study.target} on.click={study.aim_for(target)}>
          {percent(target)}
        </button>
      }
    </div>
  </div>
}

// Draws a mark for each line. Both rows have as many marks, since the saved lines are outlined.
view LineBars(plan: Plan) {
  <div class="line-bars" class.crowded={plan.separate_lines() > 130}>
    <span>"Separate offices"</span>
    <b>{plan.separate_lines().with_noun("line")}</b>
    <div class="marks">
      for office in plan.offices {
        for _ in 0..office.sizing.lines { <i class="office-{study.color_of(office.name)}"></i> }
      }
    </div>
    <span>"One shared pool"</span>
    <b>"{plan.pool.lines.with_noun("line")}, {plan.saved_lines()} saved"</b>
    <div class="marks">
      for _ in 0..plan.pool.lines { <i class="shared"></i> }
      for _ in 0..plan.saved_lines() { <i class="saved"></i> }
    </div>
  </div>
}

view Figures(pool: Sizing) {
  has_calls = pool.peak.calls > 0

  <dl class="figures">
    <div>
      <dt>"Busiest hour"</dt>
      <dd>
        if has_calls { <BusyHourText start={pool.busy.start}/> } else { "None" }
      </dd>
      <dd>"{erlangs(pool.busy.load)} erlangs"</dd>
    </div>
    <div>
      <dt>"Peak"</dt>
      <dd>{pool.peak.calls.with_noun("call")}</dd>
      <dd>
        if has_calls { <PeakTime second={pool.peak.at}/> }
      </dd>
    </div>
  </dl>
}

view PeakTime(second: Int) {
  if study.first_date is some(first_date) {
    "at {clock_within_date(second)} "
    <span class="peak-date">{on_date(first_date, second)}</span>
  } else {
    "at {exact_clock(second)}"
  }
}

pub view CopyButton() {
  <button class="primary" on.click={copy_advice()}>
    <Icon name={icons.clipboard_copy}/>"Copy advice"
  </button>
}

action copy_advice() {
  skip if running

  if await Clipboard.write(letter(@subject, study.plan, @cautions)) {
    toasts.show("Copied, ready to paste into a message.", kind: :success)
  } else {
    toasts.show("This browser wouldn't copy it.", kind: :error)
  }
}
