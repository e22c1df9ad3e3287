// Tries other numbers of lines: what Erlang B expects of each, and what the real calls would do.
import ../busy_hour { hour_around }
import ../chosen_time { ChosenTime }
import ../erlang { busy_chance, busy_chances }
import ../plan { Sizing }
import ../replay
import ../rush { judge }
import ../skyline { percent_of }
import ../study
import ../words { percent, period, share }
import ./switchboard { Switchboard }

// How many lines above and below the recommendation can be tried, besides those in a caution.
const reach = 7

table CloseUp | label: Str {
  busiest     | "Busiest hour"
  peak        | "Around the peak"
}

pub view Trial(pool: Sizing) {
  var close_up = CloseUp.busiest

  <section class="panel trial" aria-labelledby="trial-title">
    <header>
      <hgroup>
        <h2 id="trial-title">"Try more or fewer lines"</h2>
        <p>
          "Erlang B's chance of a busy signal on each number of lines. Pick one to replay the calls on it."
        </p>
      </hgroup>
      <ul class="legend">
        <li class="keyed misses">"Misses {percent(study.target)}"</li>
        <li class="keyed meets">"Meets it"</li>
      </ul>
    </header>
    // The key starts the trial over whenever the recommendation changes.
    <Experiment key={pool.lines} pool={pool} close_up={edit @close_up}/>
  </section>
}

view Experiment(pool: Sizing, edit close_up: CloseUp) {
  var wanted = pool.lines

  // A number that only a caution offered goes when the caution does.
  live offered = offers(pool, study.cautions.filter_map(caution => caution.lines))
  live lines = if @offered.any(offer => offer.lines == @wanted) { @wanted } else { pool.lines }
  live outcomes = replay.replay(study.traffic.pool.calls, @lines)

  <Chances offered={@offered} tried={@lines} on.pick={@wanted = value}/>
  <div class="caption">
    <Outcomes lines={@lines}/>
    <div class="segmented" role="group" aria-label="Hour to show">
      for choice in CloseUp.all {
        <button aria-pressed={choice == @close_up} on.click={@close_up = choice}>
          {choice.label}
        </button>
      }
    </div>
  </div>
  <Switchboard outcomes={@outcomes} lines={@lines} start={start_of(@close_up, pool, study.chosen)}/>
}

fn start_of(close_up: CloseUp, pool: Sizing, chosen: ChosenTime) -> Int {
  match close_up {
    :busiest => pool.busy.start
    :peak => hour_around(pool.peak.at, chosen)
  }
}

data Offer { lines: Int, chance: Int, is_apart: Bool = false }

// A caution never names fewer lines than are recommended.
fn offers(pool: Sizing, named: [Int]) -> List<Offer> {
  fewest = max(1, pool.lines - reach)
  chances = busy_chances(pool.busy.load, fewest, fewest + 2 * reach)
  var found =
    List.filled_by(chances.size, extra => Offer { lines: fewest + extra, chance: chances[extra] })
  for lines in named.sorted() {
    most = found[found.size - 1].lines
    if lines <= most { continue }
    found.push(Offer {
      lines,
      chance: busy_chance(pool.busy.load, lines),
      is_apart: lines > most + 1,
    })
  }

  found
}

view Chances(offered: List<Offer>, tried: Int, on.pick: Int) {
  <div
    class="chances"
    class.four-digits={offered.any(offer => offer.lines >= 1000)}
    role="group"
    aria-label="Lines to try"
  >
    for place, offer in offered key place {
      (lines, chance) = (offer.lines, offer.chance)
      <button
        class="plain"
        class.meets={chance <= study.target}
        class.misses={chance > study.target}
        class.apart={offer.is_apart}
        aria-label="Try {lines.with_noun("line")}"
        aria-description={percent(chance)}
        aria-pressed={lines == tried}
        on.click={on.pick(lines)}
      >
        <small class="wide-only">{percent(chance)}</small>
        <span class="column" style.height="{percent_of(chance, offered[0].chance) * 0.55}%"></span>
        <b>{lines}</b>
      </button>
    }
  </div>
}

view Outcomes(lines: Int) {
  hours = period(study.chosen.hours.start(), study.chosen.hours.end())
  is_dated = study.first_date is not none
  chosen_time = if is_dated { "{hours} on a chosen day" } else { hours }
  judgment = judge(study.demand, study.plan, lines)
  (in_all, when_busiest) = (judgment.in_all, judgment.when_busiest)

  <div>
    if in_all.lost.made == 0 {
      <p>"No call began in {chosen_time}."</p>
    } else {
      <p>
        "On {lines.with_noun("line")}, "
        <b>{share(in_all.lost)}</b>
        " that began in {chosen_time} would have heard a busy signal."
      </p>
      <small class="muted">
        if when_busiest.lost.made == 0 {
          "No call began in the busiest hour."
        } else {
          "In the busiest hour alone, it's {share(when_busiest.lost)}."
        }
      </small>
    }
    if study.expected_growth.percent > 0 {
      <small class="muted">"The replay uses the recorded calls, and leaves growth out."</small>
    }
    // The warning speaks of the two counts beside it, so it leaves one day's rush to the caution.
    // Fewer lines than are recommended are expected to miss the target.
    if lines >= study.plan.pool.lines and (in_all.is_over_target or when_busiest.is_over_target) {
      <div class="alert warning">
        "That's over the {percent(study.target)} target. "
        if is_dated { "These calls" } else { "This day's calls" }
        " bunch up more than Erlang B expects, so consider some spare lines."
      </div>
    }
  </div>
}
