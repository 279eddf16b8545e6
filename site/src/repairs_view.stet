// The repairs that would have saved the most between the cursors, or any that someone picks.
import ./cursors
import ./repairs { Stake, best_ongoing_plan, best_plan, ongoing_among, stakes_in }
import ./reruns { bill_for }
import ./results
import ./words {
  cause_title, counted, duration_text, kind_and_standing, percent_text, platforms_text,
}

const most_repairs = 5

// The list begins with this many causes, and any others that are picked.
const short_list = 6

type Choice = best(count: Int) | own(causes: List<Int>)

const first_choice = Choice.best(3)

var choice = first_choice
var is_only_ongoing = false

// The plan at position n has up to n + 1 repairs.
live plans = List.filled_by(most_repairs, at => if @is_only_ongoing {
  best_ongoing_plan(cursors.between, results.diagnosis.causes, at + 1)
} else {
  best_plan(cursors.between, at + 1)
})

live bill = bill_for(cursors.between, @repaired)

pub live repaired = match @choice {
  :best(count) => @plans[count - 1].causes
  :own(causes) => causes
}

pub fn reset() {
  @choice = first_choice
  @is_only_ongoing = false
}

fn set_only_ongoing(is_on: Bool) {
  @is_only_ongoing = is_on
  if is_on and @choice is :own(picked) {
    @choice = :own(ongoing_among(picked, results.diagnosis.causes))
  }
}

fn is_offered(cause: Int) -> Bool {
  not @is_only_ongoing or results.diagnosis.causes[cause].is_ongoing()
}

fn toggle(cause: Int) {
  others = @repaired.filter(other => other != cause)
  @choice = :own(if @repaired.has(cause) { others } else { others + [cause] })
}

pub view Repairs() {
  live unexplained = cursors.between.count(rerun => rerun.causes.is_empty())

  <label>
    <input type="checkbox" checked={@is_only_ongoing} on.change={set_only_ongoing(checked)}/>
    "Only what's still going on"
  </label>
  if cursors.between.is_empty() {
    <p class="empty">"Nothing was rerun between the cursors."</p>
  } else {
    <Saving/>
    <Ladder/>
    <Stakes/>
    <p id="small-print" class="muted">
      "A rerun counts as saved only if a test was still failing when it began, "
      "and every failure before it in its build is repaired."
      if @unexplained > 0 {
        " No repair saves the {counted(@unexplained, "rerun")} that began with no test failing."
      }
    </p>
  }
}

view Saving() {
  <div id="saving" role="status">
    <p>"{counted(@repaired.size, "repair")} would have saved"</p>
    <p class="figure">{duration_text(@bill.saved_millis)}</p>
    <p class="muted">
      "{percent_text(@bill.saved_millis, @bill.millis)} of the {duration_text(@bill.millis)} between the cursors, "
      "or {@bill.saved_reruns.with_commas()} of {counted(@bill.reruns, "rerun")}."
    </p>
    if @choice is :best(count) and not @plans[count - 1].is_best {
      <p class="warning">"There were too many combinations to try, so a better one may exist."</p>
    }
  </div>
}

view Ladder() {
  <div class="ladder" role="group" aria-label="How many repairs">
    for at, plan in @plans key at {
      <button
        class="plain"
        aria-label="Best {at + 1}"
        aria-pressed={@choice == :best(at + 1)}
        on.click={@choice = :best(at + 1)}
      >
        <i style.height="{plan.saved_millis * 100 / max(@bill.millis, 1)}%"></i>
        <b>{percent_text(plan.saved_millis, @bill.millis)}</b>
        <span>"Best {at + 1}"</span>
      </button>
    }
  </div>
}

view Stakes() {
  var shows_all = false

  // A cause that's picked stays in the list when the cursors leave it, so that it can be unpicked.
  live found = stakes_in(cursors.between).filter(stake => is_offered(stake.cause))
  live idle = @repaired.filter(cause => not @found.any(stake => stake.cause == cause))
  live stakes = @found + @idle.map(cause => Stake { cause })

  if @is_only_ongoing and @stakes.is_empty() {
    <p class="empty">"Nothing that's still going on was behind these reruns."</p>
  }
  <ul class="stakes">
    for at, stake in @stakes {
      if @shows_all or at < short_list or @repaired.has(stake.cause) { <StakeRow stake={stake}/> }
    }
  </ul>
  if @stakes.size > short_list {
    <button class="ghost small" on.click={@shows_all = not @shows_all}>
      if @shows_all { "Show fewer" } else { "Show all {@stakes.size} causes" }
    </button>
  }
}

view StakeRow(stake: Stake) {
  cause = results.diagnosis.causes[stake.cause]

  <li>
    <label>
      <input type="checkbox" checked={@repaired.has(stake.cause)} on.change={toggle(stake.cause)}/>
      <b>{cause_title(results.history, cause)}</b>
      <span class="kind ink-{cause.kind.name}">{kind_and_standing(cause)}</span>
      if results.history.has_platforms() {
        <span class="platforms">{platforms_text(results.history, cause)}</span>
      }
      <small>
        "Behind {counted(stake.reruns, "rerun")}. "
        if stake.millis_alone == 0 {
          "Saves nothing alone."
        } else {
          "Saves {duration_text(stake.millis_alone)} alone."
        }
      </small>
    </label>
  </li>
}
