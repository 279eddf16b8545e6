// The breaks, unreliable spells and troubled machines that were found.
import ./diagnosis { Cause, still_broken }
import ./results
import ./selection
import ./words { cause_story, cause_title, counted, days_text, kind_and_standing, platforms_text }

// What's still going on comes first, with breaks ahead of the rest. Then the latest is first.
fn by_urgency(causes: [Cause]) -> List<Int> {
  List.filled_by(causes.size, at => at).filter(at => causes[at].kind != :lone).sorted_by(at => {
    cause = causes[at]
    (not cause.is_ongoing(), not is_open_break(cause), -cause.span.first)
  })
}

fn is_open_break(cause: Cause) -> Bool { cause.is_ongoing() and cause.kind == :broken }

live findings = by_urgency(results.diagnosis.causes)

// Real breakage is what hides among the reruns, so it's announced above every panel.
pub view Alarm() {
  latest = @findings.first_where(at => is_open_break(results.diagnosis.causes[at])) else return
  count = results.history.names_of(still_broken(results.history, results.diagnosis)).size

  <button id="alarm" class="plain" on.click={selection.show_finding(latest)}>
    <b>"{counted(count, "test")} still broken."</b>
    " Reruns won't help."
  </button>
}

pub view Findings() {
  if @findings.is_empty() {
    <p class="empty">"No test was found broken or unreliable, and no machine in trouble."</p>
  }
  <ul class="findings">
    for number in @findings {
      <Finding number={number} cause={results.diagnosis.causes[number]}/>
    }
  </ul>
}

view Finding(number: Int, cause: Cause) {
  <li class="ink-{cause.kind.name}">
    <button
      class="plain"
      aria-pressed={selection.finding == number}
      on.click={selection.show_finding(number)}
    >
      <span class="row">
        <span class="kind">{kind_and_standing(cause)}</span>
        <small class="muted end">{days_text(results.history, cause.span)}</small>
      </span>
      <b>{cause_title(results.history, cause)}</b>
      if results.history.has_platforms() {
        <span class="platforms">{platforms_text(results.history, cause)}</span>
      }
      <span class="muted story">{cause_story(results.history, cause)}</span>
    </button>
    if selection.finding == number { <Members tests={cause.tests}/> }
  </li>
}

view Members(tests: [Int]) {
  <div class="row members">
    for test in tests {
      <button class="link" on.click={selection.inspect_test(test)}>
        {results.history.tests[test].label()}
      </button>
    }
  </div>
}
