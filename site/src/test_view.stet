// One test's periods, and its runs in one build.
import ./camera
import ./carpet { Spot }
import ./history { Span }
import ./periods { Period }
import ./results
import ./scores { other_platforms }
import ./scores_view { MachineTable, show_test }
import ./selection
import ./words { counted, day_text, days_text, duration_text, period_story }

pub view TestPanel() {
  if selection.spot is some(spot) {
    <h2>{results.history.tests[spot.test].label()}</h2>
    <OtherPlatforms test={spot.test}/>
    <div class="card stack" id="build">
      <Runs spot={spot}/>
      <Steppers spot={spot}/>
    </div>
    <Periods test={spot.test}/>
    <MachineTable test={spot.test}/>
  } else {
    <p class="empty">"Click the carpet, or a test's name, to see its periods and its runs."</p>
  }
}

view OtherPlatforms(test: Int) {
  live others = other_platforms(results.history, results.diagnosis.periods, test)

  if not @others.is_empty() {
    <div id="other-platforms" class="row" role="group" aria-label="Its other platforms">
      <span class="muted">"Also on"</span>
      for other in @others key other.number {
        <button class="small" on.click={show_test(other.number)}>
          <bdi>{other.platform}</bdi>" "
          <span class="kind" data-verdict={other.last_seen}>{other.last_seen}</span>
        </button>
      }
    </div>
  }
}

pub view Runs(spot: Spot) {
  live runs = results.history.tests[spot.test].runs.filter(run => run.build == spot.build)

  build = results.history.builds[spot.build]

  <div class="runs">
    <p class="muted">"Build {build.name}, {day_text(build.started)}"</p>
    for at, run in @runs key at {
      <p>
        "Attempt {run.attempt} "<b class="run-{run.outcome.name}">{run.outcome.name}</b>
        " on {results.history.machines[run.machine]}"
        if run.outcome != :skipped { " in {duration_text(run.millis)}" }
      </p>
    }
    if @runs.is_empty() { <p>"No result was reported."</p> }
  </div>
}

view Steppers(spot: Spot) {
  live failed_in = results.diagnosis.failures.filter(it => it.test == spot.test).map(it => it.build)
  live earlier = @failed_in.filter(build => build < spot.build).max()
  live later = @failed_in.filter(build => build > spot.build).min()

  fn go_to(wanted: Int?) {
    build = wanted else return
    selection.inspect(Spot { ..spot, build })
    camera.look_at(Span { first: build, last: build }, [spot.test])
  }

  <div class="row steppers">
    <button class="small" disabled={@earlier is none} on.click={go_to(@earlier)}>
      "Earlier failure"
    </button>
    <button class="small" disabled={@later is none} on.click={go_to(@later)}>
      "Later failure"
    </button>
    <button class="small" disabled={spot.build == 0} on.click={go_to(spot.build - 1)}>
      "Earlier build"
    </button>
    <button
      class="small"
      disabled={spot.build == results.history.span().last}
      on.click={go_to(spot.build + 1)}
    >
      "Later build"
    </button>
    <button class="small" on.click={go_to(spot.build)}>"Zoom here"</button>
  </div>
}

view Periods(test: Int) {
  live periods = results.diagnosis.periods[test]
  live excused = results.diagnosis.failures.count(failure => {
    failure.test == test and results.diagnosis.causes[failure.cause].kind == :machine
  })

  <h3>"Periods"</h3>
  if @periods.is_empty() {
    <p>"It was always skipped, so nothing is known about it."</p>
  }
  <ol class="periods">
    for at, period in @periods key at {
      <li>
        <button
          class="plain"
          on.click={camera.look_at(period.span.joined(period.onset else period.span), [test])}
        >
          <PeriodHeading period={period}/>
          <span class="story">
            {period_story(results.history, period, @periods.get(at - 1)?.verdict)}
          </span>
        </button>
      </li>
    }
  </ol>
  if @excused > 0 {
    <p class="muted">
      "These leave out {counted(@excused, "failure")} that a machine is blamed for."
    </p>
  }
}

view PeriodHeading(period: Period) {
  <span class="row">
    <span class="kind ink-{period.verdict.name}">{period.verdict.name}</span>
    <small class="muted end">{days_text(results.history, period.span)}</small>
  </span>
}
