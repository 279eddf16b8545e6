// Opening a file of results.
import browser
import icons { Icon }
import uploads
import widgets/dialog
import ./camera
import ./cursors
import ./history { History }
import ./repairs_view
import ./results
import ./results_file { read_results, write_results }
import ./sample { platforms_sample, sample_history }
import ./selection

const example = """
  test,build,attempt,machine,outcome,started,seconds
  db/pool,#41,1,mac-1,failed,2026-03-09T14:30:00Z,12.5
  db/pool,#41,2,arm-1,passed,2026-03-09T15:02:00Z,11.8
  ui/menu,#41,1,mac-1,skipped,2026-03-09T14:30:00Z,0
  """

var problem: Text? = none

pub action open_files(files: List<File>) {
  restart if running

  @problem = none
  [file] = files else {
    if files.size > 1 {
      @problem = "Open one file at a time, with all of the results in it."
    }

    return
  }

  name = Files.name(file)
  text = await Files.read_text(file) else return refuse(name, "It isn't UTF-8 text.")
  history = read_results(text) catch error { return refuse(name, error.why) }
  show(history, name)
}

fn refuse(name: Str, why: Str) { @problem = "{name} wasn't opened. {why}" }

fn show_sample(take history: History) {
  open_files.stop()
  show(history, none)
}

fn download(history: History, name: Str) { Files.download(File([write_results(history)], name)) }

fn show(take history: History, file_name: Text?) {
  @problem = none
  camera.reset()
  cursors.reset()
  repairs_view.reset()
  selection.reset()
  results.replace(history, file_name)
}

pub view OpenButtons() {
  var shows_format = false

  <div class="row end">
    (is_file, has_platforms) = (results.file_name is not none, results.history.has_platforms())
    if is_file or has_platforms {
      <button class="ghost" on.click={show_sample(sample_history())}>"Back to the sample"</button>
    }
    if is_file or not has_platforms {
      <button class="ghost" on.click={show_sample(platforms_sample())}>
        "Sample with platforms"
      </button>
    }
    <button class="ghost" on.click={@shows_format = true}>"File format"</button>
    <uploads.FileButton
      class="primary"
      accept=".csv,.tsv,.txt"
      multiple={false}
      aria-busy={open_files.running}
      on.files={open_files(value)}
    >
      <Icon name={icons.folder_open}/>"Open results"
    </uploads.FileButton>
  </div>
  if @shows_format { <FormatDialog on.close={@shows_format = false}/> }
}

pub view Problem() {
  if @problem is some(why) {
    <div class="alert danger row">
      <span role="alert">{why}</span>
      <button class="small end" on.click={@problem = none}>"Dismiss"</button>
    </div>
  }
}

view FormatDialog(on.close) {
  <dialog.Dialog class="format" aria-label="Your own results" on.close={on.close()}>
    <div class="stack">
      <h2>"Your own results"</h2>
      <p>
        "Open or drop a CSV file with a row for each run of a test. It never leaves your browser."
      </p>
      <pre>{example}</pre>
      <ul>
        <li>"A build's attempts count from 1, and each later one is a rerun."</li>
        <li>"An outcome is passed, failed or skipped. An error or a timeout is a failure."</li>
        <li>"Builds are put in order by when they started, and dates are shown in UTC."</li>
        <li>
          "If builds run on several platforms, add a "
          <code>"platform"</code>
          " column, with any name in it, "
          "such as win or py3.12. No cell of it may be blank. Each test is then judged on each "
          "platform, and a machine is compared only with the others of its platform."
        </li>
      </ul>
      <footer class="row">
        <button on.click={download(sample_history(), "sample.csv")}>"Download the sample"</button>
        <button on.click={download(platforms_sample(), "platforms.csv")}>
          "Download the sample with platforms"
        </button>
        <button class="primary" on.click={on.close()}>"Close"</button>
      </footer>
    </div>
  </dialog.Dialog>
}
