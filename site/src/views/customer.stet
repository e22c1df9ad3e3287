// Chooses whose calls to study: a made-up customer's, or those in a file.
import browser
import icons { Icon }
import uploads
import widgets/dialog
import widgets/toasts
import ../call_file { read_calls, write_calls }
import ../calls { max_dates }
import ../samples { Sample }
import ../study { Upload }

pub view Customer() {
  <div class="customer">
    <label>
      "Customer"
      <select value={study.sample} on.change={study.switch_to(value)}>
        for sample in Sample.all { <option value={sample.name}>{sample.title}</option> }
        if study.upload is some(upload) { <option value="">{upload.name}</option> }
      </select>
    </label>
    <small class="muted">
      if study.sample is some(sample) {
        "{sample.story} The calls are made up."
      } else {
        "Your file stays in this tab, until it's reloaded."
      }
    </small>
  </div>
}

pub view OpenButton() {
  var is_open = false

  <button class="ghost" on.click={@is_open = true}>
    <Icon name={icons.upload}/>"Open your own"
  </button>
  if @is_open { <OpenDialog on.close={@is_open = false}/> }
}

view OpenDialog(on.close) {
  var problem: Text? = none

  action open_first(files: List<File>) {
    restart if running

    file = files.first() else return
    name = Files.name(file)
    text = await Files.read_text(file) else {
      @problem = "{name} wasn't opened. It isn't UTF-8 text."
      return
    }

    found = read_calls(text) catch error {
      @problem = "{name} wasn't opened. {error.reason}"
      return
    }

    toasts.show(opened_notice(found.calls.size, found.unanswered), kind: :success)
    study.open_upload(Upload { name, calls: found.calls, first_date: found.first_date })
    await on.close()
  }

  <dialog.Dialog aria-labelledby="open-title" on.close={on.close()}>
    <h2 id="open-title">"Open your own call records"</h2>
    <p>
      "Use a CSV file of up to {max_dates} days' calls, with every time on the same clock. "
      "One day needs no dates. The file isn't sent anywhere."
    </p>
    <pre>
      "office,department,type,date,start,end\nLeeds,Sales,Inbound,2027-03-01,09:30:15,09:34:02"
    </pre>
    <uploads.DropZone class="empty" on.files={open_first(value)}>
      <uploads.FileButton
        class="primary"
        accept=".csv,text/csv"
        multiple={false}
        on.files={open_first(value)}
      >
        "Choose a file"
      </uploads.FileButton>
      "or drop one here"
    </uploads.DropZone>
    if @problem is some(problem) { <p class="alert danger" role="alert">{problem}</p> }
    <footer>
      <button class="ghost" on.click={download_example()}>"Download an example"</button>
      <button on.click={on.close()}>"Cancel"</button>
    </footer>
  </dialog.Dialog>
}

fn opened_notice(calls: Int, unanswered: Int) -> Text {
  left_out = if unanswered > 0 { ", and left out {unanswered} with no length" } else { "" }
  "Opened {calls.with_noun("call")}{left_out}."
}

fn download_example() {
  Files.download(File([write_calls(Sample.clinics.calls())], "example-calls.csv"))
}
