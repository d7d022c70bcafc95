// Small views that describe a sail, wherever it's listed.
import locale
import time
import ../../share/asking { Progress }
import ../../share/status { Status }
import ../../src/sails { ListedSail }

table tone(status: Status) -> Literal {
  :draft or :cut       => ""
  :measuring           => "primary"
  :failing             => "danger"
  :deciding or :agreed => "warning"
  :signed              => "success"
}

pub view StatusBadge(status: Status) { <span class="badge {tone(status)}">{status.label}</span> }

pub fn describe_progress(progress: Progress) -> Text {
  var told = "{progress.entered} of {progress.measurements} measured"
  if progress.failing > 0 { told.add(", {progress.failing.with_noun("check")} failing") }
  if progress.unexpected > 0 { told.add(", {progress.unexpected} unexpected") }
  told
}

// A sail that has been cut is never late.
pub view DueDate(due: time.Date, status: Status, prefix: Str = "") {
  var today = locale.local_date(Clock.now())
  live is_late = status is not :cut and @today is some(day) and due < day

  // The loft leaves its board open for days.
  task follow_date {
    loop {
      await sleep(1m)
      @today = locale.local_date(Clock.now())
    }
  }

  <span class.danger={@is_late}>
    "{prefix}{locale.date(due)}"
    if @is_late { " (late)" }
  </span>
}

table owners_task(status: Status, may_go_on: Bool) -> Str? {
  :measuring | _    => "Measure"
  :failing   | _    => "Measure again"
  :deciding  | true => "Go on measuring"
  :agreed    | _    => "Sign off"
  _          | _    => none
}

// The sails that have been cut come last.
pub view SailList(sails: List<ListedSail>) {
  if sails.is_empty() {
    <p class="muted">"No sails yet. Each one appears here with its list of what to measure."</p>
  } else {
    <ul class="list sails">
      for sail in sails.sorted_by(it => it.status is :cut) { <SailItem sail={sail}/> }
    </ul>
  }
}

view SailItem(sail: ListedSail) {
  <li>
    <div>
      <a class="sail-name" href="/sails/{sail.id}">{sail.name}</a>
      <small>
        {describe_progress(sail.progress)}
        if sail.due is some(due) and sail.status is not :cut {
          " · " <DueDate due={due} status={sail.status} prefix="due "/>
        }
      </small>
    </div>
    <StatusBadge status={sail.status}/>
    if sail.may_measure and owners_task(sail.status, sail.may_go_on) is some(task) {
      <a class="button primary small" href="/sails/{sail.id}" aria-label="{task}: {sail.name}">
        {task}
      </a>
    }
  </li>
}
