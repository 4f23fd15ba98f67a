// The parts of a run that several screens show.
import icons { Icon }
import locale
import ../../share/fit { Length, in_meters }
import ../../src/run_answers { DropAnswer, Line, Status }
import ../../src/runs { Driver }
import ./badges { LightIcon, VerdictBadge, light_label }

pub view ApprovalStatus(status: Status) {
  <div class="approval written">
    match status {
      :not_approved => <span class="badge">"Not approved"</span>
      :approved(by, reason) => {
        <span class="badge primary"><Icon name={icons.check}/>"Approved"</span>
        " by {by}"
        if reason is some(given) { ": {given}" }
      }
      :check_again(drops) => {
        <span class="badge danger"><Icon name={icons.triangle_alert}/>"Check again"</span>
        " {drops.map(drop => "{drop.yard_name} (drop {drop.number})").join(", ")}"
      }
    }
  </div>
}

// `available` has the enabled drivers.
pub view DriverName(line: Line, available: [Driver]) {
  if line.driver_id is none {
    <span class="muted">"No driver"</span>
  } else if available.any(driver => driver.id == line.driver_id) {
    "{line.driver}"
  } else {
    // An invitation that's withdrawn takes its name with it.
    name = if line.driver.is_empty() { "Its driver" } else { line.driver }
    <span class="warning">"{name} is no longer available"</span>
  }
}

pub view Particulars(line: Line, drivers: [Driver]) {
  <p class="particulars">
    "{locale.date(line.day)} · {in_meters(line.length)} · "
    <DriverName line={line} available={drivers}/>
  </p>
}

// Its name leads to the reviews behind its answer.
pub view DropRow(drop: DropAnswer, length: Length, children: view()) {
  <li class="drop">
    <div class="row">
      <h3>
        <a href="/yards/{drop.yard_id}?length={length}&light={drop.light.name}">{drop.yard_name}</a>
      </h3>
      <span class="light end"><LightIcon light={drop.light}/>{light_label(drop.light)}</span>
      <VerdictBadge verdict={drop.verdict}/>
    </div>
    if not drop.listed_as.is_empty() {
      <small class="warning written">
        "It has reviews from when it was listed as {drop.listed_as.join("; ")}."
      </small>
    }
    if drop.needs_daylight {
      <small class="by-day">"It would be easy in daylight."</small>
    }
    children()
  </li>
}
