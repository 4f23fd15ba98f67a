// How verdicts and light look, wherever they're shown. Each has a word and an icon besides its
// color.
import icons { Icon }
import ../../share/fit { Light, Rating, Verdict }

pub table verdict_label(verdict: Verdict) -> Str {
  :easy      => "Easy"
  :disputed  => "Disputed"
  :difficult => "Difficult"
  :unknown   => "Unknown"
}

pub table light_label(light: Light) -> Str {
  :daylight => "Daylight"
  :dark     => "Dark"
}

pub table as_verdict(rating: Rating) -> Verdict {
  :easy      => :easy
  :difficult => :difficult
}

pub view VerdictIcon(verdict: Verdict) {
  match verdict {
    :easy => <Icon name={icons.circle_check}/>
    :disputed => <Icon name={icons.scale}/>
    :difficult => <Icon name={icons.triangle_alert}/>
    :unknown => <Icon name={icons.circle_dashed}/>
  }
}

pub view VerdictBadge(verdict: Verdict) {
  <span class="badge verdict is-{verdict.name}">
    <VerdictIcon verdict={verdict}/>{verdict_label(verdict)}
  </span>
}

pub view LightIcon(light: Light) {
  <Icon name={if light is :dark { icons.moon } else { icons.sun }}/>
}
