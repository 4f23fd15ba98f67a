// Draws a yard's verdicts along a scale of tanker lengths.
import ../../share/fit { Length, Light, Meters, Trip, Visit, in_meters }
import ../../share/limits { Limits, Outlook }
import ./badges { LightIcon, light_label, verdict_label }

// It starts at the shortest length that a tanker can have.
pub data Scale { top: Meters }

// Has room for an ordinary articulated tanker, and goes a little past every length that it's given.
pub fn Scale.to_fit(reviewed: [Length], asked: Length?) -> Scale {
  longest = Meters(max(max(reviewed.max() else 18, asked else 18), 18))
  Scale { top: Meters((longest.to_int(:up) / 2 + 1) * 2) }
}

fn Scale.percent(self, length: Meters) -> F64 {
  (F64(min(length, @top) - fit.shortest) * 100.0 / F64(@top - fit.shortest)).round_to(1)
}

fn Scale.ticks(self) -> List<Int> {
  top = @top.to_int(:down)
  step = if top > 30 { 5 } else { 2 }
  var ticks = List<Int>()
  for meters in 4..=top {
    if meters % step == 0 { ticks.push(meters) }
  }

  ticks
}

// `marked` is the length that's being asked about. `children` are drawn over the bands.
pub view LimitsBar(limits: Limits, scale: Scale, marked: Length?, children: view(), ...div) {
  <div class="bar" aria-hidden="true" ...>
    for band in limits.bands() if band.from < scale.top key band.verdict {
      <div
        class="band is-{band.verdict.name}"
        style.left="{scale.percent(band.from)}%"
        style.right="{100.0 - scale.percent(band.to)}%"
      >
        <span>{verdict_label(band.verdict)}</span>
      </div>
    }
    children()
    if marked is some(length) {
      <div class="needle" style.left="{scale.percent(length)}%"></div>
    }
  </div>
}

pub view LengthChart(outlook: Outlook, visits: [Visit], trip: Trip?) {
  live scale = Scale.to_fit(visits.map(visit => visit.length), trip?.length)

  <div class="chart">
    for light in Light.all {
      <div class="lane lane-{light.name}">
        <p>
          <strong><LightIcon light={light}/>{light_label(light)}</strong>
          <span class="muted summary">{outlook.at(light).summary()}</span>
        </p>
        <LimitsBar
          class="tall"
          limits={outlook.at(light)}
          scale={@scale}
          marked={if trip is some(asked) and asked.light == light { asked.length } else { none }}
        >
          for i, visit in visits if visit.light == light key i {
            <div
              class="pin is-{visit.rating.name}"
              style.left="{@scale.percent(visit.length)}%"
              data-tip="{verdict_label(badges.as_verdict(visit.rating))} at {in_meters(visit.length)}"
            ></div>
          }
        </LimitsBar>
      </div>
    }
    <div class="axis" aria-hidden="true">
      for meters in @scale.ticks() {
        <span style.left="{@scale.percent(Meters(meters))}%">"{meters}"</span>
      }
    </div>
    <p class="muted key" aria-hidden="true">
      <span>"Tanker length in meters"</span>
      <span><i class="pin is-easy"></i>"Easy visit"</span>
      <span><i class="pin is-difficult"></i>"Difficult visit"</span>
    </p>
  </div>
}
