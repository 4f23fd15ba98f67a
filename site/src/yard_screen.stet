// One yard: the answer for a trip to it, and its reviews.
import icons { Icon }
import router
import ../../share/fit { Length, Light, Trip }
import ../../src/account { Me }
import ../../src/answers { YardReport }
import ../../src/fleet { Tanker }
import ../../src/reviews { Review }
import ../../src/yards { Yard }
import ./answer_views { AnswerBanner, ReviewList, ReviewsBehind }
import ./fleet_views { FleetAnswers }
import ./layout { Shell }
import ./length_chart { LengthChart }
import ./trip_picker { TripPicker }
import ./yard_forms { EditYardDialog }

// The trip is in the address, so a dispatcher can send a driver the very answer that they see.
view YardScreen(
  id: Text,
  edit length: Length? = none,
  edit light: Light = :daylight,
) at "/yards/{id}" in Shell {
  live me = await Server.account.me()
  live tankers = await Server.fleet.list()
  live yard = await Server.yards.one(id)
  live report = await Server.answers.at_yard(id, @length, @light)
  live is_out_of_date =
    @report.answer?.trip != @length.map(meters => Trip { length: meters, light: @light })
  live has_reviews = not all_reviews(@report).is_empty()

  <title>{@yard.details.name}</title>
  <YardHeader me={@me} yard={@yard} has_reviews={@has_reviews}/>
  <TripPicker tankers={@tankers} length={edit @length} light={edit @light}/>
  <div class="stack answers" class.out-of-date={@is_out_of_date}>
    if @report.answer is some(answer) {
      <AnswerBanner answer={answer}/>
    } else {
      <p class="alert">
        "Give a tanker's length, from 4 to 60 meters, to see whether it will fit."
      </p>
    }
    if not @has_reviews {
      <p class="empty">"No driver has reviewed this yard yet."</p>
    } else {
      <Evidence
        report={@report}
        tankers={@tankers}
        on.pick={(@length, @light) = (value.length, value.light)}
      />
    }
  </div>
}

fn all_reviews(report: YardReport) -> List<Review> {
  (report.answer?.behind else []) + report.others
}

view Evidence(report: YardReport, tankers: [Tanker], on.pick: Trip) {
  live trip = report.answer?.trip
  live counted = all_reviews(report).filter_map(it => fit.counted(it.visit, it.set_aside))

  <div class="evidence">
    <div class="stack">
      if report.answer is some(answer) { <ReviewsBehind answer={answer}/> }
      <OtherReviews report={report}/>
    </div>
    <div class="stack">
      <section>
        <h2>"At every length"</h2>
        <div class="card">
          <LengthChart outlook={report.outlook} visits={@counted} trip={@trip}/>
        </div>
      </section>
      if not tankers.is_empty() {
        <section>
          <h2>"Which tanker could go?"</h2>
          <FleetAnswers
            tankers={tankers}
            outlook={report.outlook}
            asked={@trip}
            on.pick={on.pick(value)}
          />
        </section>
      }
    </div>
  </div>
}

view YardHeader(me: Me, yard: Yard, has_reviews: Bool) {
  var is_editing = false

  <header>
    <hgroup class="written">
      <a class="back" href={router.with_current_query("/")}>
        <Icon name={icons.chevron_left}/>"All yards"
      </a>
      <h1>{yard.details.name}</h1>
      <p>{yard.details.address}</p>
    </hgroup>
    if me.may.has(:manage_yards) {
      <button on.click={@is_editing = true}><Icon name={icons.pencil}/>"Edit yard"</button>
    }
    if me.may.has(:review) {
      <a class="button primary" href="/review?yard={yard.id}">"Review this yard"</a>
    }
  </header>
  if not yard.details.notes.is_blank() {
    <p class="yard-notes">
      <Icon name={icons.sticky_note}/><span class="written">{yard.details.notes}</span>
    </p>
  }
  if @is_editing {
    <EditYardDialog
      yard={yard}
      key={yard.id}
      may_remove={not has_reviews}
      on.close={@is_editing = false}
    />
  }
}

view OtherReviews(report: YardReport) {
  if not report.others.is_empty() {
    <section class="others" class.not-applying={report.answer is not none}>
      <h2>
        if report.answer is none { "Reviews" } else { "Reviews that don't apply to this trip" }
      </h2>
      <ReviewList reviews={report.others} trip={report.answer?.trip}/>
    </section>
  }
}
