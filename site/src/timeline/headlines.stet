// What goes above the timeline: the first steps for a new home, and after those, its main figures.
import icons { Icon }
import ../rules/forecast { cost_within, forecast }
import ../rules/home { Home }
import ../rules/statement { draft }
import ../state
import ../tenancies/tenancy_form { TenancyDialog }
import ../words { money }

pub view Headlines(home: Home) {
  if home.fittings.is_empty() or home.tenancies.all.is_empty() or home.visits.is_empty() {
    <FirstSteps home={home}/>
  } else {
    <div class="cards">
      <LatestComparison home={home}/>
      <LatestVisit home={home}/>
      <NextYear home={home}/>
    </div>
  }
}

view FirstSteps(home: Home) {
  var is_adding_tenancy = false

  <ol class="cards">
    <Step title="List the fittings" is_done={not home.fittings.is_empty()}>
      "Press Add fittings, and go round the rooms: carpets, walls, appliances and the rest."
    </Step>
    <Step title="Say who lives there" is_done={not home.tenancies.all.is_empty()}>
      <button class="link" on.click={@is_adding_tenancy = true}>"Add the tenancy"</button>
      ", and earlier ones if you have their inspections."
    </Step>
    <Step title="Inspect on move-in day" is_done={not home.visits.is_empty()}>
      "Press Log a visit. Damage is only put down to a tenant once you've seen the item without it."
    </Step>
  </ol>
  if @is_adding_tenancy {
    <TenancyDialog home_id={home.id} existing={none} on.close={@is_adding_tenancy = false}/>
  }
}

view Step(title: Str, is_done: Bool, children: view()) {
  <li class="step" class.done={is_done}>
    <b>
      <Icon name={if is_done { icons.circle_check } else { icons.circle_dashed }}/>
      {title}
      if is_done { <span class="sr-only">", done"</span> }
    </b>
    <small>children()</small>
  </li>
}

view Headline(href: Href, title: Str, figure: Str, detail: Str) {
  <a class="headline" href={href}>
    <span>{title} <Icon name={icons.arrow_right}/></span>
    <strong>{figure}</strong>
    <small>{detail}</small>
  </a>
}

// This is for the tenancy that began last, unless none has begun.
view LatestComparison(home: Home) {
  live position = home.tenancies.all.find_last_where(it => it.start <= state.today) else 0
  live statement = draft(home, @position, state.book.policy, state.today)
  live findings = @statement.findings()
  live charged = @findings.count(it => it.line.charge > 0)

  (figure, detail) = match @statement.tenancy.settlement {
    some(settlement) => (words.agreed_total(settlement), "Settled on {words.date(settlement.day)}")
    none => (
      money(@statement.total()),
      "Suggested for {@charged} of {@findings.size.with_noun("defect", "defects")}",
    )
  }

  <Headline
    href="/homes/{home.id}/tenancies/{@statement.tenancy.id}"
    title="Move-out comparison for {@statement.tenancy.tenant}"
    figure={figure}
    detail={detail}
  />
}

view LatestVisit(home: Home) {
  visit = home.visits.last() else return
  tally = home.tally(visit.date)

  <Headline
    href="/homes/{home.id}/visits/{visit.date}"
    title="Last visit, {words.date(visit.date)}"
    figure={tally.first_sightings.with_noun("new defect", "new defects")}
    detail="{tally.inspected} of {tally.in_place.with_noun("fitting", "fittings")} inspected"
  />
}

view NextYear(home: Home) {
  live upcoming = forecast(home, state.book.wear_for(home), state.today)
  live unknown = @upcoming.count(it => it.due is none)

  <Headline
    href="/homes/{home.id}/forecast"
    title="Replacements in the next 12 months"
    figure={money(cost_within(@upcoming, 12, state.today))}
    detail={
      if @unknown == 0 {
        "At the pace of wear seen so far"
      } else {
        "Leaving out {@unknown} never inspected"
      }
    }
  />
}
