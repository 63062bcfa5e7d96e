// The timeline: a row for each fitting and each defect, over a band for each tenancy.
import icons { Icon }
import locale
import ../grade_mark { GradeMark, grade_label }
import ../rules/bracket { bracket_of, origin_of }
import ../rules/defect { Defect }
import ../rules/fitting { Fitting }
import ../rules/home { Home }
import ../rules/item { Grade, Item }
import ../rules/units { Day }
import ../state
import ../words
import ./axis { Axis, Extent, axis_for }

pub view Chart(home: Home) {
  live axis = axis_for(home, state.today)

  // A history that's wider than the screen opens at its recent end.
  task show_latest {
    await next_draw()
    Window.scroll("timeline", 1_000_000, 0)
  }

  <div id="timeline" class="scroller" tabindex="0" role="region" aria-label="Timeline">
    <div
      class="chart"
      class.has-settlement={home.tenancies.all.any(it => it.settlement is not none)}
      style.--stops={@axis.stop_count()}
    >
      <Backdrop home={home} axis={@axis}/>
      <VisitDates home={home} axis={@axis}/>
      for room in home.rooms() {
        <div class="line room"><h2 class="name">{room.name}</h2></div>
        for fitting in room.fittings {
          <FittingLine home={home} fitting={fitting} axis={@axis}/>
          for i, item in fitting.items key i {
            for defect in item.defects {
              <DefectLine home={home} fitting={fitting} item={item} defect={defect} axis={@axis}/>
            }
          }
        }
      }
    </div>
  </div>
}

view Stretch(extent: Extent, children: view(), ...span) {
  <span style.left="{extent.left.round_to(2)}%" style.width="{extent.width.round_to(2)}%" ...>
    children()
  </span>
}

view Backdrop(home: Home, axis: Axis) {
  <div class="line backdrop">
    <div class="lane">
      for position, tenancy in home.tenancies.all {
        <Stretch
          class="band {words.tone_of_tenancy(position)}"
          extent={axis.extent(tenancy.start, tenancy.end)}
        >
          <a href="/homes/{home.id}/tenancies/{tenancy.id}">{tenancy.tenant}</a>
          if tenancy.settlement is some(settlement) {
            <small>"Settled"</small>
            <small>{words.agreed_total(settlement)}</small>
          }
        </Stretch>
      }
    </div>
  </div>
}

view VisitDates(home: Home, axis: Axis) {
  <div class="line dates">
    <span class="name muted">"Visits"</span>
    <div class="lane">
      for i, visit in home.visits {
        starts_year = i == 0 or home.visits[i - 1].date.year != visit.date.year
        <a
          class="point"
          class.same-year={not starts_year}
          aria-label="Visit on {words.date(visit.date)}"
          href="/homes/{home.id}/visits/{visit.date}"
          style.left="{axis.percent(visit.date).round_to(2)}%"
          data-tip="{words.date(visit.date)} · {words.visit_name(home, visit.date)}"
        >
          <span>{locale.date(visit.date, :short_month)}</span>
          <small>"{visit.date.year}"</small>
        </a>
      }
    </div>
    <span class="outcome muted">"Attributed to"</span>
  </div>
}

view FittingLine(home: Home, fitting: Fitting, axis: Axis) {
  <div class="line fitting" data-fitting={fitting.title()}>
    <a class="name" href="/homes/{home.id}/fittings/{fitting.id}">{fitting.name}</a>
    <div class="lane">
      for i, item in fitting.items key i {
        <Stretch class="life" extent={axis.extent(item.fitted, item.removed)}></Stretch>
        if i > 0 {
          <Marker
            class="replaced"
            percent={axis.percent_clear_of_stops(item.fitted)}
            label="Replaced on {words.date(item.fitted)}"
          >
            <Icon name={icons.refresh_cw}/>
          </Marker>
        }
      }
      for visit in home.visits {
        item = fitting.item_on(visit.date) else continue
        grade = item.grade_on(visit.date)
        <Marker
          class="check"
          percent={axis.percent(visit.date)}
          label="{grade_label(grade)} on {words.date(visit.date)}"
        >
          <GradeMark grade={grade}/>
        </Marker>
      }
    </div>
  </div>
}

view Marker(percent: F64, label: Str, children: view(), ...span) {
  <span
    class="point"
    role="img"
    aria-label={label}
    data-tip={label}
    style.left="{percent.round_to(2)}%"
    ...
  >
    children()
  </span>
}

view DefectLine(home: Home, fitting: Fitting, item: Item, defect: Defect, axis: Axis) {
  live bracket = bracket_of(item, defect)
  live origin = origin_of(item, defect, home.tenancies)
  live ended: Day? = match item.fate_of(defect) {
    :open => none
    :repaired(repair) => repair.date
    :vanished(_) => defect.last_seen()
    :removed(day) => day
  }

  <div class="line defect {words.tone_of(defect, @origin, home)}" data-defect={defect.description}>
    <a class="name" href="/homes/{home.id}/fittings/{fitting.id}#defect-{defect.id}">
      {defect.description}
    </a>
    <div class="lane">
      <Stretch class="tail" extent={axis.extent(@bracket.first_seen, @ended)}></Stretch>
      <Stretch
        class="window-bar"
        class.no-start={@bracket.last_clear is none}
        role="img"
        aria-label={words.window(@bracket)}
        data-tip={words.window(@bracket)}
        extent={axis.extent(@bracket.last_clear, @bracket.first_seen)}
      ></Stretch>
      if defect.repair is some(repair) {
        <Marker
          class="repaired"
          percent={axis.percent_clear_of_stops(repair.date)}
          label="Repaired on {words.date(repair.date)}"
        >
          <Icon name={icons.wrench}/>
        </Marker>
      }
    </div>
    <span class="outcome">{words.origin_label(@origin, defect)}</span>
  </div>
}

pub view Legend() {
  <ul class="legend" aria-label="Key">
    for grade in Grade.all { <li><GradeMark grade={grade}/>{grade.label}</li> }
    <li><GradeMark grade={none}/>"Not inspected"</li>
    <li class="tenant-2"><span class="window-bar"></span>"Appeared within one tenancy"</li>
    <li class="unplaced"><span class="window-bar"></span>"Attributed to nobody"</li>
    <li class="wear"><span class="window-bar"></span>"Fair wear"</li>
  </ul>
}
