// The made-up flat that the page opens with. Its last tenant always moved out yesterday, and it has
// a defect of every sort that the rules tell apart.
import ./defect { Defect, Kind, Remedy, Repair }
import ./fitting { Fitting }
import ./home { Home, Visit }
import ./item { Check, Grade, Item }
import ./policy { Category }
import ./tenancy { Tenancy }
import ./units { Day, Price }

const months_before_each_visit: List<Int> = [72, 60, 48, 47, 36, 25, 24, 16, 8, 0]

// Below, a visit is named by its position in that list.
type Story { move_out: Day, home: Home, last_id: Int = 1 }

pub fn example_home(today: Day) -> Home {
  home = Home { id: 1, name: "14 Alder Row", is_example: true }
  var story = Story { move_out: days_after(today, -1), home }
  story.tell() catch _ { panic("the example contradicts itself") }
  story.home
}

fn Story.tell(edit self) {
  for visit in 0..months_before_each_visit.size {
    @home.add_visit(Visit {
      date: @day(visit),
      clerk: if visit < 5 { "Owen Pryce" } else { "Asha Rao" },
    })
  }

  @let_to("Priya Nair", 0, 2)
  @let_to("Tom Walker", 3, 5)
  @let_to("Marta Kowal", 6, 9)
  @tell_living_room()
  @tell_kitchen()
  @tell_bedroom()
  @tell_bathroom()
}

fn Story.tell_living_room(edit self) {
  @fit("Living room", "Carpet", :carpet, 73, 1150, "4433322221")
  @note(:burn, "Iron burn near the window", 5, 9, :quoted(120))
  @note(:stain, "Red wine stain by the sofa", 9, 9, :quoted(85))

  @fit("Living room", "Walls", :decoration, 73, 420, "4322104322")
  @note(:scuffing, "Scuffs behind the chairs", 2, 5)
  @note(:tear, "Six picture-hook holes", 8, 9, :quoted(60))
  @replace_after(5, 460)

  @fit("Living room", "Sofa", :furniture, 84, 780, "3333322222")
  @note(:tear, "Split seam on the left arm", 0, 9, :quoted(70))

  @fit("Living room", "Curtains", :blinds, 73, 240, "4433-22211")
  @note(:fading, "Sun-faded lining", 8, 9)
}

fn Story.tell_kitchen(edit self) {
  @fit("Kitchen", "Worktop", :joinery, 96, 900, "333333-222")
  @note(:burn, "Pan scorch beside the hob", 7, 9, :quoted(180))

  @fit("Kitchen", "Oven", :appliance, 88, 430, "3332222111")

  @fit("Kitchen", "Fridge", :appliance, 110, 340, "2211044433")
  @note(:crack, "Cracked salad drawer", 7, 7)
  @repair_after(7, 28)
  @replace_after(4, 380)

  @fit("Kitchen", "Vinyl floor", :flooring, 73, 520, "4443333333")
  @note(:gouge, "Gouge by the washer", 6, 9, :quoted(95))
}

fn Story.tell_bedroom(edit self) {
  @fit("Bedroom", "Carpet", :carpet, 73, 640, "4443333321")
  @note(:stain, "Bleach spill by the wardrobe", 9, 9, :beyond_repair)

  @fit("Bedroom", "Walls", :decoration, 73, 330, "4324332211")
  @replace_after(2, 360)

  @fit("Bedroom", "Roller blind", :blinds, 73, 90, "443333222-")
}

fn Story.tell_bathroom(edit self) {
  @fit("Bathroom", "Basin", :bathroom, 120, 260, "3333333333")
  @note(:crack, "Chip on the rim", 2, 9, :quoted(55))

  @fit("Bathroom", "Shower screen", :bathroom, 73, 310, "4443333322")
  @note(:stain, "Hair dye on the seal", 7, 7, :quoted(25))

  @fit("Bathroom", "Extractor fan", :appliance, 12, 120, "----------")
}

fn days_after(day: Day, days: Int) -> Day { day.plus_days(days) else panic("that's a near date") }

fn Story.months_ago(self, months: Int) -> Day {
  @move_out.plus_months(-months) else panic("that's a near date")
}

fn Story.day(self, visit: Int) -> Day { @months_ago(months_before_each_visit[visit]) }

fn Story.next_id(edit self) -> Int {
  @last_id += 1
  @last_id
}

fn Story.let_to(edit self, tenant: Str, first_visit: Int, last_visit: Int) {
  id = @next_id()
  @home.tenancies.add(Tenancy { id, tenant, start: @day(first_visit), end: @day(last_visit) })
}

// `grades` has a digit for each visit, from 4 for as new down to 0, or a dash if it was skipped.
fn Story.fit(
  edit self,
  room: Str,
  name: Str,
  category: Category,
  months_old: Int,
  cost: Price,
  grades: Str,
) {
  var item = Item { fitted: @months_ago(months_old), cost }
  for visit, digit in grades.bytes {
    grade = Grade.all.first_where(grade => grade.points == Int(digit) - '0') else continue
    item.checks.push(Check { date: @day(visit), grade })
  }

  id = @next_id()
  @home.save_fitting(Fitting { id, room, name, category, items: [item] })
}

// This and the next two are about the fitting that was added last.
fn Story.note(
  edit self,
  kind: Kind,
  description: Str,
  first_visit: Int,
  last_visit: Int,
  remedy: Remedy = :unpriced,
) {
  seen = List.filled_by(last_visit - first_visit + 1, offset => @day(first_visit + offset))
  defect = Defect { id: @next_id(), kind, description, seen, remedy }
  @home.add_defect(@newest_fitting(), defect)
}

fn Story.repair_after(edit self, visit: Int, cost: Price) {
  repair = Repair { date: days_after(@day(visit), 40), cost }
  @home.set_repair(@newest_fitting(), @last_id, repair)
}

fn Story.replace_after(edit self, visit: Int, cost: Price) {
  day = days_after(@day(visit), 14)
  @home.replace(@newest_fitting(), day, cost)
}

fn Story.newest_fitting(self) -> Int { @home.fittings[@home.fittings.size - 1].id }
