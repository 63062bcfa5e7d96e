// The logbook that's saved in the browser. Other files can read it, and change it only through
// here.
import locale
import router
import storage
import ./rules/example_home { example_home }
import ./rules/home { Home }
import ./rules/logbook { Logbook }
import ./rules/units { Day, Id }

pub var today = read_date()

var first_book = Logbook { homes: [example_home(read_date())] }
live store = storage.slot("logbook", @first_book, area: :unsent)

pub live book = @store.value

// A screen that's about the whole agency keeps the menu on the home that was open before it.
var last_home_id: Id? = none
live addressed_home_id = router.segments().get(1)?.to_int()

pub live open_home: Home? =
  @book.home(@addressed_home_id else @last_home_id else 0) else @book.homes.first()

task remember_home {
  restart on @addressed_home_id

  if @addressed_home_id is some(id) { @last_home_id = id }
}

// A clerk's tablet may keep the page open for days.
task follow_the_calendar {
  loop {
    await sleep(1m)
    @today = read_date()
  }
}

fn read_date() -> Day {
  locale.local_date(Clock.now()) else panic("the clock has no date")
}
