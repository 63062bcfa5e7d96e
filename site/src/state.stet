// The logbook that's saved in the browser. Other files can read it, and change it only through
// here.
import browser
import calls
import locale
import router
import storage
import extra/undo
import widgets/toasts
import ./refusals
import ./rules/audit { is_consistent }
import ./rules/example_home { example_home }
import ./rules/fitting { Contradiction, Fitting }
import ./rules/home { Home, HomeError }
import ./rules/logbook { Logbook }
import ./rules/settlement { SettlementError }
import ./rules/tenancy { TenancyError }
import ./rules/units { Day, Id }

pub var today = read_date()

var first_book = Logbook { homes: [example_home(read_date())] }

live store = storage.slot(
  "logbook",
  @first_book,
  area: :unsent,
  shows_notice: false,
  on.outside_change: @history.clear(),
)

pub live book = @store.value

// A handler can write to a logbook's fields, and so go round the proved edits. Every page test
// checks this after each event.
tested claim is_consistent(@book)

pub live has_save_failed = @store.has_failed
pub live is_unreadable = @store.is_unreadable

pub fn saved_text() -> Text { Storage.get(:unsent, "logbook") else "" }

// An address with no home in it keeps to the one that was open last. This is only read from storage
// as the page opens, so that one tab can't switch another's home.
var last_home_id: Id? = Storage.get(:local, "last home")?.to_int()
live addressed_home_id = router.segments().get(1)?.to_int()

pub live open_home: Home? =
  @book.home(@addressed_home_id else @last_home_id else 0) else @book.homes.first()

// `made_by` names the change that led to this version, so that Undo can say what it takes back.
data Version { book: Logbook, made_by: Text }

var history = undo.History<Version>.new(max_steps: 100)
var last_change = ""

pub live can_undo = @history.can_undo()

// Makes one change to the newest saved logbook. A change that the rules refuse leaves it as it was,
// and fails with a sentence that the form, or else the page, shows.
pub fn change(
  name: Str,
  make_change: fn(edit Logbook) fails HomeError | Contradiction | TenancyError | SettlementError,
) {
  @store.read_again()
  var changed = copy @store.value
  make_change(edit changed) catch refusal {
    fail calls.invalid(match refusal {
      HomeError(error) => refusals.of_home(error)
      Contradiction(error) => refusals.of_history(error)
      TenancyError(error) => refusals.of_tenancy(error)
      SettlementError(error) => refusals.of_settlement(error)
    })
  }

  if changed == @store.value { return }
  @history.record(Version { book: @store.value, made_by: @last_change })
  @last_change = name
  save(changed)
}

pub fn change_home(
  id: Id,
  name: Str,
  make_change: fn(edit Home) fails HomeError | Contradiction | TenancyError | SettlementError,
) {
  change(name, book => book.change_home(id, home => make_change(edit home)))
}

pub fn change_fitting(home_id: Id, fitting_id: Id, name: Str, make_change: fn(edit Fitting)) {
  change_home(
    home_id,
    name,
    home => home.change_fitting(fitting_id, fitting => make_change(edit fitting)),
  )
}

pub fn undo_last_change() {
  @store.read_again()
  var version = Version { book: @store.value, made_by: @last_change }
  if not @history.undo(edit version) { return }
  toasts.show("Undone: {@last_change}")
  @last_change = version.made_by
  save(version.book)
}

// A tab whose last save failed hasn't heard the others since. `set` would erase what they've saved,
// where `change` goes on failing.
fn save(newest: Logbook) { @store.change(saved => saved = copy newest) }

// Ids are random, so that two tabs can't choose the same one.
pub fn new_id() -> Id { 1000 + Random.below(1 << 40) }

task remember_home {
  restart on @addressed_home_id

  id = @addressed_home_id else return
  @last_home_id = id
  _ = Storage.set(:local, "last home", "{id}")
}

// This isn't `router.ask_before_leaving`, which would also ask at every link within the page.
task ask_before_losing_changes {
  run while @has_save_failed

  window.on_beforeunload(unload => unload.prevent_default())
  await sleep(forever)
}

// A clerk's tablet may keep the page open for days.
task follow_the_calendar {
  loop {
    await sleep(1m)
    @today = read_date()
  }
}

fn read_date() -> Day {
  locale.local_date(Clock.now()) else panic("the clock has no date")
}
