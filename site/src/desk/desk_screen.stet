// The editors' schedule, their own themes and the rotation.
import calls
import icons { Icon }
import locale
import extra/data_table { column }
import widgets/dialog
import /src/desk { Booking }
import /src/rotation
import /src/themes
import ../layout { Shell }
import ./own_themes { OwnThemes }
import ./rotation_queue { RotationQueue }

view DeskScreen() at "/desk" in Shell {
  live schedule = await Server.desk.upcoming()
  live own = await Server.themes.list()
  live turns = await Server.rotation.list()
  live is_covered = @turns.any(turn => not turn.is_passed_over)
  live columns = [
    column("date", "Date"),
    column("title", "Puzzle", cell_class: "wrap"),
    column("editor", "Set by"),
    data_table.actions_column("Actions", width: 320),
  ]
  live table = data_table.table(@schedule.bookings, booking => "{booking.date}", @columns)

  <title>"Editor's desk"</title>
  <main class="flow">
    <header>
      <hgroup>
        <h1>"Editor's desk"</h1>
        if @schedule.first_free == @schedule.today {
          <p>"Today has no puzzle yet."</p>
        }
      </hgroup>
      <a class="button primary" href="/desk/new"><Icon name={icons.plus}/>"New puzzle"</a>
    </header>
    <div class="row outlook">
      <p>"The next day without a puzzle is {locale.date(@schedule.next_free, :full)}."</p>
      if @is_covered {
        <p class="status success">"A stand-in will cover it."</p>
      } else {
        <p class="status warning">"No stand-in will cover it, so it will have no puzzle."</p>
      }
    </div>
    <data_table.Table
      table={@table}
      class="schedule"
      label="Schedule"
      empty="Nothing is scheduled."
    >
      view cell(booking, field) {
        match field {
          "date" => "{locale.date(booking.date, :short_weekday)}, {locale.date(booking.date)}"
          "title" => <Title booking={booking}/>
          "editor" => "{booking.editor}"
          else => <Actions booking={booking}/>
        }
      }
    </data_table.Table>
    if @table.page_count > 1 { <data_table.Footer table={@table}/> }
    <OwnThemes themes={@own}/>
    <RotationQueue turns={@turns}/>
  </main>
}

view Title(booking: Booking) {
  if booking.is_open {
    <a href="/puzzles/{booking.date}">{booking.title else "Today's puzzle"}</a>
    " "
    <span class="badge success">"Open"</span>
    if booking.is_stand_in { " " <span class="badge">"Stand-in"</span> }
  } else if booking.title is some(title) {
    {title}
  } else {
    <span class="muted"><Icon name={icons.lock}/>" Sealed until its date"</span>
  }
}

view Actions(booking: Booking) {
  live decision = calls.deciding_on(booking)
  live day = locale.date(booking.date, :month_and_day)

  if booking.title is not none {
    <a
      class="button ghost small"
      aria-label="Keep this theme, from {@day}"
      href="/desk/puzzles/{booking.date}/keep"
    >
      "Keep this theme"
    </a>
  }
  if booking.may_revise {
    <a class="button ghost small" aria-label="Revise {@day}" href="/desk/puzzles/{booking.date}">
      "Revise"
    </a>
  }
  if booking.may_withdraw {
    <button
      class="ghost small"
      aria-label="Withdraw {@day}"
      on.click={
        question = "Withdraw the puzzle for {@day}?"
        detail = "It will be deleted, and its date will be free again."
        if await dialog.confirm(question, detail, accept: "Withdraw", is_destructive: true) {
          await Server.desk.withdraw(@decision.seen)
        }
      }
    >
      "Withdraw"
    </button>
  }
}
