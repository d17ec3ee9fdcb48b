// Tests the server against a plain model of the rotation, which is written from NOTES.md.
import server/scenarios { TestClient, kill, start, wait }
import ./desk
import ./main { play }
import ./people
import ./rotation
import ./testing/accounts { signed_in }
import ./testing/own_themes { Office, delete_theme, retitle, usual_queue }
import ./testing/players { titles_through }
import ./testing/puzzles { vet_recipe }

with scenarios

type Subject = auction | bakery | circus
type Owner = ed | flo

table owner_of(subject: Subject) -> Owner {
  :circus => :flo
  _       => :ed
}

type Step =
  | put_in(Subject)
  | take_out(Subject)
  | retitle(Subject)
  | delete(Subject)
  | toggle_role(Owner)
  | toggle_disabled(Owner)
  | publish_today
  | schedule_tomorrow
  | restart

type Steps = List<Step> where it.size <= 4
type Night = running | down_until_morning | down_for_a_day
data Day { steps: Steps, night: Night }

data Model {
  queue: List<Subject> = [:auction, :bakery, :circus],
  titles: List<Text?> = ["Auction", "Bakery", "Circus"],  // none once it's deleted
  is_demoted: List<Bool> = [false, false],
  is_disabled: List<Bool> = [false, false],
  today: Int = 1,
  puzzles: Map<Int, Text> = Map(),
}

fn Model.is_away(self, owner: Owner) -> Bool { @is_demoted[Int(owner)] or @is_disabled[Int(owner)] }

fn Model.may_touch(self, subject: Subject) -> Bool {
  @titles[Int(subject)] is not none and not @is_away(owner_of(subject))
}

fn Model.begin_day(edit self) {
  if @puzzles.has(@today) { return }
  position = @queue.find_where(subject => not @is_away(owner_of(subject))) else return
  subject = @queue.remove(position)
  @puzzles[@today] = @titles[Int(subject)] else panic("a deleted theme is queued")
  @queue.push(subject)
}

fn theme_id(office: Office, subject: Subject) -> Text {
  [office.auction, office.bakery, office.circus][Int(subject)]
}

fn account_id(office: Office, owner: Owner) -> Text { [office.ed_id, office.flo_id][Int(owner)] }

fn client_of(subject: Subject) -> TestClient { signed_in(owner_of(subject).name) }

// Does it to both the model and the server, if it can be done.
fn take_step(edit model: Model, office: Office, step: Step) {
  match step {
    :put_in(subject) => if model.may_touch(subject) {
      client_of(subject).send(Server.rotation.put_in(theme_id(office, subject)))
      if not model.queue.has(subject) { model.queue.push(subject) }
    }
    :take_out(subject) => if model.queue.has(subject) {
      (editor_id, id) = (account_id(office, owner_of(subject)), theme_id(office, subject))
      office.admin.send(Server.rotation.take_out(editor_id, id))
      model.queue.retain(other => other != subject)
    }
    :retitle(subject) => if model.may_touch(subject) {
      title: Text = "{subject.name} {model.today}"
      retitle(client_of(subject), theme_id(office, subject), title)
      model.titles[Int(subject)] = title
    }
    :delete(subject) => if model.may_touch(subject) {
      delete_theme(client_of(subject), theme_id(office, subject))
      model.titles[Int(subject)] = none
      model.queue.retain(other => other != subject)
    }
    :toggle_role(owner) => {
      is_demoted = not model.is_demoted[Int(owner)]
      office.admin.send(
        Server.people.set_role(
          account_id(office, owner),
          if is_demoted { :player } else { :editor },
        )
      )
      model.is_demoted[Int(owner)] = is_demoted
    }
    :toggle_disabled(owner) => {
      is_disabled = not model.is_disabled[Int(owner)]
      office.admin.send(Server.people.set_disabled(account_id(office, owner), is_disabled))
      model.is_disabled[Int(owner)] = is_disabled
    }
    :publish_today | :schedule_tomorrow => {
      day = if step is :publish_today { model.today } else { model.today + 1 }
      reply = office.admin.post_call(Server.desk.schedule(vet_recipe(day)))
      expect (reply.status() == 200) == not model.puzzles.has(day)
      _ = model.puzzles.get_or_insert(day, "At the vet")
    }
    :restart => {
      kill()
      start([])
    }
  }
}

test "five days at the desk give the model's puzzles and queue" (days: [Day; 5]) {
  set_time_limit(5m)
  play(() => {
    office = usual_queue()
    var model = Model {}
    for day in days {
      for step in day.steps { take_step(edit model, office, step) }

      length = if day.night is :down_for_a_day { 2 } else { 1 }
      if day.night is not :running { kill() }
      wait(24h * length)
      if day.night is not :running { start([]) }
      wait(1m)
      model.today += length
      model.begin_day()

      turns = office.admin.send(Server.rotation.list())
      expect turns.map(it => (it.id, it.is_passed_over))
        == model.queue.map(it => (theme_id(office, it), model.is_away(owner_of(it))))
    }

    expect titles_through(office.admin, model.today)
      == List.filled_by(model.today, index => Text(model.puzzles.get(index + 1) else "-"))
  })
}
