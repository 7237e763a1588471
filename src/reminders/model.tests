// Compares the reminders with a plain model, over histories of certificates, moves and failures.
import time
import server/scenarios { checkpoint, day, move_clock, power_loss, set_peer, start, wait }
import ./helpers { listed, listed_under, mails, mails_to }
import ../samples { good_run }
import ../scenes { add_instrument, joined, send_move, send_retry, send_run, signed_in, with_server }

with scenarios

type Person = ann | bo

table Tool | first_owner: Person | months: Int {
  gauge    | :ann                | 1
  meter    | :ann                | 2
  scale    | :bo                 | 1
}

type Days = Int where 1 <= it <= 40

type Action =
  | certify(Tool)
  | pass(Days)
  | lose_power
  | reject_mail(Bool)
  | retry(Person)
  | move(Tool, Person)

type Actions = List<Action> where it.size <= 20

// The reminder that an instrument's customer is still owed.
data Owed { number: Int, issued_to: Person, due_on: time.Date, is_given_up: Bool = false }

// Takes the actions, and then lets every due date pass. After each one, the mail and the
// undelivered reminders have to be just what a plain list of what's owed says. Returns the numbers
// of the certificates that were mailed about.
fn compare_with_model(actions: [Action]) -> List<Int> {
  var lab = signed_in("manager")
  customers = Map.of(Person.all, person => (person, joined(lab, person.name).1))
  var owners = Map.of(Tool.all, tool => (tool, tool.first_owner))
  ids = Tool.all.map(tool => add_instrument(lab, customers[owners[tool]], tool.name))
  for tool in Tool.all {
    _ = lab.patch("/api/instruments/{ids[Int(tool)]}", `{"interval_months":` + "{tool.months}}")
  }

  var today = time.Date { year: 2027, month: 3, day: 1 }
  var owed = Map<Tool, Owed>(), mailed = List<Int>(), is_rejecting = false
  ending: List<Action> = [:pass(40), :pass(40), :reject_mail(false), :retry(:ann), :retry(:bo)]
  for step, action in actions + ending {
    since = checkpoint()
    match action {
      :certify(tool) => {
        reply = send_run(lab, ids[Int(tool)], "job-{step}", good_run)
        due_on = time.Date.parse(reply.text_at("due")) else panic("that's a date")
        owed[tool] = Owed { number: reply.int_at("number"), issued_to: owners[tool], due_on }
      }
      :pass(days) => {
        move_clock(day * days)
        today = today.plus_days(days) else panic("it's 2027 or 2028")
        lab = signed_in("manager")
      }
      :lose_power => {
        power_loss()
        start([])
      }
      :reject_mail(rejects) => {
        set_peer("smtp", if rejects { :status(550) } else { :ok })
        is_rejecting = rejects
      }
      :retry(person) => {
        expect send_retry(lab, customers[person]).status() == 202
        for tool, edit it in owed {
          if owners[tool] == person { it.is_given_up = false }
        }
      }
      :move(tool, buyer) => {
        expect send_move(lab, ids[Int(tool)], customers[buyer]).status() == 200
        if owners[tool] != buyer and owed.has(tool) { owed[tool].is_given_up = false }
        owners[tool] = buyer
      }
    }

    wait(10s)
    var ready = Tool.all.filter(tool => {
      owed.get(tool) is some(it)
        and not it.is_given_up
        and it.due_on.start_of_day() - today.start_of_day() <= day * 14
    })

    if is_rejecting {
      for tool in ready { owed[tool].is_given_up = true }
      ready.clear()
    }

    given_up = Tool.all
      .filter(tool => owed.get(tool)?.is_given_up == some(true))
      .sorted_by(tool => owed[tool].number)
    expect listed(lab) == given_up.map(tool => owed[tool].number)
    for at, tool in given_up { expect listed_under(lab, at) == customers[owners[tool]] }

    expect mails(since) == ready.size
    for tool in ready {
      Owed { number, issued_to, due_on, .. } = owed.swap_remove(tool) else panic("it's owed")
      owner = owners[tool]
      own_link: List<Text> = if issued_to == owner {
        ["https://lab.example.com/certificates/{number}"]
      } else {
        []
      }

      expect mails_to(since, owner.name).any(sent => {
        sent.header("subject") == "Calibration due on {due_on}: {tool.name}"
          and sent.body.starts_with("Dear {owner.name} Ltd,")
          and sent.body.words()
              .filter(word => word.contains("/certificates/"))
              .map(word => Text(word))
            == own_link
      })

      mailed.push(number)
    }
  }

  expect owed.is_empty()
  mailed
}

test "each instrument has its own reminder, which only its own next certificate replaces" {
  with_server(() => {
    together: List<Action> = [:certify(:gauge), :certify(:meter), :certify(:scale)]
    expect compare_with_model(
      together + [:pass(7), :certify(:gauge), :pass(10), :lose_power, :pass(7)]
    ) == [3, 4, 2]
  })
}

test "a reminder follows its instrument there and back, whether it's waiting or undelivered" {
  actions: List<Action> = [
    :certify(:gauge),
    :certify(:meter),
    :move(:gauge, :bo),
    :move(:meter, :bo),
    :reject_mail(true),
    :pass(20),
    :move(:gauge, :ann),
    :move(:gauge, :bo),
    :lose_power,
    :reject_mail(false),
    :retry(:ann),
    :move(:gauge, :ann),
    :move(:gauge, :bo),
  ]
  with_server(() => { expect compare_with_model(actions) == [1, 2] })
}

test "whatever is certified and when, each customer gets just their own reminders" (
  actions: Actions,
) {
  set_time_limit(5m)
  with_server(() => { _ = compare_with_model(actions) })
}

test "whatever follows a rejection, each latest reminder is waiting, delivered or listed" (
  actions: Actions,
) {
  set_time_limit(5m)
  rejected: List<Action> = [
    :certify(:gauge),
    :certify(:meter),
    :certify(:scale),
    :reject_mail(true),
    :pass(20),
  ]
  with_server(() => { _ = compare_with_model(rejected + actions) })
}
