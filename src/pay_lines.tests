// Runs generated histories through the server, and compares what it has paid with a plain model.
import keys
import server/scenarios
import ./district {
  Campus, Person, add_elm, add_oak, add_person, close_payroll, hand_in, with_rates,
}

with scenarios
with Keys, keys.KeyChecks = district.fake_keys()

// There are few of each, so that steps often collide. The holiday is between the first two days.
const dates: [Str] = ["2027-02-03", "2027-02-05", "2027-02-08"]
type DateIndex = Int where 0 <= it < 3
type Who = ann | bo

// Oak's teacher has the first two of these, and Elm's teacher the others.
table Block | campus: Int | periods: [Int] | starts: Int | ends: Int {
  oak_early | 0           | [1]            | 480         | 540
  oak_late  | 0           | [2, 3]         | 540         | 660
  elm_early | 1           | [1]            | 570         | 660
  elm_late  | 1           | [2]            | 660         | 750
}

data Worked { who: Who, date: DateIndex, block: Block }

type Step = report(DateIndex, Block) | confirm(Worked) | reject(Worked) | close
type Steps = List<Step> where it.size <= 14

data Model { reported: Set<(Int, Block)> = Set(), confirmed: List<Worked> = [] }

fn Model.can_confirm(self, new: Worked) -> Bool {
  @confirmed.all(
    other => other == new
      or other.date != new.date
      or if other.who == new.who {
        other.block.ends <= new.block.starts or new.block.ends <= other.block.starts
      } else {
        other.block != new.block
      }
  )
}

fn Model.minutes(self, who: Who, date: Int, campus: Int) -> Int {
  @confirmed
    .filter(each => each.who == who and each.date == date and each.block.campus == campus)
    .filter(each => @reported.has((date, each.block)))
    .sum(each => each.block.ends - each.block.starts)
}

fn Model.cents(self, who: Who, date: Int) -> Int {
  var minutes = 0, long_term = 0
  for campus in 0..2 {
    minutes += @minutes(who, date, campus)
    if [0, 1, 2].all(each => @minutes(who, each, campus) > 0) {
      long_term += @minutes(who, date, campus)
    }
  }

  base = if minutes >= 240 { 100_00 } else if minutes > 0 { 50_00 } else { 0 }
  base + if long_term >= 240 { 50_00 } else if long_term > 0 { 25_00 } else { 0 }
}

data World { campuses: List<Campus>, substitutes: List<Person>, closes: Int = 0 }

// Hands in the timesheet, if that hasn't been done, and returns its entries' ids.
fn World.entries(self, worked: Worked) -> List<Int> {
  (substitute, teacher) = (@substitutes[Int(worked.who)], @campuses[worked.block.campus].teacher)
  day = dates[worked.date]
  expect hand_in(substitute, teacher, day, worked.block.periods).status() == 201
  listed = substitute.client.get("/entries?first_day={day}&last_day={day}")
  json.decode<List<Entry>>(listed.json_at("items"))
    .filter(entry => entry.teacher_id == teacher.id and worked.block.periods.has(entry.period))
    .map(entry => entry.id)
}

data Entry is Json { id: Int, teacher_id: Int, period: Int }

fn World.close_and_compare(edit self, model: Model) {
  expect close_payroll("2027-02-{10 + @closes}").status() == 201
  @closes += 1
  for who in Who.all {
    for date, day in dates {
      path = "/pay-lines?first_day={day}&last_day={day}"
      lines = json.decode<List<Listed>>(@substitutes[Int(who)].client.get(path).json_at("items"))
      expect lines.sum(each => each.line.cents) == model.cents(who, date)
    }
  }
}

data Listed is Json { line: PayLine }

fn World.take_step(edit self, edit model: Model, step: Step) {
  match step {
    :report(date, block) => {
      expect @campuses[block.campus].teacher.report(dates[date], block.periods).status() == 201
      model.reported.add((date, block))
    }
    :confirm(worked) => {
      status = @campuses[worked.block.campus].secretary.confirm(@entries(worked)).status()
      expect status == if model.can_confirm(worked) { 204 } else { 409 }
      if status == 204 { model.confirmed.push_unique(worked) }
    }
    :reject(worked) => {
      expect @campuses[worked.block.campus].secretary.reject(@entries(worked)).status() == 204
      model.confirmed.retain(each => each != worked)
    }
    :close => @close_and_compare(model)
  }
}

// Random steps seldom make a run, so each history begins one report short of one.
const opening: List<Step> = [
  :report(0, :oak_late),
  :report(2, :oak_late),
  :report(0, :elm_late),
  :report(0, :oak_early),
  :confirm(Worked { who: :ann, date: 0, block: :oak_late }),
  :confirm(Worked { who: :ann, date: 0, block: :elm_late }),
  :confirm(Worked { who: :ann, date: 1, block: :oak_late }),
  :confirm(Worked { who: :ann, date: 2, block: :oak_late }),
]

test "after every close, each substitute has been paid what the model says" (steps: Steps) {
  set_time_limit(5m)
  with_rates(() => {
    _ = district.declare_holiday("2027-02-04", "2027-02-04")
    var model = Model {}
    var world = World {
      campuses: [add_oak(), add_elm()],
      substitutes: [add_person("ann", :substitute), add_person("bo", :substitute)],
    }

    for step in opening + steps + [:close, :report(1, :oak_late), :close] {
      world.take_step(edit model, step)
    }
  })
}
