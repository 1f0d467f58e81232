// Compares the hall with a plain list of people, as they come and go among three tables. After each
// step it checks who dines with whom, who was told what, and who has read a table's name.
import random
import shared_state { Tx }
import tasks
import /src/dinner { GuestId, turn_time }
import /src/hall { Hall, dinner_id_of, dinner_of, empty_hall }
import /src/helpers { say_again, seated }
import /src/talk { say }

const table_names: List<Text> = ["oak", "open"]

data Person {
  guest: GuestId,
  name: Text = "",
  gathers_at: Text? = none,      // The open table is "".
  has_said_start: Bool = false,  // since they last sat down
  dinner: Int? = none,
  names_given: List<Text> = [],
}

type Model {
  hall: Hall,
  people: List<Person>,
  sitting_order: List<Int> = [],
  dinner_count: Int = 0,
}

// Everyone in this person's party or at their dinner, including them.
fn Model.company(self, who: Int) -> List<Int> {
  me = @people[who]
  List.filled_by(@people.size, at => Int(at)).filter(at => {
    at == who
      or (me.gathers_at is not none and @people[at].gathers_at == me.gathers_at)
      or (me.dinner is not none and @people[at].dinner == me.dinner)
  })
}

fn Model.serve(edit self, diners: [Int]) {
  @dinner_count += 1
  for at in diners {
    @people[at].gathers_at = none
    @people[at].dinner = @dinner_count
  }
}

// This and the other steps return who should have been told something.
fn Model.join(edit self, who: Int, name: Text, table_name: Text) -> List<Int> {
  say(edit @hall, @people[who].guest, "join {name} {table_name}")
  @people[who].names_given.push(table_name)
  if @people[who].dinner is not none { return [who] }
  namesake = @people.find_where(other => other.gathers_at == table_name and other.name == name)
  if namesake is some(other) and other != who { return [who] }

  left = @company(who)
  @sitting_order.retain(at => at != who)
  @sitting_order.push(who)
  @people[who].name = name
  @people[who].gathers_at = table_name
  @people[who].has_said_start = false
  if @company(who).size == 5 { @serve(@company(who)) }
  left + @company(who)
}

fn Model.start(edit self, who: Int) -> List<Int> {
  say(edit @hall, @people[who].guest, "start")
  if @people[who].gathers_at is none { return [who] }
  is_again = @people[who].has_said_start
  @people[who].has_said_start = true
  party = @company(who)
  ready = party.filter(at => @people[at].has_said_start)
  if is_again or ready == party { @serve(ready) }
  party
}

fn Model.reconnect(edit self, who: Int) -> List<Int> {
  var tx = Tx.for_test()
  others = @company(who).filter(at => at != who)
  @hall.leave(edit tx, @people[who].guest)
  @people[who] = Person { guest: @hall.arrive() }
  others
}

fn Model.end_dinner(edit self, who: Int, is_called_off: Bool) -> List<Int> {
  var tx = Tx.for_test()
  id = dinner_id_of(@hall, @people[who].guest) else return []
  say(edit @hall, @people[who].guest, "look")
  if is_called_off { @hall.call_off(edit tx, id) }
  while @hall.is_seated(@people[who].guest) {
    say(edit @hall, @people[who].guest, "fork")
    _ = tasks.sleep(turn_time)
    @hall.play_if_overdue(edit tx, id)
  }

  diners = @company(who)
  for at in diners { @people[at].dinner = none }
  diners
}

// This goes by the hall's own dinners, so it holds whatever the model takes `start` to do.
fn Model.expect_consent(self, were_dining: [Bool]) {
  for at, person in @people {
    if not were_dining[at] and dinner_of(@hall, person.guest) is some(dinner) {
      expect person.has_said_start or Set.of(dinner.guests()).size == 5
    }
  }
}

fn listed(people: [Person]) -> Text {
  names = people.map(person => person.name).join(", ")
  (others, last) = names.cut_last(',')
  if last is some(name) { "{others} and{name}" } else { names }
}

fn Model.seated_line(self, table_name: Text) -> Text {
  party = @sitting_order.map(at => @people[at]).filter(person => person.gathers_at == table_name)
  ready = party.filter(person => person.has_said_start)
  seated(listed(party), 5 - party.size, at: table_name, ready: listed(ready))
}

fn Model.expect_agreement(edit self, audience: [Int]) {
  for at, person in copy @people {
    told = @hall.take_outbox(person.guest).text
    expect (told != "") == audience.has(at)
    expect table_names.all(name => person.names_given.has(name) or not told.contains(name))
    if person.gathers_at is some(table_name) and told != "" and not told.starts_with("Sorry") {
      expect told.trim_suffix(say_again) == @seated_line(table_name)
    }

    expect @hall.is_seated(person.guest)
      == (person.gathers_at is not none or person.dinner is not none)
    fellows = dinner_of(@hall, person.guest).map(dinner => Set.of(dinner.guests()))
    expect fellows
      == person.dinner.map(_ => Set.of(@company(at).map(other => @people[other].guest)))
  }
}

test "people only meet, hear of and learn the name of the table that they asked for" (seed: u64) {
  var rng = random.new(seed), hall = empty_hall()
  people = List.filled_by(14, _ => Person { guest: hall.arrive() })
  var model = Model { hall, people }
  for _ in 0..150 {
    who = rng.below(model.people.size)
    were_dining = model.people.map(person => dinner_id_of(model.hall, person.guest) is not none)
    audience = match rng.below(14) {
      0..=2 => model.start(who)
      3 | 4 => model.reconnect(who)
      5 => model.end_dinner(who, rng.chance(0.8))
      else => model.join(who, "P{rng.below(10)}", table_names.get(rng.below(3)) else "")
    }

    model.expect_consent(were_dining)
    model.expect_agreement(audience)
  }
}
