// Runs generated changes to accounts on the server and on a plain list. After each, the server has
// to have just the accounts that the list has, and in the end just the list's links may work. The
// model follows NOTES.md, and shares no code with the server.
import server/scenarios { Reply, TestClient, anonymous, checkpoint, kill, start }
import ../share/roles { Role }
import ./account { email_of, mailed_code, signed_in }
import ./main { play }
import ./people { id_of }
import ./reset

with scenarios

const names: List<Text> = ["admin", "Halina", "Marek", "Ada", "Bartek", "Celina"]

// These are small, so that actions often meet on one invitation. Ada can act once she has accepted.
type Actor = Int where 0 <= it < 4
type Person = Int where 0 <= it < 6

type Action =
  | invite(Actor, Person, Role)
  | set_role(Actor, Person, Role)
  | let_in(Actor, Person)
  | set_disabled(Actor, Person, Bool)
  | withdraw(Actor, Person)
  | accept(Person)
  | crash

type Actions = List<Action> where it.size <= 12

// `owner` is whom their invitation belongs to, and is none once they've accepted it.
data Account { role: Role, owner: Person? = none, is_disabled: Bool = false }

// Each list is by person. An id and a link are kept after they've ended, so that they can be tried.
data Kitchen {
  accounts: List<Account?> = List.filled(6, none),
  ids: List<Text> = List.filled(6, "nobody"),
  links: List<Text> = List.filled(6, "none-was-sent"),
  is_link_live: List<Bool> = List.filled(6, false),
}

test "invitations agree with a plain list" (actions: Actions) {
  set_time_limit(5m)
  run_on_both(actions)
}

// A quick run of the test above has few inputs, so this one has an invitation change hands in each
// way, or not at all, before each thing that can happen to Halina.
test "an invitation lasts just as long as whoever it belongs to could send it" {
  set_time_limit(5m)
  handovers: List<List<Action>> = [
    [],
    [:invite(1, 5, :cook)],
    [:set_role(1, 5, :taster)],
    [:invite(2, 4, :taster), :set_role(0, 3, :head_cook)],
    [:set_role(0, 5, :newcomer), :let_in(1, 5), :let_in(2, 4)],
    [:set_disabled(0, 4, true), :set_disabled(1, 5, true), :set_disabled(1, 5, false)],
    [:set_role(1, 4, :newcomer), :accept(3), :crash],
    [:withdraw(2, 4), :invite(2, 4, :taster)],
  ]
  fate: Action = each(:set_disabled(0, 1, true), :set_role(0, 1, :cook), :set_role(0, 1, :taster))
  comeback: List<Action> = [:set_disabled(0, 1, false), :set_role(0, 1, :head_cook)]
  run_on_both(handovers[each(0..8)] + [fate] + comeback)
}

test "whoever invites someone again, and as whatever, their role isn't lowered" {
  set_time_limit(5m)
  (by, whom) = (each(1, 2), each(2, 3, 4))
  run_on_both(Role.all.map(role => Action.invite(by, whom, role)) + [:invite(by, whom, :cook)])
}

// Before the first action, Halina is a head cook and Marek a cook. She has invited Ada as a head
// cook and Bartek as a taster, and he has invited Celina.
fn run_on_both(actions: [Action]) {
  opening: List<Action> = [
    :invite(0, 1, :head_cook), :accept(1), :invite(0, 2, :cook), :accept(2),
    :invite(1, 3, :head_cook), :invite(1, 4, :taster), :invite(2, 5, :taster),
  ]

  play(() => {
    var model = Kitchen {}
    model.accounts[0] = Account { role: :head_cook }
    model.ids[0] = id_of(signed_in("admin"), "admin")
    for action in opening { model.act(action) }
    for action in actions {
      model.act(action)
      model.compare()
    }

    for person in 0..6 { model.act(:accept(person)) }
    model.compare()
  })
}

// Asks the server, expects it to accept just what the rules allow, and keeps the model in step.
fn Kitchen.act(edit self, action: Action) {
  var said_to_end = "0"
  match action {
    :invite(by, whom, role) => {
      (actor, since) = (@client(by) else return, checkpoint())
      reply = actor.post_call(Server.people.invite(names[whom], email_of(names[whom]), role))
      is_free = @accounts[whom] is none
        or (@is_invited(whom) and @may_change(by, whom) and @accounts[whom]?.is_disabled == false)
      would_lower = @accounts[whom] is some(it) and Int(role) < Int(it.role)
      is_allowed_otherwise = is_free and @could_send(by, role)
      expect reply.contains("already invited as") == (would_lower and is_allowed_otherwise)
      if not is_accepted(reply, is_allowed_otherwise and not would_lower) { return }
      @accounts[whom] = Account { role, owner: by }
      @ids[whom] = id_of(actor, names[whom])
      @links[whom] = mailed_code(names[whom], since)
      @is_link_live[whom] = true
    }
    :set_role(by, whom, role) => {
      reply = (@client(by) else return).post_call(Server.people.set_role(@ids[whom], role))
      if is_accepted(reply, @serves_as(by) is :head_cook and @may_change(by, whom)) {
        @choose_role(by, whom, role)
        said_to_end = reply.body
      }
    }
    :let_in(by, whom) => {
      reply = (@client(by) else return).post_call(Server.people.let_in(@ids[whom]))
      is_allowed = @serves_as(by) is :cook | :head_cook and @accounts[whom] is not none
      if is_accepted(reply, is_allowed) and @accounts[whom]?.role == :newcomer {
        @choose_role(by, whom, :taster)
      }
    }
    :set_disabled(by, whom, is_disabled) => {
      actor = @client(by) else return
      reply = actor.post_call(Server.people.set_disabled(@ids[whom], is_disabled))
      if not is_accepted(reply, @may_change(by, whom)) { return }
      @accounts[whom] = @accounts[whom].map(it => Account { ..it, is_disabled })
      if is_disabled { @is_link_live[whom] = false }
      said_to_end = reply.body
    }
    :withdraw(by, whom) => {
      reply = (@client(by) else return).post_call(Server.people.withdraw(@ids[whom]))
      if is_accepted(reply, @may_change(by, whom) and @is_invited(whom)) { @accounts[whom] = none }
    }
    :accept(whom) => {
      reply = anonymous().post_call(Server.reset.set_password(@links[whom], "a-password"))
      if is_accepted(reply, @is_invited(whom) and @is_link_live[whom]) {
        @accounts[whom] = @accounts[whom].map(it => Account { ..it, owner: none })
      }
    }
    :crash => {
      kill()
      start([])
    }
  }

  // This is the rule, whatever the action was.
  var ended = 0
  for person in 0..6 {
    invitee = copy (@accounts[person] else continue)
    if invitee.owner is some(owner) and not @could_send(owner, invitee.role) {
      @accounts[person] = none
      ended += 1
    }
  }

  expect said_to_end == "{ended}"
}

fn is_accepted(reply: Reply, is_allowed: Bool) -> Bool {
  expect reply.status() / 100 == if is_allowed { 2 } else { 4 }
  is_allowed
}

fn Kitchen.choose_role(edit self, by: Person, whom: Person, role: Role) {
  @accounts[whom] = @accounts[whom].map(it => Account { ..it, role, owner: it.owner.map(_ => by) })
}

fn Kitchen.is_invited(self, person: Person) -> Bool { @accounts[person]?.owner is not none }

fn Kitchen.can_sign_in(self, person: Person) -> Bool {
  @accounts[person] is some(it) and it.owner is none and not it.is_disabled
}

fn Kitchen.client(self, person: Person) -> TestClient? {
  if @can_sign_in(person) { signed_in(names[person]) } else { none }
}

// Someone who can't sign in can do no more than a newcomer.
fn Kitchen.serves_as(self, person: Person) -> Role {
  if @can_sign_in(person) and @accounts[person] is some(it) { it.role } else { :newcomer }
}

fn Kitchen.could_send(self, person: Person, role: Role) -> Bool {
  (@serves_as(person), role) is (:head_cook, _) | (:cook, :taster)
}

fn Kitchen.may_change(self, by: Person, whom: Person) -> Bool {
  other = @accounts[whom] else return false
  by != whom and (@serves_as(by), other.role) is (:head_cook, _) | (:cook, :taster | :newcomer)
}

fn Kitchen.compare(self) {
  var expected = List<(Text, Text, Bool, Bool)>(), head = 0
  for person in 0..6 {
    it = @accounts[person] else continue
    expected.push((email_of(names[person]), it.role.name, @is_invited(person), it.is_disabled))
    if @serves_as(person) is :head_cook { head = person }
  }

  listed = signed_in(names[head]).send(Server.people.list())
  expect listed.map(it => (it.email, Text(it.role.name), it.is_invited, it.is_disabled)).sorted()
    == expected.sorted()
}
