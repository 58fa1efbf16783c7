// Joining the club by invitation, logging in and out, and members' standing.
import codec
import error
import json { Json }
import sha256
import server/account
import server/http { Anyone, NoLimit, Request, Response, SignedIn, Staff }
import server/members
import server/rate
import server/saved_state
import server/verbs { Verbs }
import ./state { database, Invitation, State }
import ./terms { admin_role, moderator_role }

const invitation_lifetime = 30 * 24h
const invitation_rate = rate.Rate { name: "invitations", n: 200, per: 24h }

pub fn add_routes(edit router: http.Router<Text>) {
  router.write("POST /invitations", invite)
  router.write("POST /logout", log_out)
  router.write("PUT /members/:name", set_standing)

  // These hash a password, so they get a longer time limit.
  router.with(members.slow, group => {
    group.write("POST /join", join)
    group.write("POST /login", log_in)
  })
}

data Invited is Json { invitation: Text }

fn invite(caller: Staff<Text>, request: Request) -> Response {
  rate.enforce(invitation_rate, caller.id)
  database.write(request, caller, (state, tx) => {
    for (hash, earlier) in state.invitations.all().to_list() {
      if earlier.expires <= tx.now { state.invitations.remove(hash) }
    }

    code = codec.hex(Random.bytes(16))
    invitation = Invitation { moderator_id: tx.user_id, expires: tx.now + invitation_lifetime }
    state.invitations.insert(sha256.sha256(code), invitation)
    tx.mark_response_secret()
    http.json_of(201, Invited { invitation: code })
  })
}

// An invitation lasts only as long as its maker is a moderator.
fn check_invitation(state: State, club: members.Members, code: Str, now: Moment) {
  is_valid = state.invitations.get(sha256.sha256(code)) is some(invitation)
    and now < invitation.expires
    and club.get(invitation.moderator_id) is some(maker)
    and maker.role >= moderator_role
    and not maker.disabled
  if not is_valid {
    fail error.forbidden("That invitation isn't valid.", code: "bad_invitation")
  }
}

data Application is Json { name: Text, password: account.Password, invitation: Text }

// server/members limits how often anyone may call this and `log_in`.
fn join(_: Anyone<NoLimit>, request: Request, sent: Application) -> Response {
  // Without this first check, a stranger could tell from a 409 which names are taken.
  check_invitation(database.state(), database.members(), sent.invitation, Clock.now())
  login = members.Login(sent.name, sent.password)
  members.sign_up_and_log_in(
    request,
    login,
    database,
    (saved_state.Draft { state, tx }, member) => {
      check_invitation(state, tx.members, sent.invitation, tx.now)
      state.invitations.remove(sha256.sha256(sent.invitation))
      member.to_member().to_response(201)
    },
  )
}

fn log_in(_: Anyone<NoLimit>, request: Request) -> Response {
  members.log_in_by_name(request, database)
}

fn log_out(caller: SignedIn<Text>, request: Request) -> Response {
  members.log_out(request, caller, database)
}

// A new admin outranks everyone, so that they can bar an admin whose password was stolen.
pub fn role_for_new_admin(club: [members.Member]) -> Int {
  claim result >= admin_role and every member in club { member.role < result }

  highest = club.map(member => member.role).max() else 0
  max(highest + 1, admin_role)
}

type Standing = moderator | member | barred
data NewStanding is Json { standing: Standing }

// `as_staff` only covers those of a lower role, so it takes an admin to demote a moderator, and a
// later admin to demote an admin.
fn set_standing(caller: Staff<Text>, request: Request, name: Str, sent: NewStanding) -> Response {
  database.write(request, caller, (_, tx) => {
    if sent.standing is :moderator and tx.role < admin_role {
      fail error.forbidden("Only the admin can make a moderator.")
    }

    // `by_name` would miss a name that looks like an address, though here it's only a name.
    id = error.found(tx.members.any_by_name(name)).id
    permission = members.as_staff(caller)
    if sent.standing is :barred {
      tx.allow_when_full()
      members.disable(edit tx, id, permission, database)
    } else {
      members.enable(edit tx, id, permission, database)
    }

    role = if sent.standing is :moderator { moderator_role } else { 0 }
    give_role(edit tx, id, role, permission)
    http.empty(204)
  })
}

fn give_role(edit tx: saved_state.Tx, id: Str, role: Int, permission: members.Permission) {
  // Nobody becomes a moderator unless an admin makes them one.
  proved require role < moderator_role or tx.role >= admin_role

  members.set_role(edit tx, id, role, permission, database)
}
