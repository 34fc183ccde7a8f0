// Accounts and logging in. Nobody signs up by themselves.
import error
import json { Json }
import server/account { Password }
import server/http { Anyone, Created, NoLimit, Reply, Request, Response, SignedIn }
import server/members
import server/verbs { Verbs }
import ./access { Admin, Geologist, Role }
import ./paging { Listing, Wanted }
import ./password_keys
import ./state { database }
import ./strict { require_no_body }

pub fn add_routes(edit router: http.Router<Text>) {
  router.write("POST /logout", log_out)
  router.read("GET /accounts", list_accounts)
  router.write("DELETE /accounts/:name*", disable_account)

  // These hash a password, so they get a longer time limit.
  router.with(members.slow, group => {
    group.write("POST /login", log_in)
    group.write("PUT /password", change_password)
    group.write("POST /accounts", add_account)
    group.write("PUT /accounts/:name*/password", reset_password)
  })
}

// server/members limits the guesses itself.
fn log_in(_: Anyone<NoLimit>, request: Request) -> Response {
  members.log_in_by_name(request, database)
}

fn log_out(caller: SignedIn<Text>, request: Request) -> Response {
  require_no_body(request)
  members.log_out(request, caller, database)
}

data NewPassword is Json { old_password: Password, password: Password }

fn change_password(caller: SignedIn<Text>, request: Request, new: NewPassword) -> Response {
  // This comes first, or a repeat's old password would count as a wrong guess.
  key = password_keys.key_of(request, caller.id)
  database.state().password_keys.refuse_repeat(key, Clock.now())

  NewPassword { old_password, password } = new
  members.new_password(request, caller, old_password, password, database, (draft, member) => {
    draft.state.password_keys.use_once(key, draft.tx.now)
    http.json_of(200, account_view(member))
  }) catch e {
    // The first request may have been saved while its repeat was being checked.
    database.state().password_keys.refuse_repeat(key, Clock.now())
    fail e
  }
}

data AccountView is Json { name: Text, role: Role, is_disabled: Bool }

fn account_view(member: members.Member) -> AccountView {
  AccountView { name: member.name, role: Role.of_rank(member.role), is_disabled: member.disabled }
}

fn list_accounts(_: Geologist, wanted: Wanted) -> Listing<AccountView> {
  page = database.members().list(wanted.from, wanted.limit)
  Listing { items: page.items.map(member => account_view(member)), next: page.next }
}

data NewAccount is Json { name: Text, password: Text, role: Role }

fn add_account(admin: Admin, request: Request, new: NewAccount) -> Response {
  password = members.hash_password(new.password, database)
  database.write(request, admin, (_, tx) => {
    member = members.add_account(edit tx, new.name, password, database)

    // Without this, an account that's named by an email address couldn't be found by its name.
    members.confirm_address(edit tx, member.id, member.name, members.as_staff(admin), database)
    members.set_role(edit tx, member.id, new.role.rank, members.as_staff(admin), database)
    Created(AccountView { name: member.name, role: new.role, is_disabled: false }).respond()
  })
}

data ResetPassword is Json { password: Text }

// Without this, a laboratory that lost its password couldn't report on the batches that it has.
fn reset_password(
  admin: Admin,
  request: Request,
  name: http.WithSlashes,
  new: ResetPassword,
) -> Response {
  password = members.hash_password(new.password, database)
  database.write(request, admin, (_, tx) => {
    member = error.found(tx.members.by_name(name.text))
    members.set_password(edit tx, member.id, password, members.as_staff(admin), database)
    http.empty(204)
  })
}

// An account is never removed, since the batches say who did what.
fn disable_account(admin: Admin, request: Request, name: http.WithSlashes) -> Response {
  require_no_body(request)
  database.write(request, admin, (_, tx) => {
    member = error.found(tx.members.by_name(name.text))
    if member.id == tx.user_id {
      fail error.forbidden("An admin can't disable their own account.")
    }

    // `as_staff` wouldn't cover another admin, and no role is higher.
    members.disable(edit tx, member.id, members.allowed_by_app(), database)
    http.empty(204)
  })
}
