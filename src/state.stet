// What the server saves, and the rules that it follows. Rows are held in memory, and each change is
// synced to a log on disk before the reply is sent.
import server/members
import server/saved_state
import server/store
import ../share/roles { Role }
import ../share/site_details { SiteDetails }

// A form shows the message that follows each `where`.
pub type UserName = Text
  where not it.is_blank() and it.char_count() <= 100, "Enter a name of up to 100 characters."

pub type TownName = Text
  where not it.is_blank() and it.char_count() <= 40, "Enter a name of up to 40 characters."

pub data Town { name: TownName }

pub data Site { details: SiteDetails, posted_by: Text, is_open: Bool = true }

pub type State {
  // By user id. Show these to others, and not email addresses.
  pub names: store.Table<Text, UserName> = store.Table(),
  pub towns: store.Table<Text, Town> = store.Table(),  // by id
  // The id of each coordinator's town, by user id.
  pub coordinators: store.Table<Text, Text> = store.Table(),
  pub sites: store.Table<Text, Site> = store.Table(),  // by id, which is the order of posting
}

pub State is store.Tables

pub const database = saved_state.Database<State>.new()

// Users sign in with an email address that they've shown is theirs. Their session is in a cookie.
pub const store_options: saved_state.Options = saved_state.Options {
  members: members.Options {
    token_transport: :cookie,
    names: :confirmed_emails,
    // So that an admin who leaves can be removed by another.
    top_role: Role.admin.rank(),
  },
}

pub State is saved_state.Stored {
  keeps_members = true
  keeps_jobs = true
  staff_role = Role.admin.rank()  // The lowest rank for an export that takes `Staff`.

  // This runs after every change. If a rule is broken, nothing is saved. A rule that has a `proved`
  // line is also proved for every mutation.
  fn rules(before: State, after: State, edit tx: saved_state.Tx) {
    // A new table won't compile until it's listed here.
    State { names, towns, coordinators, sites } = after
    is_admin = tx.role >= Role.admin.rank()
    is_engineer = tx.role >= Role.engineer.rank()

    only_own_name = names.all_changes(before.names, (id, _, _) => id == tx.user_id)
    tx.guard_rule("only an admin sets someone else's name", only_own_name or is_admin)

    same_towns = towns.all_changes(before.towns, (_, _, _) => false)
      and coordinators.all_changes(before.coordinators, (_, _, _) => false)
    kept_towns =
      tx.keeps_rule("only an admin changes towns and their coordinators", same_towns or is_admin)
    proved require kept_towns

    same_sites = sites.all_changes(before.sites, (_, _, _) => false)
    kept_sites = tx.keeps_rule("only an engineer changes sites", same_sites or is_engineer)
    proved require kept_sites
  }
}
