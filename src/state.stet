// What the server saves, and the rules that it follows. Rows are held in memory, and each change is
// synced to a log on disk before the reply is sent.
import time { Date }
import server/members
import server/saved_state
import server/store
import ../share/days
import ../share/kinds { Kind }
import ../share/roles { Role }
import ../share/site_details { SiteDetails }

// A form shows the message that follows each `where`.
pub type UserName = Text
  where not it.is_blank() and it.char_count() <= 100, "Enter a name of up to 100 characters."

pub type TownName = Text
  where not it.is_blank() and it.char_count() <= 40, "Enter a name of up to 40 characters."

pub data Town { name: TownName }

pub data Site { details: SiteDetails, posted_by: Text, is_open: Bool = true }

// One town's machines or people of one kind, on one date. Any of them can stand in for another.
pub data Lot { date: Date, town_id: Text, kind: Kind }

// A key has the kind's name, which stays the same when other kinds are added.
pub type LotKey = (Date, Text, Text)

pub fn Lot.key(self) -> LotKey { (@date, @town_id, @kind.name) }

pub fn Lot.from_key(key: LotKey) -> Lot {
  Lot { date: key.0, town_id: key.1, kind: Kind.from_name(key.2) else panic("a kind was removed") }
}

pub type Amount = Int where 0 <= it <= kinds.max_count

pub data Offer { offered: Amount = 0, committed: Amount = 0 } where committed <= offered

pub fn Offer.free(self) -> Amount { @offered - @committed }

pub type State {
  // By user id. Show these to others, and not email addresses.
  pub names: store.Table<Text, UserName> = store.Table(),
  pub towns: store.Table<Text, Town> = store.Table(),  // by id
  // The id of each coordinator's town, by user id.
  pub coordinators: store.Table<Text, Text> = store.Table(),
  pub sites: store.Table<Text, Site> = store.Table(),  // by id, which is the order of posting
  pub offers: store.Table<LotKey, Offer> = store.Table(),
}

pub State is store.Tables

// A lot of which nothing is offered has no row.
pub fn State.offer(self, lot: Lot) -> Offer { @offers.get(lot.key()) else Offer {} }

pub fn State.put_offer(edit self, lot: Lot, offer: Offer) {
  if offer.offered == 0 { @offers.remove(lot.key()) } else { @offers.put(lot.key(), offer) }
}

pub const database = saved_state.Database<State>.new()

// Users sign in with an email address that they've shown is theirs. Their session is in a cookie.
pub const store_options: saved_state.Options = saved_state.Options {
  members: members.Options {
    token_transport: :cookie,
    names: :confirmed_emails,
    // So that an admin who leaves can be removed by another.
    top_role: Role.admin.rank(),
  },
}

pub State is saved_state.Stored {
  keeps_members = true
  keeps_jobs = true
  staff_role = Role.admin.rank()  // The lowest rank for an export that takes `Staff`.

  // This runs after every change. If a rule is broken, nothing is saved. A rule that has a `proved`
  // line is also proved for every mutation.
  fn rules(before: State, after: State, edit tx: saved_state.Tx) {
    // A new table won't compile until it's listed here.
    State { names, towns, coordinators, sites, offers } = after
    is_admin = tx.role >= Role.admin.rank()
    is_engineer = tx.role >= Role.engineer.rank()

    only_own_name = names.all_changes(before.names, (id, _, _) => id == tx.user_id)
    tx.guard_rule("only an admin sets someone else's name", only_own_name or is_admin)

    same_towns = towns.all_changes(before.towns, (_, _, _) => false)
      and coordinators.all_changes(before.coordinators, (_, _, _) => false)
    kept_towns =
      tx.keeps_rule("only an admin changes towns and their coordinators", same_towns or is_admin)
    proved require kept_towns

    same_sites = sites.all_changes(before.sites, (_, _, _) => false)
    kept_sites = tx.keeps_rule("only an engineer changes sites", same_sites or is_engineer)
    proved require kept_sites

    own_offers = offers.all_changes(before.offers, ((_, town_id, _), old_offer, new_offer) => {
      (old_offer?.offered else 0) == (new_offer?.offered else 0)
        or before.coordinators.get(tx.user_id) == town_id
    })

    kept_offers =
      tx.keeps_rule("only a town or an admin changes what it offers", own_offers or is_admin)
    proved require kept_offers

    today = days.today(tx.now)
    past_is_fixed = offers.all_changes(before.offers, ((date, _, _), _, _) => date >= today)
    kept_past = tx.keeps_rule("nothing changes once its date has passed", past_is_fixed)
    proved require kept_past
  }
}
