// The register of a meeting's shareholders, which an inspector keeps until the meeting starts.
// This file lists it, and its parts change it.
part register_amending
part register_entering

import calls { Edit, Seen }
import email { Email }
import fields
import server/backend { After, Now, Tx, User }
import server/members
import server/private_rows { Private }
import ./access
import ./account
import ./account_mail
import ./follow_register
import ./invitations
import ./register_file
import ./roles
import ./roles { Role }
import ./state { database, Holding, most_shares_in_all, State }

pub type Shares = state.Shares

// What an inspector enters for one shareholder.
pub data Entry { name: state.Name, email: Email, shares: Shares }

pub data Holder {
  key id: Text,
  name: Text,
  email: Text,
  shares: Shares,
  is_invited: Bool,  // They haven't chosen a password yet.
  verified_by: Text,
  verified_at: Moment,
}

pub Holder is fields.Fields

// Someone who has joined by themselves, and is on no register yet.
pub data Newcomer { key id: Text, name: Text, email: Text }

// `lists_me` says that the inspector is on it, and so can't change it.
pub data Register { holders: List<Holder> = [], newcomers: List<Newcomer> = [], lists_me: Bool }

export query list(user: User, meeting_id: Text) -> Register {
  access.permit(user, :keep_register)
  db = database.state()
  _ = access.meeting(db, user, meeting_id)
  var register = Register { lists_me: access.is_on_register(db, user, meeting_id) }
  for member in database.members().list().items {
    (id, name) = (member.id, account.name_of(db, member.id))
    if access.inspect_holding(db, user, meeting_id, id) is some(holding) {
      register.holders.push(Holder {
        id,
        name: holding.name else name,
        email: member.name,
        shares: holding.shares,
        is_invited: member.invited,
        verified_by: account.name_of(db, holding.verified_by),
        verified_at: holding.verified_at,
      })
    } else if is_newcomer(db, member) {
      register.newcomers.push(Newcomer { id, name, email: member.name })
    }
  }

  register
}

fn is_newcomer(db: State, member: members.Member) -> Bool {
  roles.with_rank(member.role) is :shareholder
    and not (member.invited or member.disabled or db.is_on_any_register(member.id))
}

// An invitation lasts a week, so one may be needed after the register has closed.
export mutation invite_again(
  user: User,
  edit db: State,
  edit tx: Tx,
  meeting_id: Text,
  holder_id: Text,
) {
  _ = access.holding(db, user, meeting_id, holder_id)
  invitations.again_from_inspector(edit tx, holder_id)
}

// ## For both parts

fn check_has_room(db: State, meeting_id: Str, added: Int) {
  if added > 0 and db.register_weight(meeting_id).shares > most_shares_in_all - added {
    fail calls.invalid("That would put more than a quadrillion shares on the register.")
  }
}

spec fn saved_shares(db: State, meeting_id: Str, holder_id: Str) -> Shares? {
  row = try db.holdings.row((meeting_id, holder_id))
  row.read(private_rows.read_as(holder_id))?.shares
}
