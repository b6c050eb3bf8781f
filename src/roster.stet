// Who is on the team today.
import server/backend { User }
import ./account
import ./state { database }

pub data Teammate { key id: Text, name: Text }

// Everyone who can sign in, in order of name. Any of them may see this, so it has no addresses.
export query teammates(_user: User) -> List<Teammate> {
  active =
    database.members().list().items.filter(member => not member.invited and not member.disabled)
  db = database.state()
  team = active.map(member => Teammate { id: member.id, name: account.name_of(db, member.id) })
  team.sorted_by(teammate => teammate.name[..])
}
