// The terms that authors have marked as secret.
//
// Each person has a row of their own for each secret that they have open, under the number of the
// notice that told them of it. Terms are kept out of the index of passages, since a release would
// pass them on there, and its readers could then find out that a term matters.
import server/store
import ./passages { Passage }
import ./rooms { Name }

// `number` is that of the owner's own notice, and `marked_in` that of their message.
pub data Secret { owner: Name, number: Int, marked_in: Int, term: Passage, circle: List<Name> }

pub type Secrets { rows: store.Table<(Name, Int), Secret> = store.Table() }
pub Secrets is store.Tables

pub fn Secrets.new() -> Secrets { Secrets {} }

// The secrets that the person has open, oldest first.
pub fn Secrets.open_for(self, person: Name) -> List<Secret> { @rows.all().under(person).values() }

// An owner has each of their secrets open until they lift it.
pub fn Secrets.count_owned(self, owner: Name) -> Int {
  @open_for(owner).count(secret => secret.owner == owner)
}

pub fn Secrets.open(edit self, person: Name, number: Int, take secret: Secret) {
  @rows.put((person, number), secret)
}
